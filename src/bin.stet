// One bin: its plan, its readings and its fan, and the rules that depend on no other bin.
import ./conditions { Air, Cooling, Grain, Objection, qualifies }
import ./fan { Fan, heeds_report, is_only_requeued, is_unreviewed, may_run }
import ./messages { Action, Change, Phase, Report }
import ./plan { BinPlan }
import ./rules { Rules }
import ./service_clock { ServiceClock }

pub data Bin {
  plan: BinPlan?,
  fan: Fan = Fan.new(),
  grain: Grain? = none,
  is_cooled: Bool = false,
  objection: Objection? = none,  // as of the last review

  // When the reports began to leave it out, or none if the latest lists it.
  left_out_since: MonotonicTime? = none,
}

fn Bin.is_manual(self) -> Bool { @plan?.mode == :manual }

// ## The queue

// The rule for which bins qualify, for claims.
pub spec fn should_run(rules: Rules, bin: Bin, air: Air?, now: MonotonicTime) -> Bool {
  bin.plan is some(own)
    and own.mode == :auto
    and not bin.is_cooled
    and qualifies(own.limits, rules.min_air, air, bin.grain, now)
}

pub fn Bin.objection_at(self, rules: Rules, air: Air?, now: MonotonicTime) -> Objection? {
  claim (result is none) == should_run(rules, self, air, now)

  own = @plan else return :unplanned
  match own.mode {
    :off => :kept_off
    :manual => :manual
    :auto if @is_cooled => :cooled
    :auto => own.limits.objection(rules.min_air, air, @grain, now)
  }
}

// Whether a bin is as it was, apart from joining or leaving the queue.
pub spec fn is_only_reviewed(was: Bin, bin: Bin) -> Bool {
  bin == Bin { ..was, fan: bin.fan, objection: bin.objection }
    and is_only_requeued(was.fan, bin.fan)
}

// A fan keeps its place in the queue if it still qualified at `now`, by `air` and the grain reading
// that it had. Any other that's queued has joined at the back.
pub spec fn has_its_place(rules: Rules, was: Bin, bin: Bin, air: Air?, now: MonotonicTime) -> Bool {
  has_waited = was.fan.state is :queued(_) and should_run(rules, was, air, now)
  if bin.fan.state is :queued(since) {
    if has_waited { bin.fan.state == was.fan.state } else { since == now }
  }
}

pub fn Bin.review(edit self, rules: Rules, air: Air?, now: MonotonicTime) -> Change? {
  earlier = replace(edit @objection, @objection_at(rules, air, now))
  match (@fan.state, @objection) {
    (:off, none) => {
      @fan.join_queue(now)
      :queued
    }
    (:queued(_), some(objection)) => {
      @fan.leave_queue()
      :canceled(objection)
    }

    // Having no weather yet is normal at first, and a broken reading is logged as such.
    (:off, some(objection)) if objection != earlier and objection != :no_weather => :idle(objection)

    // The stop gives this reason too, but only if it's confirmed.
    (:on | :unknown(_), some(:cooled)) if earlier != :cooled => :reached_target
    else => none
  }
}

// ## Reports

// Only a fresh reading changes whether a bin is cooled, and not one that's in between the target
// and `rewarm` above it.
spec fn follows_target(was: Bin, bin: Bin, rewarm: Cooling, now: MonotonicTime) -> Bool {
  if bin.plan?.target is some(target) and bin.grain is some(grain) and now < grain.expires {
    if grain.temperature <= target {
      bin.is_cooled
    } else if grain.temperature >= target + rewarm {
      not bin.is_cooled
    } else {
      bin.is_cooled == was.is_cooled
    }
  } else {
    bin.is_cooled == was.is_cooled
  }
}

// The rules for what a report does to one bin, for claims.
pub spec fn heeds(was: Bin, bin: Bin, id: Str, report: Report, rewarm: Cooling) -> Bool {
  status = report.bins.get(id)
  is_absence_noted = if status is none {
    bin.left_out_since == (was.left_out_since else report.clock.received)
  } else {
    bin.left_out_since is none
  }

  heeds_report(was.fan, bin.fan, status?.is_fan_on, report.clock)
    and is_absence_noted
    and follows_target(was, bin, rewarm, report.clock.received)
    and bin.plan == was.plan
    and bin.grain == status?.grain
}

fn Bin.check_target(edit self, rewarm: Cooling, now: MonotonicTime) {
  if @plan?.target is some(target) and @grain is some(grain) and now < grain.expires {
    excess = grain.temperature - target
    @is_cooled = if @is_cooled { excess < rewarm } else { excess <= 0 }
  }
}

// A bin that the report leaves out is like one whose fan can't be read.
pub fn Bin.hear(edit self, id: Str, report: Report, rewarm: Cooling) -> Change? {
  claim heeds(old self, self, id, report, rewarm)
  claim is_unreviewed(old @fan, @fan)

  status = report.bins.get(id)
  @grain = status?.grain
  @check_target(rewarm, report.clock.received)
  @left_out_since = if status is none { @left_out_since else report.clock.received } else { none }
  @fan.hear(status?.is_fan_on, report.clock)
}

// ## Stops

// The rules for switching off, for claims.
spec fn should_stop(rules: Rules, air: Air?, bin: Bin, now: MonotonicTime) -> Bool {
  has_had_its_run = now >= bin.fan.started_by + rules.min_run
    and not (bin.fan.state is :unknown(since) and now < since + rules.min_run)

  may_run(bin.fan)
    and bin.plan?.mode != :manual
    and now >= bin.fan.last_deadline
    and (has_had_its_run or (bin.plan?.mode == :off and bin.fan.state == :on))
    and not should_run(rules, bin, air, now)
}

// A fan that a shutdown has to switch off.
pub spec fn needs_shutdown_stop(bin: Bin) -> Bool { may_run(bin.fan) and bin.plan?.mode != :manual }

pub spec fn is_due_a_stop(
  phase: Phase,
  rules: Rules,
  air: Air?,
  bin: Bin,
  now: MonotonicTime,
) -> Bool {
  match phase {
    :routine => should_stop(rules, air, bin, now)
    :shutdown => needs_shutdown_stop(bin) and now >= bin.fan.last_deadline
  }
}

// Even at a shutdown, a fan whose start may still arrive has to wait, or that start could undo its
// stop.
pub fn Bin.stop_action(self, phase: Phase, rules: Rules, air: Air?, now: MonotonicTime) -> Action? {
  since = try @fan.running_since()
  if @is_manual() or now < @fan.last_deadline { return none }
  if phase is :shutdown { return :shut_down }

  // The worker never starts this fan, so it only counts as on if a report has shown it running.
  if @plan?.mode == :off and @fan.state is :on { return :stop(:kept_off) }
  if now < since + rules.min_run { return none }
  :stop(try @objection_at(rules, air, now))
}

// ## Shutdown

// A fan that a shutdown can't call off. If the reports can read it, a confirmed stop isn't enough,
// and one that was asked for afterwards has to show it off.
pub spec fn is_in_doubt(bin: Bin, latest: ServiceClock) -> Bool {
  is_checked = bin.fan.is_shown_on == false and latest.asked >= bin.fan.last_stop.confirmed
  bin.plan?.mode != :manual
    and (may_run(bin.fan) or not (is_checked or bin.fan.is_shown_on is none))
}

pub fn Bin.is_left_alone(self) -> Bool { @is_manual() and @fan.running_since() is not none }

pub fn Bin.is_unaccounted_for(self, latest: ServiceClock) -> Bool {
  needs_report =
    @fan.is_shown_on is some(is_on) and (is_on or latest.asked < @fan.last_stop.confirmed)
  (@fan.running_since() is not none or needs_report) and not @is_manual()
}
