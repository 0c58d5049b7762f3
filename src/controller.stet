// Decides when each fan starts and stops. It's given the readings and the time, and calls no server
// itself.
import ./bin {
  Bin, has_its_place, heeds, is_due_a_stop, is_in_doubt, is_only_reviewed, needs_shutdown_stop,
  should_run,
}
import ./conditions { Air, Celsius }
import ./fan {
  Stop, is_unreviewed, may_run, with_start_confirmed, with_start_ordered, with_stop_confirmed,
  with_stop_ordered,
}
import ./messages { Event, Order, Phase, Report }
import ./plan { Plan }
import ./rules { Rules }
import ./service_clock { ServiceClock, leaves_time }

pub type Controller {
  pub readonly rules: Rules,
  pub readonly air: Air? = none,
  pub readonly bins: Map<Text, Bin> = Map(),
  pub readonly surged_by: MonotonicTime,  // the latest of any fan's, for the start delay
  pub readonly lost: Set<Text> = Set(),   // the gone bins that were last known to be running
  clock: ServiceClock? = none,
  earlier_run_deadline: MonotonicTime,  // the latest that an earlier run's order may arrive
}
  claim every _, bin in @bins { bin.fan.surged_by <= @surged_by }
  claim every id, bin in @bins { bin.plan == @rules.plan.for_bin(id) }

  // No start is ever forgotten.
  claim every method { @surged_by >= old @surged_by and @rules == old @rules }
  claim every method { @earlier_run_deadline == old @earlier_run_deadline }

  // Nor is a bin that the latest report lists, or a fan that was running.
  claim every method {
    every id, was in old @bins {
      if @bins.get(id) is some(bin) {
        bin.fan.started_by >= was.fan.started_by
      } else {
        was.left_out_since is not none and (was.fan.state != :on or @lost.has(id))
      }
    }
  }

  // A bin that's lost stays so until it's back.
  claim every method {
    every id in old @lost { @lost.has(id) or @bins.has(id) }
  }

// An earlier run may have ordered a start just before it ended, so the first start waits as if one
// had been ordered now, with the longest deadline that an order can have.
pub fn Controller.new(rules: Rules, now: MonotonicTime) -> Controller {
  claim result.surged_by == result.earlier_run_deadline == now + rules.timeout * 2

  deadline = now + rules.timeout * 2
  Controller { rules, surged_by: deadline, earlier_run_deadline: deadline }
}

// The bin service's clock, as of its latest report.
pub fn Controller.service_clock(self) -> ServiceClock? { @clock }

// The deadline for an order that's sent now. A slow report leaves the service's clock in doubt, and
// the order is given that much longer, so that it has a whole timeout by that clock too.
fn Controller.deadline(self, now: MonotonicTime) -> MonotonicTime {
  claim now + @rules.timeout <= result <= now + @rules.timeout * 2
  claim if @clock is some(clock) {
    leaves_time(clock, result, now + @rules.timeout, @rules.timeout)
  }

  now + (@rules.timeout + (@clock?.margin(@rules.timeout) else 0s))
}

// ## The queue

// Queues the fans that qualify, and cancels the starts that no longer do.
pub fn Controller.review(edit self, now: MonotonicTime) -> List<Event> {
  claim every _, bin in @bins {
    may_run(bin.fan) or (bin.fan.state is :queued(_)) == should_run(@rules, bin, @air, now)
  }

  claim every id, was in old @bins { is_only_reviewed(was, @bins[id]) }
  claim every id, was in old @bins { has_its_place(@rules, was, @bins[id], @air, now) }
  claim every id, _ in @bins { (old @bins).has(id) }
  claim @air == old @air and @clock == old @clock and @surged_by == old @surged_by

  var events = List<Event>()
  for id, edit bin in @bins {
    if bin.review(@rules, @air, now) is some(change) { events.push(Event { bin: id, change }) }
  }

  events
}

// ## Readings
// The queue is reviewed before a reading is replaced as well as after, so that a start whose
// reading had already expired loses its place.

// A broken reading is none, and replaces the last one like any other.
pub fn Controller.hear_weather(edit self, air: Air?, now: MonotonicTime) -> List<Event> {
  claim @air == air and @surged_by == old @surged_by
  claim every id, was in old @bins { is_only_reviewed(was, @bins[id]) }
  claim every id, was in old @bins { has_its_place(@rules, was, @bins[id], old @air, now) }

  // **No start in fog.** A broken reading empties the queue at once.
  claim if air is none {
    every _, bin in @bins { bin.fan.state is not :queued(_) }
  }

  // So does one that's too cold.
  claim if air is some(outside)
      and @rules.min_air is some(coldest)
      and outside.temperature < coldest {
    every _, bin in @bins { bin.fan.state is not :queued(_) }
  }

  events = @review(now)
  @air = air
  events + @review(now)
}

spec fn known(bins: Map<Text, Bin>, plan: Plan, id: Str) -> Bin {
  bins.get(id) else Bin { plan: plan.for_bin(id) }
}

spec fn finds_no_start(bins: Map<Text, Bin>, report: Report) -> Bool {
  every id, status in report.bins {
    status.is_fan_on != true
      or (bins.get(id) is some(bin)
        and (bin.fan.history == :stuck
          or (bin.fan.state == :on and bin.fan.history != :ordered_on)))
  }
}

// Adds the bins that haven't been reported before, or were gone.
fn Controller.add_bins(edit self, report: Report) {
  claim every id, _ in report.bins { @bins.has(id) }
  claim every id, _ in old @bins { @bins.has(id) }
  claim every id, bin in @bins { bin == known(old @bins, @rules.plan, id) }
  claim every id: Text {
    @lost.has(id) == ((old @lost).has(id) and not report.bins.has(id))
  }

  claim @air == old @air and @clock == old @clock
  claim @surged_by == old @surged_by
    and @rules == old @rules
    and @earlier_run_deadline == old @earlier_run_deadline

  for id, _ in report.bins {
    _ = @bins.get_or_insert(id, Bin { plan: @rules.plan.for_bin(id) })
  }

  @lost.retain(id => not report.bins.has(id))
}

fn Controller.update_bins(edit self, report: Report) -> List<Event> {
  claim every id, _ in old @bins { @bins.has(id) }
  claim every id, bin in @bins {
    (old @bins).get(id) is some(was)
      and heeds(was, bin, id, report, @rules.rewarm)
      and is_unreviewed(was.fan, bin.fan)
  }

  claim @surged_by >= old @surged_by
  claim if finds_no_start(old @bins, report) { @surged_by == old @surged_by }
  claim @air == old @air and @clock == old @clock
  claim @rules == old @rules and @earlier_run_deadline == old @earlier_run_deadline

  var events = List<Event>()
  for id, edit bin in @bins {
    invariant every other, was in old @bins {
      if _rest.has(other) {
        @bins[other] == was
      } else {
        heeds(was, @bins[other], other, report, @rules.rewarm)
          and is_unreviewed(was.fan, @bins[other].fan)
      }
    }

    was_queued = bin.fan.state is :queued(_)
    news = bin.hear(id, report, @rules.rewarm)
    @surged_by = max(@surged_by, bin.fan.surged_by)
    change = news else continue
    if was_queued and change is :unreadable {
      events.push(Event { bin: id, change: :canceled(:no_grain) })
    }

    events.push(Event { bin: id, change })
  }

  events
}

fn unreported_rows(plan: Plan, report: Report) -> List<Event> {
  ids = plan.named_bins().filter(id => not report.bins.has(id))
  ids.map(id => Event { bin: id, change: :not_reported })
}

pub fn Controller.hear_bins(edit self, report: Report) -> List<Event> {
  claim every id, _ in report.bins { @bins.has(id) }
  claim every id, _ in old @bins { @bins.has(id) }
  claim every id, bin in @bins {
    heeds(known(old @bins, @rules.plan, id), bin, id, report, @rules.rewarm)
  }

  claim every id, bin in @bins {
    has_its_place(@rules, known(old @bins, @rules.plan, id), bin, @air, report.clock.received)
  }

  claim @clock == report.clock
  claim every id: Text {
    @lost.has(id) == ((old @lost).has(id) and not report.bins.has(id))
  }

  // **No needless wait.** Only a fan that's newly found running, and isn't stuck, puts off the next
  // start.
  claim if finds_no_start(old @bins, report) { @surged_by == old @surged_by }

  // If our clock has missed some time, the weather has expired.
  claim if old @clock is some(earlier) and report.clock.has_jumped_since(earlier) {
    if @air is some(air) { air.expires <= report.clock.received }
  }

  // A report never changes the weather, except to expire it for that reason.
  claim @air == old @air
    or (old @clock is some(earlier)
      and report.clock.has_jumped_since(earlier)
      and old @air is some(air)
      and @air == Air { ..air, expires: report.clock.received }
      and report.clock.received < air.expires)

  // Nothing starts before this report reveals the missing time, since an order that's timed by the
  // earlier report has already run out.
  if @clock is some(earlier) and report.clock.has_jumped_since(earlier) and edit @air is some(air) {
    air.expires = min(air.expires, report.clock.received)
  }

  var events = @review(report.clock.received)
  if @clock is none { events += unreported_rows(@rules.plan, report) }
  @clock = report.clock
  @add_bins(report)
  events += @update_bins(report)
  events + @review(report.clock.received)
}

// ## Starts

// A start that could be ordered now. Its readings are good until `expires`.
data Candidate { bin: Text, since: MonotonicTime, temperature: Celsius, expires: MonotonicTime }

fn Controller.candidate(self, id: Str, bin: Bin, now: MonotonicTime) -> Candidate? {
  :queued(since) = bin.fan.state else return none
  if now < bin.fan.last_deadline { return none }
  if bin.objection_at(@rules, @air, now) is not none { return none }
  air = try @air
  grain = try bin.grain
  Candidate {
    bin: id,
    since,
    temperature: grain.temperature,
    expires: min(air.expires, grain.expires),
  }
}

// The fan that has waited longest goes first, and of those that joined together, the one with the
// warmest grain.
fn Controller.first_in_queue(self, now: MonotonicTime) -> Candidate? {
  candidates = @bins.filter_map((id, bin) => @candidate(id, bin, now))
  candidates.min_by(each => (each.since, -each.temperature.units))
}

// The rules of the queue, for claims.
spec fn is_ready(rules: Rules, air: Air?, bin: Bin, now: MonotonicTime) -> Bool {
  bin.fan.state is :queued(_) and now >= bin.fan.last_deadline and should_run(rules, bin, air, now)
}

spec fn is_ahead(one: Bin, other: Bin) -> Bool {
  (one.fan.state, other.fan.state, one.grain, other.grain)
      is (:queued(since), :queued(other_since), some(grain), some(other_grain))
    and (since < other_since
      or (since == other_since and grain.temperature > other_grain.temperature))
}

// Returns the start to send now, if there is one. From here on, its fan counts as on.
pub fn Controller.next_start(edit self, now: MonotonicTime) -> Order? {
  // **One at a time.** A start comes a full delay after the deadline of every earlier one.
  claim if result is some(order) {
    now >= old @surged_by + @rules.start_delay and @surged_by >= order.deadline
  }

  // **Good readings.** The fan qualifies now, and the order runs out before its readings do.
  claim if result is some(order) {
    (old @bins).get(order.bin) is some(bin)
      and bin.fan.state is :queued(_)
      and should_run(@rules, bin, @air, now)
      and @air is some(air)
      and order.deadline <= air.expires
      and bin.grain is some(grain)
      and order.deadline <= grain.expires
  }

  claim if result is some(order) {
    order.action == :start
      and now >= (old @bins)[order.bin].fan.last_deadline
      and @bins[order.bin].fan.state == :on
      and @bins[order.bin].fan.started_by >= order.deadline
  }

  // **By the plan.** No air is blown through a bin that the farmer hasn't given to the worker, or
  // through grain that's cold enough already.
  claim if result is some(order) {
    @rules.plan.for_bin(order.bin)?.mode == :auto and not @bins[order.bin].is_cooled
  }

  // **No frost.** Whatever its bin's plan is, no fan is started on air that's below the limit.
  claim if result is not none and @rules.min_air is some(coldest) {
    @air is some(air) and air.temperature >= coldest
  }

  // **Time to arrive.** Only its readings' expiry cuts an order short.
  claim if result is some(order) {
    @air is some(air)
      and @bins[order.bin].grain is some(grain)
      and order.deadline == min(@deadline(now), min(air.expires, grain.expires))
  }

  // **Its turn.** No fan that's ready has waited longer, or as long with warmer grain.
  claim if result is some(order) {
    every _, other in old @bins {
      if is_ready(@rules, @air, other, now) { not is_ahead(other, (old @bins)[order.bin]) }
    }
  }

  // Nothing else changes.
  claim @air == old @air and @surged_by == (result?.deadline else old @surged_by)
  claim every id, was in old @bins {
    @bins[id]
      == if result is some(order) and order.bin == id {
        Bin { ..was, fan: with_start_ordered(was.fan, order.deadline) }
      } else {
        was
      }
  }

  // **No needless wait.** Once the delay is over, a queued fan that qualifies means a start.
  claim if result is none and now >= old @surged_by + @rules.start_delay {
    every _, bin in old @bins { not is_ready(@rules, @air, bin, now) }
  }

  if now < @surged_by + @rules.start_delay { return none }
  first = try @first_in_queue(now)
  deadline = min(@deadline(now), first.expires)
  @surged_by = deadline
  @bins[first.bin].fan.order_start(deadline)
  Order { bin: first.bin, action: :start, issued: now, deadline }
}

// Records that the service has confirmed the last start, which therefore came by its deadline.
pub fn Controller.confirm_start(edit self, order: Order) {
  claim @air == old @air and @surged_by == old @surged_by
  claim every id, was in old @bins {
    @bins[id]
      == if id == order.bin { Bin { ..was, fan: with_start_confirmed(was.fan) } } else { was }
  }

  if edit @bins.get(order.bin) is some(bin) { bin.fan.confirm_start() }
}

// ## Stops

// The bins whose fans are due a stop.
pub fn Controller.due_bins(self, phase: Phase, now: MonotonicTime) -> List<Text> {
  claim every id, bin in @bins {
    result.has(id) == is_due_a_stop(phase, @rules, @air, bin, now)
  }

  @bins.keys().filter(id => @bins[id].stop_action(phase, @rules, @air, now) is not none)
}

// Returns the stops to send now, for those of the `chosen` bins that are due one. Each fan counts
// as on until its stop is confirmed, and is due another if the deadline passes first.
pub fn Controller.order_stops(
  edit self,
  phase: Phase,
  chosen: Set<Text>,
  now: MonotonicTime,
) -> List<Order> {
  // **Hands off.** A manual bin gets no order, even at a shutdown.
  claim every order in result { @rules.plan.for_bin(order.bin)?.mode != :manual }

  // **A full run.** Before a shutdown, only an `off` bin's fan is stopped early.
  claim every order in result {
    order.action is not :start
      and (order.action == :shut_down) == (phase == :shutdown)
      and (old @bins).get(order.bin) is some(bin)
      and is_due_a_stop(phase, @rules, @air, bin, now)
      and order.issued == now
      and order.deadline == @deadline(now)
  }

  // None is left out that's due and chosen.
  claim every id, bin in old @bins {
    if chosen.has(id) and is_due_a_stop(phase, @rules, @air, bin, now) {
      result.any(order => order.bin == id)
    }
  }

  // A fan still counts as it did, and gets no other order until this one's deadline.
  claim @air == old @air and @surged_by == old @surged_by
  claim every id, was in old @bins {
    @bins[id]
      == if chosen.has(id) and is_due_a_stop(phase, @rules, @air, was, now) {
        Bin { ..was, fan: with_stop_ordered(was.fan, @deadline(now)) }
      } else {
        was
      }
  }

  deadline = @deadline(now)
  var orders = List<Order>()
  for id, edit bin in @bins {
    if not chosen.has(id) { continue }
    action = bin.stop_action(phase, @rules, @air, now) else continue
    bin.fan.order_stop(deadline)
    orders.push(Order { bin: id, action, issued: now, deadline })
  }

  orders
}

// Records that the service has just confirmed a stop. That's old news if the fan has had another
// order, or has been found running, since the stop was issued.
pub fn Controller.confirm_stop(edit self, order: Order, now: MonotonicTime) {
  // **Never written off.** The fan only counts as off if it can't have started since that stop.
  claim if may_run((old @bins)[order.bin].fan) and not may_run(@bins[order.bin].fan) {
    order.action is not :start
      and @bins[order.bin].fan.last_deadline == order.deadline
      and @bins[order.bin].fan.started_by <= order.issued
  }

  claim if order.action is not :start and (old @bins).get(order.bin) is some(was) {
    if was.fan.started_by <= order.issued and was.fan.last_deadline == order.deadline {
      not may_run(@bins[order.bin].fan)
    }
  }

  // Nothing else changes.
  claim @air == old @air and @surged_by == old @surged_by
  claim every id, was in old @bins {
    stop = Stop {
      confirmed: now,
      is_final: order.action == :shut_down and order.issued > @earlier_run_deadline,
    }

    @bins[id] == was
      or (id == order.bin
        and may_run(was.fan)
        and @bins[id] == Bin { ..was, fan: with_stop_confirmed(was.fan, stop) })
  }

  edit bin = @bins.get(order.bin) else panic("a bin is only forgotten once its stop is answered")
  if order.action is :start { return }
  is_final = order.action is :shut_down and order.issued > @earlier_run_deadline
  bin.fan.confirm_stop(order, Stop { confirmed: now, is_final })
}

// Records that the service has just answered an order by saying that it has no such bin. If that
// was a stop, and the reports have left the bin out since it was issued, the bin is gone. All
// that's kept is whether its fan was running.
pub fn Controller.hear_no_such_bin(edit self, order: Order) -> Event? {
  claim (result is not none)
    == (order.action is not :start
      and (old @bins).get(order.bin)?.left_out_since is some(since)
      and since <= order.issued)

  claim if result is some(event) {
    event == Event { bin: order.bin, change: :gone((old @bins)[order.bin].fan.state == :on) }
      and not @bins.has(order.bin)
  }

  claim every id: Text {
    @lost.has(id) == ((old @lost).has(id) or (id == order.bin and result?.change == :gone(true)))
  }

  // Nothing else changes.
  claim @air == old @air and @clock == old @clock and @surged_by == old @surged_by
  claim every id, was in old @bins {
    (result is not none and id == order.bin) or @bins.get(id) == was
  }

  claim every id, _ in @bins { (old @bins).has(id) }

  bin = try @bins.get(order.bin)
  if order.action is :start or (try bin.left_out_since) > order.issued { return none }
  was_running = bin.fan.state is :on
  if was_running { @lost.add(order.bin) }
  @bins.retain((id, _) => id != order.bin)
  Event { bin: order.bin, change: :gone(was_running) }
}

// ## Shutdown

// The bins whose fans may be running, apart from the manual ones, or none if the service has never
// said what bins it has.
pub fn Controller.maybe_running(self) -> List<Text>? {
  claim (result is none) == (@clock is none)
  claim if result is some(ids) and @clock is some(clock) {
    every id: Text {
      ids.has(id) == (@lost.has(id) or (@bins.get(id) is some(bin) and is_in_doubt(bin, clock)))
    }
  }

  latest = try @clock
  @lost.keys() + @bins.keys().filter(id => @bins[id].is_unaccounted_for(latest))
}

// The manual bins whose fans may be running.
pub fn Controller.left_alone(self) -> List<Text> {
  claim every id, bin in @bins {
    result.has(id) == (may_run(bin.fan) and not needs_shutdown_stop(bin))
  }

  @bins.keys().filter(id => @bins[id].is_left_alone())
}

// Whether the last report would have shown a fan that came on before `time`, or that an earlier run
// had ordered on.
pub fn Controller.has_report_since(self, time: MonotonicTime) -> Bool {
  @clock is some(clock) and clock.asked >= time and clock.asked > @earlier_run_deadline
}

// Whether a shutdown that began at `began` has nothing more to wait for.
pub fn Controller.is_shutdown_over(self, began: MonotonicTime) -> Bool {
  claim result
    == (@clock is some(clock)
      and clock.asked >= began
      and clock.asked > @earlier_run_deadline
      and every _, bin in @bins { not is_in_doubt(bin, clock) })

  latest = @clock else return false
  @has_report_since(began) and @bins.all((_, bin) => not bin.is_unaccounted_for(latest))
}

// Whether that shutdown has succeeded.
pub fn Controller.are_all_off(self, began: MonotonicTime) -> Bool {
  claim result == (@is_shutdown_over(began) and @lost.is_empty())

  // **No false comfort.** The latest report shows no fan running but the manual ones.
  claim if result {
    every id, bin in @bins {
      bin.fan.is_shown_on != true or @rules.plan.for_bin(id)?.mode == :manual
    }
  }

  @is_shutdown_over(began) and @lost.is_empty()
}
