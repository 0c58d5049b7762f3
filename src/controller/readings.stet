// Takes in the two services' readings.
//
// The queue is reviewed before a reading is replaced as well as after, so that a start whose
// reading had already expired loses its place.
part of controller

// A broken reading is none, and replaces the last one like any other.
pub fn Controller.hear_weather(edit self, air: Air?, now: MonotonicTime) -> List<Event> {
  claim @air == air and @surged_by == old @surged_by
  claim every id, was in old @bins { is_only_reviewed(was, @bins[id]) }
  claim every id, was in old @bins { has_its_place(@rules, was, @bins[id], old @air, now) }

  // **No start in fog.** A broken reading empties the queue at once.
  claim if air is none {
    every _, bin in @bins { bin.fan.state is not :queued(_) }
  }

  // So does one that's too cold.
  claim if air is some(outside)
      and @rules.min_air is some(coldest)
      and outside.temperature < coldest {
    every _, bin in @bins { bin.fan.state is not :queued(_) }
  }

  events = @review(now)
  @air = air
  events + @review(now)
}

spec fn known(bins: Map<Text, Bin>, plan: Plan, id: Str) -> Bin {
  bins.get(id) else Bin { plan: plan.for_bin(id) }
}

spec fn finds_no_start(bins: Map<Text, Bin>, report: Report) -> Bool {
  every id, status in report.bins {
    status.is_fan_on != true
      or (bins.get(id) is some(bin)
        and (bin.fan.history == :stuck
          or (bin.fan.state == :on and bin.fan.history != :ordered_on)))
  }
}

// Adds the bins that haven't been reported before, or were gone.
fn Controller.add_bins(edit self, report: Report) {
  claim every id, _ in report.bins { @bins.has(id) }
  claim every id, _ in old @bins { @bins.has(id) }
  claim every id, bin in @bins { bin == known(old @bins, @rules.plan, id) }
  claim every id: Text {
    @lost.has(id) == ((old @lost).has(id) and not report.bins.has(id))
  }

  claim @air == old @air and @clock == old @clock
  claim @surged_by == old @surged_by
    and @rules == old @rules
    and @earlier_run_deadline == old @earlier_run_deadline

  for id, _ in report.bins {
    _ = @bins.get_or_insert(id, Bin { plan: @rules.plan.for_bin(id) })
  }

  @lost.retain(id => not report.bins.has(id))
}

fn Controller.update_bins(edit self, report: Report) -> List<Event> {
  claim every id, _ in old @bins { @bins.has(id) }
  claim every id, bin in @bins {
    (old @bins).get(id) is some(was)
      and heeds(was, bin, id, report, @rules.rewarm)
      and is_unreviewed(was.fan, bin.fan)
  }

  claim @surged_by >= old @surged_by
  claim if finds_no_start(old @bins, report) { @surged_by == old @surged_by }
  claim @air == old @air and @clock == old @clock
  claim @rules == old @rules and @earlier_run_deadline == old @earlier_run_deadline

  var events = List<Event>()
  for id, edit bin in @bins {
    invariant every other, was in old @bins {
      if _rest.has(other) {
        @bins[other] == was
      } else {
        heeds(was, @bins[other], other, report, @rules.rewarm)
          and is_unreviewed(was.fan, @bins[other].fan)
      }
    }

    was_queued = bin.fan.state is :queued(_)
    news = bin.hear(id, report, @rules.rewarm)
    @surged_by = max(@surged_by, bin.fan.surged_by)
    change = news else continue
    if was_queued and change is :unreadable {
      events.push(Event { bin: id, change: :canceled(:no_grain) })
    }

    events.push(Event { bin: id, change })
  }

  events
}

fn unreported_rows(plan: Plan, report: Report) -> List<Event> {
  ids = plan.named_bins().filter(id => not report.bins.has(id))
  ids.map(id => Event { bin: id, change: :not_reported })
}

pub fn Controller.hear_bins(edit self, report: Report) -> List<Event> {
  claim every id, _ in report.bins { @bins.has(id) }
  claim every id, _ in old @bins { @bins.has(id) }
  claim every id, bin in @bins {
    heeds(known(old @bins, @rules.plan, id), bin, id, report, @rules.rewarm)
  }

  claim every id, bin in @bins {
    has_its_place(@rules, known(old @bins, @rules.plan, id), bin, @air, report.clock.received)
  }

  claim @clock == report.clock
  claim every id: Text {
    @lost.has(id) == ((old @lost).has(id) and not report.bins.has(id))
  }

  // **No needless wait.** Only a fan that's newly found running, and isn't stuck, puts off the next
  // start.
  claim if finds_no_start(old @bins, report) { @surged_by == old @surged_by }

  // If our clock has missed some time, the weather has expired.
  claim if old @clock is some(earlier) and report.clock.has_jumped_since(earlier) {
    if @air is some(air) { air.expires <= report.clock.received }
  }

  // A report never changes the weather, except to expire it for that reason.
  claim @air == old @air
    or (old @clock is some(earlier)
      and report.clock.has_jumped_since(earlier)
      and old @air is some(air)
      and @air == Air { ..air, expires: report.clock.received }
      and report.clock.received < air.expires)

  // Nothing starts before this report reveals the missing time, since an order that's timed by the
  // earlier report has already run out.
  if @clock is some(earlier) and report.clock.has_jumped_since(earlier) and edit @air is some(air) {
    air.expires = min(air.expires, report.clock.received)
  }

  var events = @review(report.clock.received)
  if @clock is none { events += unreported_rows(@rules.plan, report) }
  @clock = report.clock
  @add_bins(report)
  events += @update_bins(report)
  events + @review(report.clock.received)
}
