// Decides when each fan starts and stops. It's given the readings and the time, and calls no server
// itself. This file has its state and its queue, and each part has one of its other jobs.
import ./bin {
  Bin, has_its_place, heeds, is_due_a_stop, is_in_doubt, is_only_reviewed, needs_shutdown_stop,
  should_run,
}
import ./conditions { Air, Celsius }
import ./fan {
  Stop, is_unreviewed, may_run, with_start_confirmed, with_start_ordered, with_stop_confirmed,
  with_stop_ordered,
}
import ./messages { Event, Order, Phase, Report }
import ./plan { Plan }
import ./rules { Rules }
import ./service_clock { ServiceClock, leaves_time }

part controller/readings, controller/starts, controller/stops, controller/shutdown

pub type Controller {
  pub readonly rules: Rules,
  pub readonly air: Air? = none,
  pub readonly bins: Map<Text, Bin> = Map(),
  pub readonly surged_by: MonotonicTime,  // the latest of any fan's, for the start delay
  pub readonly lost: Set<Text> = Set(),   // the gone bins that were last known to be running
  clock: ServiceClock? = none,
  earlier_run_deadline: MonotonicTime,  // the latest that an earlier run's order may arrive
}
  claim every _, bin in @bins { bin.fan.surged_by <= @surged_by }
  claim every id, bin in @bins { bin.plan == @rules.plan.for_bin(id) }

  // No start is ever forgotten.
  claim every method { @surged_by >= old @surged_by and @rules == old @rules }
  claim every method { @earlier_run_deadline == old @earlier_run_deadline }

  // Nor is a bin that the latest report lists, or a fan that was running.
  claim every method {
    every id, was in old @bins {
      if @bins.get(id) is some(bin) {
        bin.fan.started_by >= was.fan.started_by
      } else {
        was.left_out_since is not none and (was.fan.state != :on or @lost.has(id))
      }
    }
  }

  // A bin that's lost stays so until it's back.
  claim every method {
    every id in old @lost { @lost.has(id) or @bins.has(id) }
  }

// An earlier run may have ordered a start just before it ended, so the first start waits as if one
// had been ordered now, with the longest deadline that an order can have.
pub fn Controller.new(rules: Rules, now: MonotonicTime) -> Controller {
  claim result.surged_by == result.earlier_run_deadline == now + rules.timeout * 2

  deadline = now + rules.timeout * 2
  Controller { rules, surged_by: deadline, earlier_run_deadline: deadline }
}

// The bin service's clock, as of its latest report.
pub fn Controller.service_clock(self) -> ServiceClock? { @clock }

// The deadline for an order that's sent now. A slow report leaves the service's clock in doubt, and
// the order is given that much longer, so that it has a whole timeout by that clock too.
fn Controller.deadline(self, now: MonotonicTime) -> MonotonicTime {
  claim now + @rules.timeout <= result <= now + @rules.timeout * 2
  claim if @clock is some(clock) {
    leaves_time(clock, result, now + @rules.timeout, @rules.timeout)
  }

  now + (@rules.timeout + (@clock?.margin(@rules.timeout) else 0s))
}

// Queues the fans that qualify, and cancels the starts that no longer do.
pub fn Controller.review(edit self, now: MonotonicTime) -> List<Event> {
  claim every _, bin in @bins {
    may_run(bin.fan) or (bin.fan.state is :queued(_)) == should_run(@rules, bin, @air, now)
  }

  claim every id, was in old @bins { is_only_reviewed(was, @bins[id]) }
  claim every id, was in old @bins { has_its_place(@rules, was, @bins[id], @air, now) }
  claim every id, _ in @bins { (old @bins).has(id) }
  claim @air == old @air and @clock == old @clock and @surged_by == old @surged_by

  var events = List<Event>()
  for id, edit bin in @bins {
    if bin.review(@rules, @air, now) is some(change) { events.push(Event { bin: id, change }) }
  }

  events
}
