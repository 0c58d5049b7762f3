// Decides when each fan starts and stops. It's given the readings and the time, and calls no server
// itself.
import ./conditions { Air, Grain, Limits, Objection, qualifies }

pub data Rules { limits: Limits }

pub type Fan = off | queued(since: MonotonicTime)

pub data Bin { grain: Grain? = none, fan: Fan = :off }

// What the bin service said about one bin, and about all of them.
pub data BinStatus { grain: Grain? }
pub data Report { bins: Map<Text, BinStatus>, received: MonotonicTime }

// Something for the farmer's log.
pub data Event { bin: Text, change: Change }
pub type Change = queued | canceled(Objection)

pub type Controller {
  pub readonly rules: Rules,
  pub readonly air: Air? = none,
  pub readonly bins: Map<Text, Bin> = Map(),
}

pub fn Controller.new(rules: Rules) -> Controller { Controller { rules } }

// ## The queue

fn Bin.review(edit self, limits: Limits, air: Air?, now: MonotonicTime) -> Change? {
  match (@fan, limits.objection(air, @grain, now)) {
    (:off, none) => {
      @fan = :queued(now)
      :queued
    }
    (:queued(_), some(objection)) => {
      @fan = :off
      :canceled(objection)
    }
    else => none
  }
}

// Queues the fans that qualify, and cancels the starts that no longer do.
pub fn Controller.review(edit self, now: MonotonicTime) -> List<Event> {
  claim every _, bin in @bins {
    (bin.fan is :queued(_)) == qualifies(@rules.limits, @air, bin.grain, now)
  }

  var events = List<Event>()
  for id, edit bin in @bins {
    if bin.review(@rules.limits, @air, now) is some(change) {
      events.push(Event { bin: id, change })
    }
  }

  events
}

// ## Readings
// The queue is reviewed before a reading is replaced as well as after, so that a start whose
// reading had already expired loses its place.

pub fn Controller.hear_weather(edit self, air: Air, now: MonotonicTime) -> List<Event> {
  events = @review(now)
  @air = air
  events + @review(now)
}

pub fn Controller.hear_bins(edit self, report: Report) -> List<Event> {
  events = @review(report.received)
  for id, _ in report.bins { _ = @bins.get_or_insert(id, Bin {}) }
  for id, edit bin in @bins { bin.grain = report.bins.get(id)?.grain }

  events + @review(report.received)
}
