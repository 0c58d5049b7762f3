// What the controller hears from the bin service, and what it has to say to that service and to
// the farmer.
import ./conditions { Grain, Objection }
import ./service_clock { ServiceClock }

// The bin service's answer to a poll.
pub data Report { bins: Map<Text, BinStatus>, clock: ServiceClock }
pub data BinStatus { grain: Grain?, is_fan_on: Bool? }

// The bin service won't carry out an order after its deadline.
pub data Order { bin: Text, action: Action, issued: MonotonicTime, deadline: MonotonicTime }
pub type Action = start | stop(Objection) | shut_down

// A shutdown stops every fan that isn't manual, however long it has run.
pub type Phase = routine | shutdown

// Something for the farmer's log.
pub data Event { bin: Text, change: Change }

pub type Change =
  | idle(Objection)
  | queued
  | canceled(Objection)
  | reached_target
  | found_on
  | found_off
  | unreadable
  | not_reported
  | gone(was_running: Bool)
