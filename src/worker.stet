// Connects the controller to the two services and the clock. Each poll, the starts and the stops
// have a task of their own, so a call that hangs holds up none of the others.
import tasks
import ./bin_service { BinService }
import ./controller { Controller, Event, Order, Rules }
import ./weather { Weather }

// How often the controller is asked whether anything is due.
const tick = 250ms

shared port Fans = Controller {
  review,
  hear_weather,
  hear_bins,
  next_start,
  due_stops,
  confirm_stop,
  service_clock,
}

pub data Worker { weather: Weather, bins: BinService, rules: Rules, poll_interval: Duration }

// Runs the fans until it's canceled.
pub fn Worker.run(self) {
  with Fans = Controller.new(@rules, Clock.monotonic()) {
    _ = tasks.all(
      () => repeat(@poll_interval, () => @poll_weather()),
      () => repeat(@poll_interval, () => @poll_bins()),
      () => repeat(tick, () => @start_next()),
      () => repeat(tick, () => @stop_due()),
    )
  }
}

fn repeat(pause: Duration, step: fn()) {
  step()
  while tasks.sleep(pause) is :woke { step() }
}

// ## Polls
// After a poll that fails, the earlier readings stand until they expire.

fn Worker.poll_weather(self) {
  air = @weather.poll() catch e { return log_failed_poll("can't get the weather: {e}") }
  log_events(Fans.hear_weather(air, Clock.monotonic()))
}

fn Worker.poll_bins(self) {
  report = @bins.poll() catch e { return log_failed_poll("can't get the bins: {e}") }
  log_events(Fans.hear_bins(report))
}

// ## Orders

fn Worker.start_next(self) {
  log_events(Fans.review(Clock.monotonic()))
  if Fans.next_start(Clock.monotonic()) is some(order) { @carry_out(order) }
}

fn Worker.stop_due(self) {
  orders = Fans.due_stops(Clock.monotonic())
  tasks.each_index(orders.size, at => @carry_out(orders[at]))
}

fn Worker.carry_out(self, order: Order) {
  clock = Fans.service_clock() else panic("a bin is only known from a report")
  @bins.send(order, clock) catch e {
    kind: LogLine = if order.action is :start { "start" } else { "stop" }
    return log("fan {order.bin}: {kind} not confirmed: {e}")
  }

  match order.action {
    :start => log("fan {order.bin}: started")
    :stop(objection) => {
      Fans.confirm_stop(order)
      log("fan {order.bin}: stopped, as {objection.message}")
    }
  }
}

// ## The log

fn log(line: LogLine) { Log.line("{Clock.now()} {line}") }

// It's no fault of the service's if the worker canceled the poll.
fn log_failed_poll(line: LogLine) {
  if not tasks.is_canceled() { log(line) }
}

fn log_events(events: [Event]) {
  for event in events {
    change: LogLine = match event.change {
      :queued => "queued"
      :canceled(objection) => "start canceled, as {objection.message}"
      :found_on => "found running"
      :found_off => "found off"
    }

    log("fan {event.bin}: {change}")
  }
}
