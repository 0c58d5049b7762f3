// Connects the controller to the two services and the clock. Each poll, the starts and the stops
// have a task of their own, so a call that hangs only holds up others of its kind, until it times
// out.
import error
import sockets { Signals }
import tasks
import ./backlog
import ./bin_service { BinService, NoAnswer }
import ./controller { Controller }
import ./messages { Event, Order, Phase }
import ./pace { Attempt, Outcome, Pace }
import ./rules { Rules }
import ./uptime
import ./weather { Weather }

// How often the controller is asked whether anything is due.
const tick = 250ms

shared port Fans = Controller {
  review,
  hear_weather,
  hear_bins,
  next_start,
  confirm_start,
  due_bins,
  order_stops,
  confirm_stop,
  hear_no_such_bin,
  service_clock,
  maybe_running,
  left_alone,
  has_report_since,
  is_shutdown_over,
  are_all_off,
}

shared port Pacing = Pace {
  start_step,
  end_start,
  resume_starts,
  forget_old_stops,
  begin_round,
  end_round,
  patience,
}

pub data Worker { weather: Weather, bins: BinService, rules: Rules, poll_interval: Duration }

// Runs the fans until a signal asks it to stop, and then switches off those that aren't manual.
// Returns whether they're known to be off.
pub fn Worker.run(self) -> Bool {
  claim if succeeds and result { last report_last_state returned true }

  // Every order goes through `carry_out`.
  claim never uses BinService.send except [Worker.carry_out]
  claim never uses Fans.confirm_start except [Worker.carry_out]
  claim never uses Fans.confirm_stop except [Worker.carry_out]
  claim never uses Fans.hear_no_such_bin except [Worker.carry_out]

  // There's time for an order that's on its way to run out, and then for four tries at each stop,
  // or two if the link is as slow as it may be.
  shutdown_time = @rules.timeout * 5 + 5s

  // A signal ends the program after this long, whatever it's doing, and the exit code is then lost.
  time_limit = shutdown_time + backlog.last_wait + 5s

  // sockets.until_signal would carry on if this failed, and a signal would then leave the fans on.
  :held(level, _) = Signals.catch([:term, :int, :hup], false, time_limit.ms())
    else fail error.other("signals can't be caught, so it couldn't stop cleanly")

  with Fans = Controller.new(@rules, uptime.now()), Pacing = Pace.new(@rules.timeout) {
    tasks.cancel_when(() => @run_until_canceled(), () => wait_for_signal(level))
    log("shutting down")
    began = uptime.now()
    _ = tasks.within(shutdown_time, () => @switch_all_off(began))
    report_last_state(began)
  }
}

fn wait_for_signal(level: Int) {
  while Signals.received(level, 1h.ms()) is :quiet {}
}

fn Worker.run_until_canceled(self) {
  // Only a shutdown can cut a run short.
  claim before Fans.order_stops(phase, _, _) { phase == :routine }

  _ = tasks.all(
    () => repeat(@poll_interval, () => log_events(@poll_weather())),
    () => repeat(@poll_interval, () => log_events(@poll_bins())),
    () => @keep_starting(),
    () => @keep_stopping(:routine),
  )
}

fn repeat(pause: Duration, step: fn()) {
  step()
  while tasks.sleep(pause) is :woke { step() }
}

// ## Polls
// After a poll that fails, the earlier readings stand until they expire.

fn Worker.poll_weather(self) -> List<Event> {
  // Whatever the service answers, the controller hears of it.
  claim after Weather.poll(_) returned :usable(air) { Fans.hear_weather(some(air), _) called }
  claim after Weather.poll(_) returned :broken(_) { Fans.hear_weather(none, _) called }

  reading = @weather.poll() catch e {
    log_failed_poll("can't get the weather: {e}")
    return []
  }

  match reading {
    :usable(air) => Fans.hear_weather(air, uptime.now())
    :broken(why) => {
      log("the weather reading is broken: {why}")
      Fans.hear_weather(none, uptime.now())
    }
  }
}

fn Worker.poll_bins(self) -> List<Event> {
  report = @bins.poll() catch e {
    log_failed_poll("can't get the bins: {e}")
    return []
  }

  Fans.hear_bins(report)
}

// ## Orders

fn Worker.keep_starting(self) {
  claim before Worker.carry_out(_, order) { last Fans.next_start returned some(order) }

  loop {
    log_events(Fans.review(uptime.now()))
    match Pacing.start_step() {
      :go => if Fans.next_start(uptime.now()) is some(order) { Pacing.end_start(@carry_out(order)) }
      :hold => {}
      :ask_service => if @bins.is_answering() { Pacing.resume_starts() }
    }

    if tasks.sleep(tick) is not :woke { return }
  }
}

fn Worker.keep_stopping(self, phase: Phase) {
  // The pace chooses from every stop that's due, and all that it chooses are ordered.
  claim before Pacing.begin_round(offered, _) { last Fans.due_bins returned due and offered == due }
  claim after Pacing.begin_round(_, _) returned round {
    round.is_empty() or any Fans.order_stops(_, chosen, _) returned _ { chosen == Set.of(round) }
  }

  while not tasks.is_canceled() {
    now = uptime.now()
    due = Fans.due_bins(phase, now)
    Pacing.forget_old_stops(due, now)
    chosen: List<Text> = if due.is_empty() { [] } else { Pacing.begin_round(due, now) }
    if chosen.is_empty() {
      if tasks.sleep(tick) is not :woke { return }
    } else {
      @send_round(Fans.order_stops(phase, Set.of(chosen), now))
    }
  }
}

fn Worker.send_round(self, orders: [Order]) {
  // A round only counts as unanswered if the worker gave up on one of its stops.
  claim before Pacing.end_round(_, outcome, _) {
    outcome is :answered or BinService.send failed NoAnswer
  }

  (attempts, was_overtaken) =
    tasks.race(() => tasks.map(orders, order => @carry_out(order)), () => @try_to_overtake())

  outcome: Outcome = if attempts.all(attempt => attempt.took is not none) {
    :answered
  } else if was_overtaken {
    :overtaken
  } else if tasks.is_canceled() {
    :canceled
  } else if @wait_for_service() {
    :caught_up
  } else {
    :silent
  }

  Pacing.end_round(attempts, outcome, uptime.now())
}

// Makes a call halfway through a round of stops, and returns whether it was answered in time.
fn Worker.try_to_overtake(self) -> Bool {
  is_answered = tasks.sleep(@rules.timeout / 2) is :woke and @bins.is_answering()

  // This waits for the round to end and cancel it. If it returned first, it would win the race in
  // `send_round`, and the stops would be canceled.
  _ = tasks.sleep(forever)
  is_answered
}

fn Worker.wait_for_service(self) -> Bool {
  for _ in 0..Pacing.patience() {
    if @bins.is_answering() { return true }
  }

  false
}

// Sends an order, and tells the controller and the log what became of it.
fn Worker.carry_out(self, order: Order) -> Attempt {
  // An order is sent once, as it is, and only counts as carried out if the service said so.
  claim BinService.send.calls.size == 1
  claim before BinService.send(_, sent, _) { sent == order }
  claim before Fans.confirm_start(confirmed) {
    confirmed.action == :start and BinService.send(order: confirmed) returned :switched
  }

  claim before Fans.confirm_stop(confirmed, _) {
    BinService.send(order: confirmed) returned :switched
  }

  claim before Fans.hear_no_such_bin(refused) {
    BinService.send(order: refused) returned :no_such_bin
  }

  // It only counts as unanswered if the worker gave up on it.
  claim if result.took is none { BinService.send failed NoAnswer }

  clock = Fans.service_clock() else panic("a bin is only known from a report")
  reply = @bins.send(order, clock) catch e {
    log_unconfirmed(order, "{e}")
    return if e is NoAnswer(_) { Attempt { bin: order.bin, took: none } } else { answered(order) }
  }

  if reply is :no_such_bin {
    match Fans.hear_no_such_bin(order) {
      some(gone) => log_events([gone])
      none => log_unconfirmed(order, "it answered 404")
    }

    return answered(order)
  }

  if order.action is :start {
    Fans.confirm_start(order)
  } else {
    Fans.confirm_stop(order, uptime.now())
  }

  match order.action {
    :start => log("fan {order.bin}: started")
    :stop(objection) => log("fan {order.bin}: stopped, as {objection.message}")
    :shut_down => log("fan {order.bin}: stopped for the shutdown")
  }

  answered(order)
}

fn answered(order: Order) -> Attempt {
  Attempt { bin: order.bin, took: uptime.now() - order.issued }
}

// ## Shutdown

fn Worker.switch_all_off(self, began: MonotonicTime) {
  claim Fans.next_start never called

  _ = tasks.race(() => @poll_until_all_off(began), () => @keep_stopping(:shutdown))
}

// A poll finds any fan that has come on since the last, and shows whether each stop worked.
fn Worker.poll_until_all_off(self, began: MonotonicTime) {
  loop {
    // The queue no longer matters, so its events aren't logged.
    log_events(@poll_bins().filter(event => event.change is :not_reported))
    if Fans.is_shutdown_over(began) or tasks.sleep(1s) is not :woke { return }

    // The stop of a fan that can't be read needs no poll.
    if Fans.is_shutdown_over(began) { return }
  }
}

// ## The log

fn log(line: LogLine) { Log.line("{Clock.now()} {line}") }

// It's no fault of the service's if the worker canceled the poll.
fn log_failed_poll(line: LogLine) {
  if not tasks.is_canceled() { log(line) }
}

fn log_unconfirmed(order: Order, why: LogLine) {
  kind: LogLine = if order.action is :start { "start" } else { "stop" }
  log("fan {order.bin}: {kind} not confirmed: {why}")
}

fn log_events(events: [Event]) {
  for event in events {
    change: LogLine = match event.change {
      :idle(objection) => "idle, as {objection.message}"
      :queued => "queued"
      :canceled(objection) => "start canceled, as {objection.message}"
      :reached_target => "it has reached its target"
      :found_on => "found running"
      :found_off => "found off"
      :unreadable => "the bin service can't say whether it's running"
      :not_reported => "it's in the plan, but wasn't reported"
      :gone(false) => "its bin is gone"
      :gone(true) => "its bin is gone, and it was last known to be running"
    }

    log("fan {event.bin}: {change}")
  }
}

// Logs how a shutdown ended, and returns whether all but the manual fans are known to be off.
fn report_last_state(began: MonotonicTime) -> Bool {
  claim if result { last Fans.are_all_off(began) returned true }

  left_alone = Fans.left_alone()
  for id in left_alone { log("fan {id}: left alone, and may be running") }

  if Fans.are_all_off(began) {
    log(if left_alone.is_empty() { "all fans are off" } else { "all other fans are off" })
    return true
  }

  ids = Fans.maybe_running() else {
    log("fans may still be running: the bin service never answered")
    return false
  }

  if not Fans.has_report_since(began) {
    log("fans may still be running: the bin service hasn't reported lately")
  }

  for id in ids { log("fan {id}: may still be running") }
  false
}
