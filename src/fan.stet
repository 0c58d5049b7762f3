// What the worker believes of one fan, from its own orders and the bin service's reports.
//
// Every order has a deadline, after which the bin service won't carry it out. A fan that was
// ordered to start is taken to have started as late as that, whatever the reply was. So a lost
// reply or a late request can't shorten a delay. If the start wasn't confirmed, someone may have
// started the fan later still, so the first report that shows it running counts too.
import ./history { History, News, next_history }
import ./messages { Change, Order }
import ./service_clock { ServiceClock }

// A fan counts as on from when its start is ordered until it's known to be off. It's unknown if it
// was off, and then a report couldn't say or left it out. Such a fan is switched off like a running
// one, but it doesn't count as a start, or one broken bin could hold up the queue for good.
pub type State = off | queued(since: MonotonicTime) | on | unknown(since: MonotonicTime)

// A stop is final if it was a shutdown's, and too late for an earlier run's start to undo.
pub data Stop { confirmed: MonotonicTime, is_final: Bool }

const long_ago = MonotonicTime.distant_past()

pub type Fan {
  pub readonly state: State = :off,
  pub readonly history: History = :plain,
  pub readonly is_shown_on: Bool? = none,  // by the latest report
  pub readonly last_stop: Stop = Stop { confirmed: long_ago, is_final: false },

  // The latest that it may have started. Its minimum run counts from this.
  pub readonly started_by: MonotonicTime = long_ago,

  // The same, but leaving out the times that it was stuck. The start delay counts from this.
  pub readonly surged_by: MonotonicTime = long_ago,

  // It gets no other order until its last one has run out, so orders can't overtake.
  pub readonly last_deadline: MonotonicTime = long_ago,
}

pub fn Fan.new() -> Fan { Fan {} }

pub spec fn may_run(fan: Fan) -> Bool { fan.state is :on | :unknown(_) }

// When its minimum run began, or none if the fan is known to be off.
pub fn Fan.running_since(self) -> MonotonicTime? {
  match @state {
    :off | :queued(_) => none
    :on => @started_by
    :unknown(since) => max(since, @started_by)
  }
}

fn Fan.note(edit self, news: News) { @history = next_history(@history, news) }

// ## The queue

// Whether a fan is as it was, apart from joining or leaving the queue.
pub spec fn is_only_requeued(was: Fan, fan: Fan) -> Bool {
  if may_run(was) {
    fan == was
  } else {
    not may_run(fan) and fan == Fan { ..was, state: fan.state }
  }
}

pub fn Fan.join_queue(edit self, now: MonotonicTime) {
  proved require @state is :off

  @state = :queued(now)
}

pub fn Fan.leave_queue(edit self) {
  proved require @state is :queued(_)

  @state = :off
}

// ## Orders
// Each spec function says what the method after it does, for the controller's claims.

pub spec fn with_start_ordered(was: Fan, deadline: MonotonicTime) -> Fan {
  Fan {
    ..was,
    state: :on,
    history: :ordered_on,
    started_by: max(was.started_by, deadline),
    surged_by: deadline,
    last_deadline: deadline,
  }
}

pub fn Fan.order_start(edit self, deadline: MonotonicTime) {
  @state = :on
  @note(:start_ordered)
  @started_by = max(@started_by, deadline)
  @surged_by = deadline
  @last_deadline = deadline
}

pub spec fn with_start_confirmed(was: Fan) -> Fan {
  if was.history == :ordered_on { Fan { ..was, history: :plain } } else { was }
}

pub fn Fan.confirm_start(edit self) { @note(:start_confirmed) }

pub spec fn with_stop_ordered(was: Fan, deadline: MonotonicTime) -> Fan {
  Fan { ..was, last_deadline: deadline }
}

pub fn Fan.order_stop(edit self, deadline: MonotonicTime) { @last_deadline = deadline }

pub spec fn with_stop_confirmed(was: Fan, stop: Stop) -> Fan {
  Fan {
    ..was,
    state: :off,
    history: if was.history == :stuck { :stuck } else { :stopped },
    last_stop: stop,
  }
}

// It's old news if the fan has had another order, or has been found running, since `order` was
// issued.
pub fn Fan.confirm_stop(edit self, order: Order, stop: Stop) {
  is_news = @last_deadline == order.deadline and @started_by <= order.issued
  if is_news and @running_since() is not none {
    @state = :off
    @note(:stop_confirmed)
    @last_stop = stop
  }
}

// ## Reports

// The rules for what a report does to a fan, for claims. `shown` is none if it's silent on the fan.
pub spec fn heeds_report(was: Fan, fan: Fan, shown: Bool?, clock: ServiceClock) -> Bool {
  is_surely_off = shown == false and clock.asked > was.started_by
  is_surely_on = shown == true and clock.asked >= was.last_stop.confirmed

  // A fan that may be running counts as off just if the report says so, and was asked for when its
  // start could no longer arrive.
  is_never_written_off = if may_run(was) { may_run(fan) != is_surely_off }

  // A fan that's shown running counts as on, unless a stop has been confirmed since the report was
  // asked for.
  is_never_overlooked = if is_surely_on { fan.state == :on }

  // One that the report is silent on counts as perhaps running. Only a shutdown's stop can vouch
  // for it, or until its deadline, a stop that's newer than the report.
  is_doubted = if shown is none and not may_run(fan) {
    was.last_stop.is_final
      or (clock.asked <= was.last_deadline and clock.asked < was.last_stop.confirmed)
  }

  // A fan that's newly found gets a whole minimum run, and no other's is begun again. That includes
  // one whose start wasn't confirmed.
  is_newly_found =
    fan.state == :on and (was.state != :on or (was.history == :ordered_on and shown == true))
  is_timed_right = if is_newly_found {
    shown == true and fan.started_by == max(was.started_by, clock.received)
  } else if fan.state is :unknown(since) and fan.state != was.state {
    shown is none
      and not may_run(was)
      and since == clock.received
      and fan.started_by == was.started_by
  } else {
    fan.started_by == was.started_by
  }

  // It also delays the next start, unless it's stuck.
  is_surge_counted = if is_newly_found and was.history != :stuck {
    fan.surged_by == max(was.surged_by, clock.received)
  } else {
    fan.surged_by == was.surged_by
  }

  is_history_kept = if was.history == :ordered_on {
    fan.history == if is_surely_on or is_surely_off { :plain } else { :ordered_on }
  } else if shown == false {
    fan.history == :plain
  } else if is_newly_found and was.history == :stopped {
    fan.history == :stuck
  } else {
    fan.history == was.history
  }

  is_never_written_off
    and is_never_overlooked
    and is_doubted
    and is_timed_right
    and is_surge_counted
    and is_history_kept
    and fan.is_shown_on == shown
    and fan.last_stop == was.last_stop
    and fan.last_deadline == was.last_deadline
}

// Only a review moves a fan that's known to be off into or out of the queue.
pub spec fn is_unreviewed(was: Fan, fan: Fan) -> Bool {
  may_run(fan) or fan.state == if may_run(was) { :off } else { was.state }
}

pub fn Fan.hear(edit self, shown: Bool?, clock: ServiceClock) -> Change? {
  claim heeds_report(old self, self, shown, clock)
  claim is_unreviewed(old self, self)

  // Only a confirmed stop can make "on" out of date, and only a start can do that to "off".
  is_after_stop = clock.asked >= @last_stop.confirmed
  is_after_start = clock.asked > @started_by

  // A shutdown's stop is trusted, or the polls that check other fans would undo its work.
  is_vouched_for = @last_stop.is_final or (clock.asked <= @last_deadline and not is_after_stop)

  @is_shown_on = shown
  may_yet_start = @history is :ordered_on and not is_after_start
  if shown == false and not may_yet_start { @note(:shown_off) }

  match (@state, shown) {
    (:off | :queued(_) | :unknown(_), some(true)) if is_after_stop => @find_running(clock)
    (:on, some(true)) if @history is :ordered_on => @find_running(clock)
    (:on | :unknown(_), some(false)) if is_after_start => {
      @state = :off
      :found_off
    }
    (:off | :queued(_), none) if not is_vouched_for => {
      @state = :unknown(clock.received)
      :unreadable
    }
    else => none
  }
}

// It's no news for the log if its start may have been on its way until now.
fn Fan.find_running(edit self, clock: ServiceClock) -> Change? {
  is_news = @state is not :on or clock.received > @started_by
  @state = :on
  @started_by = max(@started_by, clock.received)
  if @history is not :stuck { @surged_by = max(@surged_by, clock.received) }

  // An older report may be showing the run before.
  if clock.asked >= @last_stop.confirmed { @note(:found_running) }
  if is_news { :found_on } else { none }
}
