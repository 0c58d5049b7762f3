// The bin service checks an order's deadline against its own clock, which needn't agree with ours.

// The service's clock showed `shown` at some moment between `asked` and `received`.
pub data ServiceClock { shown: Moment, asked: MonotonicTime, received: MonotonicTime }
  where asked <= received

// Returns a time that the service's clock will have reached by `deadline`. If the reading was slow
// to arrive, that's too early, which is the safe way to be wrong.
pub fn ServiceClock.reached_by(self, deadline: MonotonicTime) -> Moment {
  // Whenever the clock was really read, an order has run out by its deadline.
  claim every read_at: MonotonicTime {
    if @asked <= read_at <= @received { result <= @shown + (deadline - read_at) }
  }

  @shown + (deadline - @received)
}

// The rule for claims: an order with this deadline is accepted if it arrives before `arrival`,
// whenever the clock was read by a request that took no more than `timeout`. Times so far off that
// they're clamped are left out.
pub spec fn leaves_time(
  clock: ServiceClock,
  deadline: MonotonicTime,
  arrival: MonotonicTime,
  timeout: Duration,
) -> Bool {
  deadline == MonotonicTime.distant_future() or every read_at: MonotonicTime {
    if clock.asked <= read_at <= clock.received and clock.received - read_at <= timeout {
      clock.shown + (arrival - read_at) <= clock.reached_by(deadline)
    }
  }
}

// The most by which `reached_by` can be early, and so cut an order's time short. If a poll was
// tried several times, the clock was read by the last try, which took no more than `timeout`.
pub fn ServiceClock.margin(self, timeout: Duration) -> Duration { min(@received - @asked, timeout) }

// This allows for drift, and for a clock that only shows whole seconds.
const tolerance = 5s

// Whether more time has passed for the service than for us. Our clock counts a sleep, but may
// miss a virtual machine's pause, and readings from before are then older than they look.
pub fn ServiceClock.has_jumped_since(self, earlier: ServiceClock) -> Bool {
  @shown - earlier.shown > (@received - earlier.asked) + tolerance
}
