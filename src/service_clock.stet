// The bin service checks an order's deadline against its own clock, which needn't agree with ours.

// The service's clock showed `shown` at some moment between `asked` and `received`.
pub data ServiceClock { shown: Moment, asked: MonotonicTime, received: MonotonicTime }

// Returns a time that the service's clock will have reached by `deadline`. If the reading was slow
// to arrive, that's too early, which is the safe way to be wrong.
pub fn ServiceClock.reached_by(self, deadline: MonotonicTime) -> Moment {
  // Whenever the clock was really read, an order has run out by its deadline.
  claim every read_at: MonotonicTime {
    if @asked <= read_at <= @received { result <= @shown + (deadline - read_at) }
  }

  @shown + (deadline - @received)
}

// This allows for drift, and for a clock that only shows whole seconds.
const tolerance = 5s

// Whether more time has passed for the service than for us. The monotonic clock stands still while
// this computer is asleep, so readings from before are then older than they look.
pub fn ServiceClock.has_jumped_since(self, earlier: ServiceClock) -> Bool {
  @shown - earlier.shown > (@received - earlier.asked) + tolerance
}
