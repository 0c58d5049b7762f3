// Starts the queued fans, one at a time.
part of controller

// A start that could be ordered now. Its readings are good until `expires`.
data Candidate { bin: Text, since: MonotonicTime, temperature: Celsius, expires: MonotonicTime }

fn Controller.candidate(self, id: Str, bin: Bin, now: MonotonicTime) -> Candidate? {
  :queued(since) = bin.fan.state else return none
  if now < bin.fan.last_deadline { return none }
  if bin.objection_at(@rules, @air, now) is not none { return none }
  air = try @air
  grain = try bin.grain
  Candidate {
    bin: id,
    since,
    temperature: grain.temperature,
    expires: min(air.expires, grain.expires),
  }
}

// The fan that has waited longest goes first, and of those that joined together, the one with the
// warmest grain.
fn Controller.first_in_queue(self, now: MonotonicTime) -> Candidate? {
  candidates = @bins.filter_map((id, bin) => @candidate(id, bin, now))
  candidates.min_by(each => (each.since, -each.temperature.units))
}

// The rules of the queue, for claims.
spec fn is_ready(rules: Rules, air: Air?, bin: Bin, now: MonotonicTime) -> Bool {
  bin.fan.state is :queued(_) and now >= bin.fan.last_deadline and should_run(rules, bin, air, now)
}

spec fn is_ahead(one: Bin, other: Bin) -> Bool {
  (one.fan.state, other.fan.state, one.grain, other.grain)
      is (:queued(since), :queued(other_since), some(grain), some(other_grain))
    and (since < other_since
      or (since == other_since and grain.temperature > other_grain.temperature))
}

// Returns the start to send now, if there is one. From here on, its fan counts as on.
pub fn Controller.next_start(edit self, now: MonotonicTime) -> Order? {
  // **One at a time.** A start comes a full delay after the deadline of every earlier one.
  claim if result is some(order) {
    now >= old @surged_by + @rules.start_delay and @surged_by >= order.deadline
  }

  // **Good readings.** The fan qualifies now, and the order runs out before its readings do.
  claim if result is some(order) {
    (old @bins).get(order.bin) is some(bin)
      and bin.fan.state is :queued(_)
      and should_run(@rules, bin, @air, now)
      and @air is some(air)
      and order.deadline <= air.expires
      and bin.grain is some(grain)
      and order.deadline <= grain.expires
  }

  claim if result is some(order) {
    order.action == :start
      and now >= (old @bins)[order.bin].fan.last_deadline
      and @bins[order.bin].fan.state == :on
      and @bins[order.bin].fan.started_by >= order.deadline
  }

  // **By the plan.** No air is blown through a bin that the farmer hasn't given to the worker, or
  // through grain that's cold enough already.
  claim if result is some(order) {
    @rules.plan.for_bin(order.bin)?.mode == :auto and not @bins[order.bin].is_cooled
  }

  // **No frost.** Whatever its bin's plan is, no fan is started on air that's below the limit.
  claim if result is not none and @rules.min_air is some(coldest) {
    @air is some(air) and air.temperature >= coldest
  }

  // **Time to arrive.** Only its readings' expiry cuts an order short.
  claim if result is some(order) {
    @air is some(air)
      and @bins[order.bin].grain is some(grain)
      and order.deadline == min(@deadline(now), min(air.expires, grain.expires))
  }

  // **Its turn.** No fan that's ready has waited longer, or as long with warmer grain.
  claim if result is some(order) {
    every _, other in old @bins {
      if is_ready(@rules, @air, other, now) { not is_ahead(other, (old @bins)[order.bin]) }
    }
  }

  // Nothing else changes.
  claim @air == old @air and @surged_by == (result?.deadline else old @surged_by)
  claim every id, was in old @bins {
    @bins[id]
      == if result is some(order) and order.bin == id {
        Bin { ..was, fan: with_start_ordered(was.fan, order.deadline) }
      } else {
        was
      }
  }

  // **No needless wait.** Once the delay is over, a queued fan that qualifies means a start.
  claim if result is none and now >= old @surged_by + @rules.start_delay {
    every _, bin in old @bins { not is_ready(@rules, @air, bin, now) }
  }

  if now < @surged_by + @rules.start_delay { return none }
  first = try @first_in_queue(now)
  deadline = min(@deadline(now), first.expires)
  @surged_by = deadline
  @bins[first.bin].fan.order_start(deadline)
  Order { bin: first.bin, action: :start, issued: now, deadline }
}

// Records that the service has confirmed the last start, which therefore came by its deadline.
pub fn Controller.confirm_start(edit self, order: Order) {
  claim @air == old @air and @surged_by == old @surged_by
  claim every id, was in old @bins {
    @bins[id]
      == if id == order.bin { Bin { ..was, fan: with_start_confirmed(was.fan) } } else { was }
  }

  if edit @bins.get(order.bin) is some(bin) { bin.fan.confirm_start() }
}
