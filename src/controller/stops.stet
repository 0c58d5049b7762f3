// Orders the stops that are due, and takes in the answers to them.
part of controller

// The bins whose fans are due a stop.
pub fn Controller.due_bins(self, phase: Phase, now: MonotonicTime) -> List<Text> {
  claim every id, bin in @bins {
    result.has(id) == is_due_a_stop(phase, @rules, @air, bin, now)
  }

  @bins.keys().filter(id => @bins[id].stop_action(phase, @rules, @air, now) is not none)
}

// Returns the stops to send now, for those of the `chosen` bins that are due one. Each fan counts
// as on until its stop is confirmed, and is due another if the deadline passes first.
pub fn Controller.order_stops(
  edit self,
  phase: Phase,
  chosen: Set<Text>,
  now: MonotonicTime,
) -> List<Order> {
  // **Hands off.** A manual bin gets no order, even at a shutdown.
  claim every order in result { @rules.plan.for_bin(order.bin)?.mode != :manual }

  // **A full run.** Before a shutdown, only an `off` bin's fan is stopped early.
  claim every order in result {
    order.action is not :start
      and (order.action == :shut_down) == (phase == :shutdown)
      and (old @bins).get(order.bin) is some(bin)
      and is_due_a_stop(phase, @rules, @air, bin, now)
      and order.issued == now
      and order.deadline == @deadline(now)
  }

  // None is left out that's due and chosen.
  claim every id, bin in old @bins {
    if chosen.has(id) and is_due_a_stop(phase, @rules, @air, bin, now) {
      result.any(order => order.bin == id)
    }
  }

  // A fan still counts as it did, and gets no other order until this one's deadline.
  claim @air == old @air and @surged_by == old @surged_by
  claim every id, was in old @bins {
    @bins[id]
      == if chosen.has(id) and is_due_a_stop(phase, @rules, @air, was, now) {
        Bin { ..was, fan: with_stop_ordered(was.fan, @deadline(now)) }
      } else {
        was
      }
  }

  deadline = @deadline(now)
  var orders = List<Order>()
  for id, edit bin in @bins {
    if not chosen.has(id) { continue }
    action = bin.stop_action(phase, @rules, @air, now) else continue
    bin.fan.order_stop(deadline)
    orders.push(Order { bin: id, action, issued: now, deadline })
  }

  orders
}

// Records that the service has just confirmed a stop. That's old news if the fan has had another
// order, or has been found running, since the stop was issued.
pub fn Controller.confirm_stop(edit self, order: Order, now: MonotonicTime) {
  // **Never written off.** The fan only counts as off if it can't have started since that stop.
  claim if may_run((old @bins)[order.bin].fan) and not may_run(@bins[order.bin].fan) {
    order.action is not :start
      and @bins[order.bin].fan.last_deadline == order.deadline
      and @bins[order.bin].fan.started_by <= order.issued
  }

  claim if order.action is not :start and (old @bins).get(order.bin) is some(was) {
    if was.fan.started_by <= order.issued and was.fan.last_deadline == order.deadline {
      not may_run(@bins[order.bin].fan)
    }
  }

  // Nothing else changes.
  claim @air == old @air and @surged_by == old @surged_by
  claim every id, was in old @bins {
    stop = Stop {
      confirmed: now,
      is_final: order.action == :shut_down and order.issued > @earlier_run_deadline,
    }

    @bins[id] == was
      or (id == order.bin
        and may_run(was.fan)
        and @bins[id] == Bin { ..was, fan: with_stop_confirmed(was.fan, stop) })
  }

  edit bin = @bins.get(order.bin) else panic("a bin is only forgotten once its stop is answered")
  if order.action is :start { return }
  is_final = order.action is :shut_down and order.issued > @earlier_run_deadline
  bin.fan.confirm_stop(order, Stop { confirmed: now, is_final })
}

// Records that the service has just answered an order by saying that it has no such bin. If that
// was a stop, and the reports have left the bin out since it was issued, the bin is gone. All
// that's kept is whether its fan was running.
pub fn Controller.hear_no_such_bin(edit self, order: Order) -> Event? {
  claim (result is not none)
    == (order.action is not :start
      and (old @bins).get(order.bin)?.left_out_since is some(since)
      and since <= order.issued)

  claim if result is some(event) {
    event == Event { bin: order.bin, change: :gone((old @bins)[order.bin].fan.state == :on) }
      and not @bins.has(order.bin)
  }

  claim every id: Text {
    @lost.has(id) == ((old @lost).has(id) or (id == order.bin and result?.change == :gone(true)))
  }

  // Nothing else changes.
  claim @air == old @air and @clock == old @clock and @surged_by == old @surged_by
  claim every id, was in old @bins {
    (result is not none and id == order.bin) or @bins.get(id) == was
  }

  claim every id, _ in @bins { (old @bins).has(id) }

  bin = try @bins.get(order.bin)
  if order.action is :start or (try bin.left_out_since) > order.issued { return none }
  was_running = bin.fan.state is :on
  if was_running { @lost.add(order.bin) }
  @bins.retain((id, _) => id != order.bin)
  Event { bin: order.bin, change: :gone(was_running) }
}
