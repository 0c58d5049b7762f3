import ../plan { BinPlan }

// ## What the service says of the fans

test "a fan that someone else started delays the next start, and gets its minimum run" {
  var fans = with_north_queued()
  expect fans.poll(1m, [("north", 20), ("south", 5)], running: ["south"])
    == [event("south", :found_on)]
  expect fans.next_start(at(89s)) is none
  expect fans.next_start(at(90s))?.bin == "north"
  expect fans.due_stops(at(179s)).is_empty()
  expect fans.due_stops(at(180s))[0].bin == "south"
}

test "a fan that came back on just after its stop delays the next start" {
  var fans = with_north_running()
  _ = fans.poll(190s, [("north", 12)], running: ["north"])
  fans.confirm_stop(fans.due_stops(at(190s))[0], at(190s))
  _ = fans.poll(193s, [("north", 12), ("south", 20)], running: ["north"])
  expect fans.next_start(at(222s)) is none
  expect fans.next_start(at(223s))?.bin == "south"
}

test "only the first report to show a fan running moves its start, and only if it wasn't confirmed" {
  (is_confirmed, shown, start) = each((false, 80s, 80s), (false, 64s, 65s), (true, 80s, 65s))
  var fans = with_north_queued()
  order = fans.next_start(at(1m)) else panic("north is due")
  if is_confirmed { fans.confirm_start(order) }
  _ = fans.poll(61s, [("north", 12), ("south", 20)])
  _ = fans.poll(62s, [("south", 20)], unreadable: ["north"])
  for time in [shown, 90s] {
    _ = fans.poll(time, [("north", 12), ("south", 20)], running: ["north"])
  }

  expect fans.next_start(at(start + 30s - 1ms)) is none
  expect fans.next_start(at(start + 30s))?.bin == "south"
  expect fans.due_bins(:routine, at(start + 2m - 1ms)).is_empty()
  expect fans.due_bins(:routine, at(start + 2m)) == ["north"]
}

type Interlude = nothing | unreadable | shown_off | started_by_worker

test "a fan that outlasts a stop delays the next start once, until it's shown off or started" (
  interludes: List<Interlude>,
) {
  var fans = new_controller(), has_delayed = false
  _ = fans.poll(0s, [("north", 20)], running: ["north"])
  for turn, interlude in interludes {
    time = 10m * (turn + 1)
    _ = fans.poll(time, [("north", 20)], running: ["north"])
    fans.confirm_stop(fans.due_stops(at(time))[0], at(time))
    match interlude {
      :nothing => {}
      :unreadable => _ = fans.poll(time + 1s, [], unreadable: ["north"])
      :shown_off => _ = fans.poll(time + 1s, [("north", 20)])
      :started_by_worker => {
        _ = fans.weather(time)
        expect fans.next_start(at(time + 5s)) is not none
        _ = fans.weather(time + 6s, humidity: 90)
        fans.confirm_stop(fans.due_stops(at(time + 3m))[0], at(time + 3m))
      }
    }

    found = time + 4m
    _ = fans.poll(found, [("north", 20)], running: ["north"])
    does_delay = not has_delayed or interlude is :shown_off | :started_by_worker
    expect (fans.surged_by == at(found)) == does_delay
    has_delayed = interlude is not :shown_off

    // Either way, it gets a whole minimum run.
    expect fans.due_bins(:routine, at(found + 2m - 1ms)).is_empty()
    expect fans.due_bins(:routine, at(found + 2m)) == ["north"]
  }
}

test "a fan that didn't start goes to the back of the queue" {
  var fans = with_north_running()
  _ = fans.poll(62s, [("north", 30), ("south", 20)])
  expect fans.poll(66s, [("north", 30), ("south", 20)])
    == [event("north", :found_off), event("north", :queued)]
  expect fans.next_start(at(94s)) is none
  expect fans.next_start(at(95s))?.bin == "south"
}

test "a slow report from before a start's deadline doesn't show that it failed" {
  var fans = with_north_running()
  expect fans.poll(70s, [("north", 20)], took: 6s).is_empty()
  expect fans.bins["north"].fan.state == :on
}

test "a slow report from before a stop doesn't show that the fan was started again" {
  var fans = with_north_running()
  fans.confirm_stop(fans.due_stops(at(300s))[0], at(300s))
  _ = fans.poll(306s, [("north", 20)], running: ["north"], took: 7s)
  expect fans.bins["north"].fan.state == :off
}

test "a stop that's confirmed late doesn't hide that the fan has been found running since" {
  found = each(302s, 306s)  // before the stop's deadline, or after it
  var fans = with_north_running()
  stop = fans.due_stops(at(300s))[0]
  expect fans.poll(301s, [("north", 20)]).has(event("north", :found_off))
  expect fans.poll(found, [("north", 20)], running: ["north"]).has(event("north", :found_on))
  fans.confirm_stop(stop, at(found))
  expect fans.maybe_running() == ["north"]
}

test "a running fan whose bin is no longer reported is stopped after its minimum run" {
  var fans = with_north_running()
  expect fans.poll(70s, []).is_empty()
  expect fans.due_stops(at(184s)).is_empty()
  expect fans.due_stops(at(185s))[0].action == :stop(:no_grain)
}

test "a fan that can't be read delays no start, and is stopped after a minimum run" {
  var fans = with_north_queued()
  expect fans.poll(1m, [("north", 20)], unreadable: ["south"]) == [event("south", :unreadable)]
  start = fans.next_start(at(1m)) else panic("north is due")
  expect start.bin == "north"
  fans.confirm_start(start)
  expect fans.poll(2m, [("north", 20)], running: ["north"], unreadable: ["south"]).is_empty()
  expect fans.maybe_running() == ["north", "south"]
  expect fans.due_stops(at(179s)).is_empty()
  fans.confirm_stop(fans.due_stops(at(180s))[0], at(180s))
  expect fans.maybe_running() == ["north"]
}

test "a fan that can be read again is taken as it's found" {
  var fans = with_north_queued()
  _ = fans.poll(1s, [], unreadable: ["north", "south"])
  expect fans.poll(1m, [("north", 20), ("south", 20)], running: ["south"])
    == [event("north", :found_off), event("south", :found_on), event("north", :queued)]
  expect fans.next_start(at(89s)) is none
}

test "a running fan that can't be read still counts as on, from when it started" {
  var fans = with_north_running()
  expect fans.poll(2m, [], unreadable: ["north"]).is_empty()
  expect fans.due_stops(at(184s)).is_empty()
  expect fans.due_stops(at(185s))[0].bin == "north"
}

// ## Targets

fn with_north_cooled() -> Controller {
  var fans = with_plan([("north", BinPlan { target: 20, limits })])
  expect fans.poll(0s, [("north", 20)]) == [event("north", :idle(:cooled))]
  _ = fans.weather(0s)
  fans
}

test "a queued start is canceled when its bin reaches its target" {
  var fans = with_north_cooled()
  expect fans.poll(1s, [("north", 22)]) == [event("north", :queued)]
  expect fans.poll(2s, [("north", 20.01)]).is_empty()
  expect fans.poll(3s, [("north", 20)]) == [event("north", :canceled(:cooled))]
  expect fans.next_start(at(1m)) is none
}

test "a bin that's left out stays cooled, unless it's gone" {
  is_gone = each(false, true)
  var fans = with_north_cooled()
  _ = fans.poll(1s, [])
  if is_gone { _ = fans.hear_no_such_bin(fans.due_stops(at(121s))[0]) }
  _ = fans.poll(3m, [("north", 21)])
  expect (fans.next_start(at(3m)) is not none) == is_gone
}

test "a cooled bin's fan that's started by hand gets its minimum run" {
  var fans = with_north_cooled()
  _ = fans.poll(1m, [("north", 21)], running: ["north"])
  expect fans.due_stops(at(179s)).is_empty()
  expect fans.due_stops(at(180s))[0].action == :stop(:cooled)
}
