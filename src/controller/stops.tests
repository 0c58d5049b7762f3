test "a fan gets its minimum run, counted from its start's deadline" {
  var fans = with_north_running()
  _ = fans.weather(61s, humidity: 90)
  expect fans.due_stops(at(185s - 1ms)).is_empty()
  expect fans.due_stops(at(185s))
    == [Order { bin: "north", action: :stop(:too_humid), issued: at(185s), deadline: at(190s) }]
}

test "a fan runs through a shower that's over before its minimum run is" {
  var fans = with_north_running()
  _ = fans.weather(70s, humidity: 90)
  _ = fans.weather(3m)
  expect fans.due_stops(at(4m)).is_empty()
}

test "a fan is stopped when its readings expire" {
  var fans = with_north_running()
  expect fans.due_stops(at(5m - 1ms)).is_empty()
  expect fans.due_stops(at(5m))[0].action == :stop(:stale_weather)
}

test "a stop is ordered again at each deadline, until it's confirmed" {
  var fans = with_north_running()
  expect fans.due_stops(at(300s)).size == 1
  expect fans.due_stops(at(304s)).is_empty()
  fans.confirm_stop(fans.due_stops(at(305s))[0], at(305s))
  expect fans.due_stops(at(310s)).is_empty()
}

test "a stop that isn't chosen stays due" {
  phase = each(Phase.all)
  var fans = new_controller()
  _ = fans.poll(0s, [("north", 20), ("south", 20)], running: ["north", "south"])
  expect fans.order_stops(phase, Set.of(["south"]), at(2m)).map(order => order.bin) == ["south"]
  expect fans.due_bins(phase, at(2m)) == ["north"]
}

test "a fan isn't started again while a stop may still arrive" {
  var fans = with_north_running()
  _ = fans.weather(190s, humidity: 90)
  stop = fans.due_stops(at(190s))[0]
  fans.confirm_stop(stop, at(190s))
  expect fans.weather(191s) == [event("north", :queued)]
  expect fans.next_start(at(194s)) is none
  expect fans.next_start(at(195s))?.bin == "north"

  fans.confirm_stop(stop, at(195s))
  expect fans.bins["north"].fan.state == :on
}

// ## Bins that are gone

test "a bin is gone once its stop gets a 404, and comes back as a new one" {
  var fans = with_north_running()
  _ = fans.poll(70s, [("south", 12)])
  expect fans.hear_no_such_bin(fans.due_stops(at(185s))[0]) == event("north", :gone(true))
  expect fans.due_stops(at(10m)).is_empty() and fans.maybe_running() == ["north"]

  _ = fans.weather(10m)
  _ = fans.poll(10m, [("north", 20), ("south", 20)])
  expect fans.maybe_running() == []
  expect fans.next_start(at(10m))?.bin == "south"
  expect fans.next_start(at(11m))?.bin == "north"
}

test "a 404 is old news if a report has listed the bin since its stop was sent" {
  is_left_out_again = each(false, true)
  var fans = with_north_running()
  _ = fans.poll(70s, [])
  stop = fans.due_stops(at(185s))[0]
  _ = fans.poll(186s, [("north", 20)], running: ["north"])
  if is_left_out_again { _ = fans.poll(187s, []) }
  expect fans.hear_no_such_bin(stop) is none
  expect fans.maybe_running() == ["north"]
}

test "a start's 404 doesn't show that its bin is gone" {
  var fans = with_north_queued()
  start = fans.next_start(at(1m)) else panic("north is due")
  _ = fans.poll(1m, [])
  expect fans.hear_no_such_bin(start) is none
}
