test "a shutdown trusts its stop of a bin that's left out, unless an earlier run's start may follow" {
  (time, is_done) = each((9s, false), (11s, true))
  var fans = with_north_queued()
  _ = fans.poll(1s, [])
  fans.confirm_stop(fans.shutdown_stops(at(time))[0], at(time))
  _ = fans.poll(12s, [])
  expect fans.are_all_off(at(time)) == is_done
}

test "a shutdown stops a fan as soon as its start can't arrive" {
  var fans = with_north_running()
  expect fans.shutdown_stops(at(64s)).is_empty()
  stops = fans.shutdown_stops(at(65s))
  expect stops == [Order { bin: "north", action: :shut_down, issued: at(65s), deadline: at(70s) }]
  expect fans.maybe_running() == ["north"]
  fans.confirm_stop(stops[0], at(65s))
  _ = fans.poll(66s, [("north", 20)])
  expect fans.maybe_running() == []
}

test "a confirmed stop is only checked by a report that's asked for after it" {
  running: List<Str> = if each(false, true) { ["north"] } else { [] }
  var fans = with_north_running()
  fans.confirm_stop(fans.shutdown_stops(at(70s))[0], at(71s))
  _ = fans.poll(72s, [("north", 20)], running, took: 2s)
  expect not fans.is_shutdown_over(at(70s)) and fans.maybe_running() == ["north"]
  _ = fans.poll(73s, [("north", 20)], running)
  expect fans.are_all_off(at(70s)) == running.is_empty()
}

test "a shutdown's stop of a fan that can't be read stands, however long the others take" {
  var fans = with_north_running()
  fans.confirm_stop(fans.shutdown_stops(at(70s))[0], at(70s))
  _ = fans.poll(90s, [], unreadable: ["north"])
  expect fans.are_all_off(at(70s))
}
