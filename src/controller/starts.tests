test "the first start waits in case an earlier run has just ordered one" {
  var fans = with_north_queued()
  expect fans.next_start(at(40s - 1ms)) is none
  expect fans.next_start(at(40s))
    == Order { bin: "north", action: :start, issued: at(40s), deadline: at(45s) }
  expect fans.next_start(at(2m)) is none
}

test "the delay counts from the deadline of the start before" {
  var fans = with_north_queued()
  _ = fans.poll(1s, [("north", 20), ("south", 20)])
  expect fans.next_start(at(1m))?.deadline == at(65s)
  expect fans.next_start(at(95s - 1ms)) is none
  expect fans.next_start(at(95s))?.bin == "south"
}

test "an order is given longer after a slow report, by up to a timeout" {
  (took, deadline) = each((3s, 68s), (5s, 70s), (12s, 70s))
  var fans = with_north_queued()
  _ = fans.poll(20s, [("north", 20)], took: took)
  expect fans.next_start(at(1m))?.deadline == at(deadline)
  expect fans.shutdown_stops(at(2m))[0].deadline == at(deadline + 1m)
}

test "the longest wait goes first, then the warmest grain, then the first reported" {
  var fans = with_north_queued()
  _ = fans.poll(1s, [("north", 20), ("east", 25), ("south", 30), ("west", 25)])
  for turn, id in ["north", "south", "east", "west"] {
    expect fans.next_start(at(1m * (turn + 1)))?.bin == id
  }
}

test "a start isn't ordered on expired readings, even if nothing has reviewed the queue" {
  var fans = with_north_queued()
  expect fans.next_start(at(5m)) is none
}

test "a start can't be carried out after its readings expire" {
  var fans = with_north_queued()
  expect fans.next_start(at(5m - 2s))?.deadline == at(5m)
}
