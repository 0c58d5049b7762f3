fn at(elapsed: Duration) -> MonotonicTime { MonotonicTime.distant_past() + 24h + elapsed }

const bins: List<Text> = ["a", "b", "c", "d", "e", "f"]

fn attempt(bin: Str, took: Duration? = none) -> Attempt { Attempt { bin, took } }

// Asks as the worker does.
fn Pace.next_round(edit self, due: [Text], now: MonotonicTime) -> List<Text> {
  @forget_old_stops(due, now)
  @begin_round(due, now)
}

// None of the first round's stops was answered, and it ended at 10 s.
fn after_unanswered_round(outcome: Outcome) -> Pace {
  var pace = Pace.new(5s)
  expect pace.next_round(bins, at(0s)) == bins
  pace.end_round(bins.map(id => attempt(id)), outcome, at(10s))
  pace
}

test "stops that hang while the service answers other calls all go again at once" {
  var pace = after_unanswered_round(:overtaken)
  expect pace.next_round(bins, at(10s)) == bins and pace.start_step() is :go
}

test "a swamped service gets pairs, until one is answered together" {
  (took, count) = each((2s, 2), (1100ms, 3))
  var pace = after_unanswered_round(:caught_up)
  expect pace.next_round(bins, at(10s)) == ["b", "c"]
  pace.end_round([attempt("b", 1s), attempt("c", took)], :answered, at(12s))
  expect pace.next_round(["a", "d", "e", "f"], at(12s)) == bins[3..3 + count]
}

test "the bin that held up the service goes last, after a rest, but does get its turn" {
  var pace = after_unanswered_round(:caught_up)
  expect pace.next_round(["a", "b"], at(10s)) == ["b"]
  pace.end_round([attempt("b", 1s)], :answered, at(11s))
  expect pace.next_round(["a", "b"], at(13s)).is_empty() and pace.start_step() is :go
  expect pace.next_round(["a", "b"], at(14s)) == ["a"] and pace.start_step() is :hold
}

test "a silent service is offered each bin's stop in turn" {
  var pace = after_unanswered_round(:silent)
  for turn, id in ["b", "c", "a", "b"] {
    expect pace.next_round(bins[..3], at(10s + 20s * turn)) == [id] and pace.start_step() is :hold
    pace.end_round([attempt(id)], :silent, at(30s + 20s * turn))
  }
}

test "stops go all at once again when the unanswered ones are no longer wanted" {
  var pace = after_unanswered_round(each(Outcome.caught_up, :silent, :canceled))
  (time, is_over) = each((19s, false), (20s, true))
  expect pace.next_round([], at(time)).is_empty()
  expect (pace.next_round(bins, at(time)) == bins) == is_over
}

test "a shutdown isn't slowed by cutting short stops that are known not to swamp the service" {
  var pace = after_unanswered_round(:overtaken)
  pace.end_round(bins.map(id => attempt(id)), :canceled, at(11s))
  expect pace.next_round(bins, at(15s)) == bins
}

test "after two starts in a row time out, the next waits until the service answers a call" {
  var pace = Pace.new(5s)
  for start in [attempt("a"), attempt("b", 1s), attempt("c")] {
    pace.end_start(start)
    expect pace.start_step() is :go
  }

  for id in ["d", "e"] {
    pace.end_start(attempt(id))
    pace.forget_old_stops([], at(1m))
    expect pace.start_step() is :ask_service
    pace.resume_starts()
    expect pace.start_step() is :go
  }
}
