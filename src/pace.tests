fn at(elapsed: Duration) -> MonotonicTime { MonotonicTime.distant_past() + 24h + elapsed }

const bins: List<Text> = ["a", "b", "c", "d", "e", "f"]

fn attempt(bin: Str, took: Duration? = none) -> Attempt { Attempt { bin, took } }

// None of the first round's stops was answered, and it ended at 10 s.
fn after_unanswered_round(outcome: Outcome) -> Pace {
  var pace = Pace.new(5s)
  expect pace.begin_round(bins, at(0s)) == bins
  pace.end_round(bins.map(id => attempt(id)), outcome, at(10s))
  pace
}

test "stops that hang while the service answers other calls all go again at once" {
  var pace = after_unanswered_round(:overtaken)
  expect pace.begin_round(bins, at(10s)) == bins and not pace.is_held_up()
}

test "a swamped service gets pairs, until one is answered together" {
  (took, count) = each((2s, 2), (1100ms, 3))
  var pace = after_unanswered_round(:caught_up)
  expect pace.begin_round(bins, at(10s)) == ["b", "c"]
  pace.end_round([attempt("b", 1s), attempt("c", took)], :answered, at(12s))
  expect pace.begin_round(["a", "d", "e", "f"], at(12s)) == bins[3..3 + count]
}

test "the bin that held up the service goes last, after a rest, but does get its turn" {
  var pace = after_unanswered_round(:caught_up)
  expect pace.begin_round(["a", "b"], at(10s)) == ["b"]
  pace.end_round([attempt("b", 1s)], :answered, at(11s))
  expect pace.begin_round(["a", "b"], at(13s)).is_empty() and not pace.is_held_up()
  expect pace.begin_round(["a", "b"], at(14s)) == ["a"] and pace.is_held_up()
}

test "a silent service is offered each bin's stop in turn" {
  var pace = after_unanswered_round(:silent)
  for turn, id in ["b", "c", "a", "b"] {
    expect pace.begin_round(bins[..3], at(10s + 20s * turn)) == [id] and pace.is_held_up()
    pace.end_round([attempt(id)], :silent, at(30s + 20s * turn))
  }
}

test "stops go all at once again when the unanswered ones are no longer wanted" {
  var pace = after_unanswered_round(each(Outcome.caught_up, :silent, :canceled))
  (time, is_over) = each((19s, false), (20s, true))
  expect pace.begin_round([], at(time)).is_empty()
  expect (pace.begin_round(bins, at(time)) == bins) == is_over
}

test "a shutdown isn't slowed by cutting short stops that are known not to swamp the service" {
  var pace = after_unanswered_round(:overtaken)
  pace.end_round(bins.map(id => attempt(id)), :canceled, at(11s))
  expect pace.begin_round(bins, at(15s)) == bins
}
