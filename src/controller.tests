// The helpers here are also for the tests of each part.
import ./conditions { Grain, Limits, Percent }
import ./messages { BinStatus, Change }
import ./plan { BinPlan }

const limits = Limits { max_humidity: 70, min_cooling: 5 }

const usual_rules = Rules {
  plan: :all_alike(BinPlan { limits }),
  min_air: none,
  rewarm: 2,
  start_delay: 30s,
  min_run: 2m,
  timeout: 5s,
}

const max_age = 5m

// Times in these tests count from when the worker began.
fn at(elapsed: Duration) -> MonotonicTime { MonotonicTime.distant_past() + 24h + elapsed }

fn new_controller() -> Controller { Controller.new(usual_rules, at(0s)) }

// The air is at 10 °C.
fn Controller.weather(edit self, time: Duration, humidity: Percent = 50) -> List<Event> {
  @hear_weather(Air { temperature: 10, humidity, expires: at(time + max_age) }, at(time))
}

// A poll that's answered at `time`, and shows the fans in `running` as on.
fn Controller.poll(
  edit self,
  time: Duration,
  bins: [(Str, Celsius)],
  running: [Str] = [],
  took: Duration = 0s,
  unreadable: [Str] = [],
) -> List<Event> {
  var statuses = Map<Text, BinStatus>()
  for (id, temperature) in bins {
    grain = Grain { temperature, expires: at(time + max_age) }
    statuses[id] = BinStatus { grain, is_fan_on: running.has(id) }
  }

  for id in unreadable { statuses[id] = BinStatus { grain: none, is_fan_on: none } }

  clock = ServiceClock { shown: Moment.epoch() + time, asked: at(time - took), received: at(time) }
  @hear_bins(Report { bins: statuses, clock })
}

// Orders every stop that's due, with none held back.
fn Controller.due_stops(edit self, now: MonotonicTime) -> List<Order> {
  @order_stops(:routine, Set.of(@bins.keys()), now)
}

fn Controller.shutdown_stops(edit self, now: MonotonicTime) -> List<Order> {
  @order_stops(:shutdown, Set.of(@bins.keys()), now)
}

fn event(bin: Str, change: Change) -> Event { Event { bin, change } }

fn with_north_queued() -> Controller {
  var fans = new_controller()
  _ = fans.weather(0s)
  _ = fans.poll(0s, [("north", 20)])
  fans
}

// The fan may have started as late as 65 s, so its minimum run lasts until 185 s.
fn with_north_running() -> Controller {
  var fans = with_north_queued()
  fans.confirm_start(fans.next_start(at(1m)) else panic("north is due"))
  fans
}

fn with_plan(rows: [(Text, BinPlan)]) -> Controller {
  Controller.new(Rules { ..usual_rules, plan: :rows(Map.of_pairs(rows)) }, at(0s))
}

// ## The queue

test "a fan joins the queue once, when both of its readings qualify" {
  var fans = new_controller()
  expect fans.poll(0s, [("north", 20), ("south", 12)]).is_empty()
  expect fans.weather(1s) == [event("north", :queued), event("south", :idle(:too_warm))]
  expect fans.poll(2s, [("north", 20), ("south", 12)]).is_empty()
  expect fans.bins["north"].fan.state == :queued(at(1s))
}

test "the farmer is told why a fan is idle, each time that the reason changes" {
  var fans = new_controller()
  _ = fans.weather(0s)
  expect fans.poll(0s, [("north", 12)]) == [event("north", :idle(:too_warm))]
  expect fans.weather(1m).is_empty()
  expect fans.weather(2m, humidity: 90) == [event("north", :idle(:too_humid))]
  expect fans.review(at(5m)) == [event("north", :idle(:stale_grain))]
}

test "a queued start is canceled when it stops qualifying" {
  var fans = with_north_queued()
  expect fans.weather(1s, humidity: 90) == [event("north", :canceled(:too_humid))]
  expect fans.weather(2s) == [event("north", :queued)]
  expect fans.poll(3s, [("north", 14)]) == [event("north", :canceled(:too_warm))]
}

test "a queued start is canceled when either reading expires" {
  var fans = with_north_queued()
  _ = fans.weather(1m)
  expect fans.review(at(5m - 1ms)).is_empty()
  expect fans.review(at(5m)) == [event("north", :canceled(:stale_grain))]
  expect fans.poll(330s, [("north", 20)]) == [event("north", :queued)]
  expect fans.review(at(6m)) == [event("north", :canceled(:stale_weather))]
}

test "a reading that comes too late doesn't save a start's place" {
  var fans = with_north_queued()
  _ = fans.weather(4m)
  expect fans.poll(6m, [("north", 20)])
    == [event("north", :canceled(:stale_grain)), event("north", :queued)]
}

test "a queued start is canceled when its bin is no longer reported" {
  var fans = with_north_queued()
  expect fans.poll(1s, []) == [event("north", :canceled(:no_grain)), event("north", :unreadable)]
}

// ## Plans

test "a bin's own limits may be looser, and the plan's order isn't the queue's" {
  loose = BinPlan { limits: Limits { max_humidity: 90, min_cooling: 1 } }
  var fans = with_plan([("south", loose), ("north", loose), ("east", BinPlan { limits })])
  _ = fans.weather(0s, humidity: 90)
  _ = fans.poll(0s, [("east", 30), ("north", 11), ("south", 11)])
  expect fans.next_start(at(1m))?.bin == "north"
  expect fans.next_start(at(2m))?.bin == "south"
  expect fans.next_start(at(3m)) is none
}

test "a row that isn't in the first report is logged once, and applies if its bin turns up" {
  var fans = with_plan([("East", BinPlan { limits })])
  expect fans.poll(0s, [("east", 20)])
    == [event("East", :not_reported), event("east", :idle(:unplanned))]
  expect fans.weather(1s).is_empty() and fans.poll(2s, [("east", 20)]).is_empty()
  expect fans.poll(3s, [("east", 20), ("East", 20)]) == [event("East", :queued)]
}

test "an off bin's stop is ordered again at each deadline, even if its fan can no longer be read" {
  var fans = with_plan([("shed", BinPlan { mode: :off, limits })])
  _ = fans.poll(0s, [("shed", 20)], running: ["shed"])
  expect fans.due_stops(at(0s))[0].action == :stop(:kept_off)
  _ = fans.poll(1s, [], unreadable: ["shed"])
  expect fans.due_stops(at(4s)).is_empty()
  expect fans.due_stops(at(5s)).size == 1
}

// ## Air that's too cold

test "any other reason comes before air that's too cold" {
  planned = BinPlan { target: 0, limits }
  plan = Plan.rows(Map.of_pairs([
    ("north", planned),
    ("south", planned),
    ("west", planned),
    ("shed", BinPlan { mode: :off, limits }),
    ("dryer", BinPlan { mode: :manual, limits }),
  ]))
  var fans = Controller.new(Rules { ..usual_rules, plan, min_air: 10.01 }, at(0s))
  _ = fans.weather(0s)
  bins: [(Str, Celsius)] = [
    ("north", 20),
    ("south", 12),
    ("west", 0),
    ("shed", 20),
    ("dryer", 20),
    ("east", 20),
  ]
  expect fans.poll(1m, bins) == [
    event("north", :idle(:too_cold)),
    event("south", :idle(:too_warm)),
    event("west", :idle(:cooled)),
    event("shed", :idle(:kept_off)),
    event("dryer", :idle(:manual)),
    event("east", :idle(:unplanned)),
  ]

  expect fans.review(at(5m)).has(event("north", :idle(:stale_weather)))
  expect fans.weather(5m).has(event("north", :idle(:too_cold)))
  expect fans.review(at(6m)).has(event("north", :idle(:stale_grain)))
}
