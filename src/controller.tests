import ./conditions { Grain, Limits, Percent }
import ./messages { BinStatus, Change }
import ./plan { BinPlan }

const limits = Limits { max_humidity: 70, min_cooling: 5 }

const usual_rules = Rules {
  plan: :all_alike(BinPlan { limits }),
  min_air: none,
  rewarm: 2,
  start_delay: 30s,
  min_run: 2m,
  timeout: 5s,
}

const max_age = 5m

// Times in these tests count from when the worker began.
fn at(elapsed: Duration) -> MonotonicTime { MonotonicTime.distant_past() + 24h + elapsed }

fn new_controller() -> Controller { Controller.new(usual_rules, at(0s)) }

// The air is at 10 °C.
fn Controller.weather(edit self, time: Duration, humidity: Percent = 50) -> List<Event> {
  @hear_weather(Air { temperature: 10, humidity, expires: at(time + max_age) }, at(time))
}

// A poll that's answered at `time`, and shows the fans in `running` as on.
fn Controller.poll(
  edit self,
  time: Duration,
  bins: [(Str, Celsius)],
  running: [Str] = [],
  took: Duration = 0s,
  unreadable: [Str] = [],
) -> List<Event> {
  var statuses = Map<Text, BinStatus>()
  for (id, temperature) in bins {
    grain = Grain { temperature, expires: at(time + max_age) }
    statuses[id] = BinStatus { grain, is_fan_on: running.has(id) }
  }

  for id in unreadable { statuses[id] = BinStatus { grain: none, is_fan_on: none } }

  clock = ServiceClock { shown: Moment.epoch() + time, asked: at(time - took), received: at(time) }
  @hear_bins(Report { bins: statuses, clock })
}

// Orders every stop that's due, with none held back.
fn Controller.due_stops(edit self, now: MonotonicTime) -> List<Order> {
  @order_stops(:routine, Set.of(@bins.keys()), now)
}

fn Controller.shutdown_stops(edit self, now: MonotonicTime) -> List<Order> {
  @order_stops(:shutdown, Set.of(@bins.keys()), now)
}

fn event(bin: Str, change: Change) -> Event { Event { bin, change } }

// ## The queue

test "a fan joins the queue once, when both of its readings qualify" {
  var fans = new_controller()
  expect fans.poll(0s, [("north", 20), ("south", 12)]).is_empty()
  expect fans.weather(1s) == [event("north", :queued), event("south", :idle(:too_warm))]
  expect fans.poll(2s, [("north", 20), ("south", 12)]).is_empty()
  expect fans.bins["north"].fan.state == :queued(at(1s))
}

fn with_north_queued() -> Controller {
  var fans = new_controller()
  _ = fans.weather(0s)
  _ = fans.poll(0s, [("north", 20)])
  fans
}

test "the farmer is told why a fan is idle, each time that the reason changes" {
  var fans = new_controller()
  _ = fans.weather(0s)
  expect fans.poll(0s, [("north", 12)]) == [event("north", :idle(:too_warm))]
  expect fans.weather(1m).is_empty()
  expect fans.weather(2m, humidity: 90) == [event("north", :idle(:too_humid))]
  expect fans.review(at(5m)) == [event("north", :idle(:stale_grain))]
}

test "a queued start is canceled when it stops qualifying" {
  var fans = with_north_queued()
  expect fans.weather(1s, humidity: 90) == [event("north", :canceled(:too_humid))]
  expect fans.weather(2s) == [event("north", :queued)]
  expect fans.poll(3s, [("north", 14)]) == [event("north", :canceled(:too_warm))]
}

test "a queued start is canceled when either reading expires" {
  var fans = with_north_queued()
  _ = fans.weather(1m)
  expect fans.review(at(5m - 1ms)).is_empty()
  expect fans.review(at(5m)) == [event("north", :canceled(:stale_grain))]
  expect fans.poll(330s, [("north", 20)]) == [event("north", :queued)]
  expect fans.review(at(6m)) == [event("north", :canceled(:stale_weather))]
}

test "a reading that comes too late doesn't save a start's place" {
  var fans = with_north_queued()
  _ = fans.weather(4m)
  expect fans.poll(6m, [("north", 20)])
    == [event("north", :canceled(:stale_grain)), event("north", :queued)]
}

test "a queued start is canceled when its bin is no longer reported" {
  var fans = with_north_queued()
  expect fans.poll(1s, []) == [event("north", :canceled(:no_grain)), event("north", :unreadable)]
}

// ## Starts

test "the first start waits in case an earlier run has just ordered one" {
  var fans = with_north_queued()
  expect fans.next_start(at(40s - 1ms)) is none
  expect fans.next_start(at(40s))
    == Order { bin: "north", action: :start, issued: at(40s), deadline: at(45s) }
  expect fans.next_start(at(2m)) is none
}

test "the delay counts from the deadline of the start before" {
  var fans = with_north_queued()
  _ = fans.poll(1s, [("north", 20), ("south", 20)])
  expect fans.next_start(at(1m))?.deadline == at(65s)
  expect fans.next_start(at(95s - 1ms)) is none
  expect fans.next_start(at(95s))?.bin == "south"
}

test "an order is given longer after a slow report, by up to a timeout" {
  (took, deadline) = each((3s, 68s), (5s, 70s), (12s, 70s))
  var fans = with_north_queued()
  _ = fans.poll(20s, [("north", 20)], took: took)
  expect fans.next_start(at(1m))?.deadline == at(deadline)
  expect fans.shutdown_stops(at(2m))[0].deadline == at(deadline + 1m)
}

test "the longest wait goes first, then the warmest grain, then the first reported" {
  var fans = with_north_queued()
  _ = fans.poll(1s, [("north", 20), ("east", 25), ("south", 30), ("west", 25)])
  for turn, id in ["north", "south", "east", "west"] {
    expect fans.next_start(at(1m * (turn + 1)))?.bin == id
  }
}

test "a start isn't ordered on expired readings, even if nothing has reviewed the queue" {
  var fans = with_north_queued()
  expect fans.next_start(at(5m)) is none
}

test "a start can't be carried out after its readings expire" {
  var fans = with_north_queued()
  expect fans.next_start(at(5m - 2s))?.deadline == at(5m)
}

// ## Stops

// The fan may have started as late as 65 s, so its minimum run lasts until 185 s.
fn with_north_running() -> Controller {
  var fans = with_north_queued()
  fans.confirm_start(fans.next_start(at(1m)) else panic("north is due"))
  fans
}

test "a fan gets its minimum run, counted from its start's deadline" {
  var fans = with_north_running()
  _ = fans.weather(61s, humidity: 90)
  expect fans.due_stops(at(185s - 1ms)).is_empty()
  expect fans.due_stops(at(185s))
    == [Order { bin: "north", action: :stop(:too_humid), issued: at(185s), deadline: at(190s) }]
}

test "a fan runs through a shower that's over before its minimum run is" {
  var fans = with_north_running()
  _ = fans.weather(70s, humidity: 90)
  _ = fans.weather(3m)
  expect fans.due_stops(at(4m)).is_empty()
}

test "a fan is stopped when its readings expire" {
  var fans = with_north_running()
  expect fans.due_stops(at(5m - 1ms)).is_empty()
  expect fans.due_stops(at(5m))[0].action == :stop(:stale_weather)
}

test "a stop is ordered again at each deadline, until it's confirmed" {
  var fans = with_north_running()
  expect fans.due_stops(at(300s)).size == 1
  expect fans.due_stops(at(304s)).is_empty()
  fans.confirm_stop(fans.due_stops(at(305s))[0], at(305s))
  expect fans.due_stops(at(310s)).is_empty()
}

test "a stop that isn't chosen stays due" {
  phase = each(Phase.all)
  var fans = new_controller()
  _ = fans.poll(0s, [("north", 20), ("south", 20)], running: ["north", "south"])
  expect fans.order_stops(phase, Set.of(["south"]), at(2m)).map(order => order.bin) == ["south"]
  expect fans.due_bins(phase, at(2m)) == ["north"]
}

test "a fan isn't started again while a stop may still arrive" {
  var fans = with_north_running()
  _ = fans.weather(190s, humidity: 90)
  stop = fans.due_stops(at(190s))[0]
  fans.confirm_stop(stop, at(190s))
  expect fans.weather(191s) == [event("north", :queued)]
  expect fans.next_start(at(194s)) is none
  expect fans.next_start(at(195s))?.bin == "north"

  fans.confirm_stop(stop, at(195s))
  expect fans.bins["north"].fan.state == :on
}

// ## What the service says of the fans

test "a fan that someone else started delays the next start, and gets its minimum run" {
  var fans = with_north_queued()
  expect fans.poll(1m, [("north", 20), ("south", 5)], running: ["south"])
    == [event("south", :found_on)]
  expect fans.next_start(at(89s)) is none
  expect fans.next_start(at(90s))?.bin == "north"
  expect fans.due_stops(at(179s)).is_empty()
  expect fans.due_stops(at(180s))[0].bin == "south"
}

test "a fan that came back on just after its stop delays the next start" {
  var fans = with_north_running()
  _ = fans.poll(190s, [("north", 12)], running: ["north"])
  fans.confirm_stop(fans.due_stops(at(190s))[0], at(190s))
  _ = fans.poll(193s, [("north", 12), ("south", 20)], running: ["north"])
  expect fans.next_start(at(222s)) is none
  expect fans.next_start(at(223s))?.bin == "south"
}

test "only the first report to show a fan running moves its start, and only if it wasn't confirmed" {
  (is_confirmed, shown, start) = each((false, 80s, 80s), (false, 64s, 65s), (true, 80s, 65s))
  var fans = with_north_queued()
  order = fans.next_start(at(1m)) else panic("north is due")
  if is_confirmed { fans.confirm_start(order) }
  _ = fans.poll(61s, [("north", 12), ("south", 20)])
  _ = fans.poll(62s, [("south", 20)], unreadable: ["north"])
  for time in [shown, 90s] {
    _ = fans.poll(time, [("north", 12), ("south", 20)], running: ["north"])
  }

  expect fans.next_start(at(start + 30s - 1ms)) is none
  expect fans.next_start(at(start + 30s))?.bin == "south"
  expect fans.due_bins(:routine, at(start + 2m - 1ms)).is_empty()
  expect fans.due_bins(:routine, at(start + 2m)) == ["north"]
}

type Interlude = nothing | unreadable | shown_off | started_by_worker

test "a fan that outlasts a stop delays the next start once, until it's shown off or started" (
  interludes: List<Interlude>,
) {
  var fans = new_controller(), has_delayed = false
  _ = fans.poll(0s, [("north", 20)], running: ["north"])
  for turn, interlude in interludes {
    time = 10m * (turn + 1)
    _ = fans.poll(time, [("north", 20)], running: ["north"])
    fans.confirm_stop(fans.due_stops(at(time))[0], at(time))
    match interlude {
      :nothing => {}
      :unreadable => _ = fans.poll(time + 1s, [], unreadable: ["north"])
      :shown_off => _ = fans.poll(time + 1s, [("north", 20)])
      :started_by_worker => {
        _ = fans.weather(time)
        expect fans.next_start(at(time + 5s)) is not none
        _ = fans.weather(time + 6s, humidity: 90)
        fans.confirm_stop(fans.due_stops(at(time + 3m))[0], at(time + 3m))
      }
    }

    found = time + 4m
    _ = fans.poll(found, [("north", 20)], running: ["north"])
    does_delay = not has_delayed or interlude is :shown_off | :started_by_worker
    expect (fans.surged_by == at(found)) == does_delay
    has_delayed = interlude is not :shown_off

    // Either way, it gets a whole minimum run.
    expect fans.due_bins(:routine, at(found + 2m - 1ms)).is_empty()
    expect fans.due_bins(:routine, at(found + 2m)) == ["north"]
  }
}

test "a fan that didn't start goes to the back of the queue" {
  var fans = with_north_running()
  _ = fans.poll(62s, [("north", 30), ("south", 20)])
  expect fans.poll(66s, [("north", 30), ("south", 20)])
    == [event("north", :found_off), event("north", :queued)]
  expect fans.next_start(at(94s)) is none
  expect fans.next_start(at(95s))?.bin == "south"
}

test "a slow report from before a start's deadline doesn't show that it failed" {
  var fans = with_north_running()
  expect fans.poll(70s, [("north", 20)], took: 6s).is_empty()
  expect fans.bins["north"].fan.state == :on
}

test "a slow report from before a stop doesn't show that the fan was started again" {
  var fans = with_north_running()
  fans.confirm_stop(fans.due_stops(at(300s))[0], at(300s))
  _ = fans.poll(306s, [("north", 20)], running: ["north"], took: 7s)
  expect fans.bins["north"].fan.state == :off
}

test "a stop that's confirmed late doesn't hide that the fan has been found running since" {
  found = each(302s, 306s)  // before the stop's deadline, or after it
  var fans = with_north_running()
  stop = fans.due_stops(at(300s))[0]
  expect fans.poll(301s, [("north", 20)]).has(event("north", :found_off))
  expect fans.poll(found, [("north", 20)], running: ["north"]).has(event("north", :found_on))
  fans.confirm_stop(stop, at(found))
  expect fans.maybe_running() == ["north"]
}

test "a running fan whose bin is no longer reported is stopped after its minimum run" {
  var fans = with_north_running()
  expect fans.poll(70s, []).is_empty()
  expect fans.due_stops(at(184s)).is_empty()
  expect fans.due_stops(at(185s))[0].action == :stop(:no_grain)
}

test "a fan that can't be read delays no start, and is stopped after a minimum run" {
  var fans = with_north_queued()
  expect fans.poll(1m, [("north", 20)], unreadable: ["south"]) == [event("south", :unreadable)]
  start = fans.next_start(at(1m)) else panic("north is due")
  expect start.bin == "north"
  fans.confirm_start(start)
  expect fans.poll(2m, [("north", 20)], running: ["north"], unreadable: ["south"]).is_empty()
  expect fans.maybe_running() == ["north", "south"]
  expect fans.due_stops(at(179s)).is_empty()
  fans.confirm_stop(fans.due_stops(at(180s))[0], at(180s))
  expect fans.maybe_running() == ["north"]
}

test "a fan that can be read again is taken as it's found" {
  var fans = with_north_queued()
  _ = fans.poll(1s, [], unreadable: ["north", "south"])
  expect fans.poll(1m, [("north", 20), ("south", 20)], running: ["south"])
    == [event("north", :found_off), event("south", :found_on), event("north", :queued)]
  expect fans.next_start(at(89s)) is none
}

test "a running fan that can't be read still counts as on, from when it started" {
  var fans = with_north_running()
  expect fans.poll(2m, [], unreadable: ["north"]).is_empty()
  expect fans.due_stops(at(184s)).is_empty()
  expect fans.due_stops(at(185s))[0].bin == "north"
}

// ## Bins that are gone

test "a bin is gone once its stop gets a 404, and comes back as a new one" {
  var fans = with_north_running()
  _ = fans.poll(70s, [("south", 12)])
  expect fans.hear_no_such_bin(fans.due_stops(at(185s))[0]) == event("north", :gone(true))
  expect fans.due_stops(at(10m)).is_empty() and fans.maybe_running() == ["north"]

  _ = fans.weather(10m)
  _ = fans.poll(10m, [("north", 20), ("south", 20)])
  expect fans.maybe_running() == []
  expect fans.next_start(at(10m))?.bin == "south"
  expect fans.next_start(at(11m))?.bin == "north"
}

test "a 404 is old news if a report has listed the bin since its stop was sent" {
  is_left_out_again = each(false, true)
  var fans = with_north_running()
  _ = fans.poll(70s, [])
  stop = fans.due_stops(at(185s))[0]
  _ = fans.poll(186s, [("north", 20)], running: ["north"])
  if is_left_out_again { _ = fans.poll(187s, []) }
  expect fans.hear_no_such_bin(stop) is none
  expect fans.maybe_running() == ["north"]
}

test "a start's 404 doesn't show that its bin is gone" {
  var fans = with_north_queued()
  start = fans.next_start(at(1m)) else panic("north is due")
  _ = fans.poll(1m, [])
  expect fans.hear_no_such_bin(start) is none
}

// ## Plans

fn with_plan(rows: [(Text, BinPlan)]) -> Controller {
  Controller.new(Rules { ..usual_rules, plan: :rows(Map.of_pairs(rows)) }, at(0s))
}

test "a bin's own limits may be looser, and the plan's order isn't the queue's" {
  loose = BinPlan { limits: Limits { max_humidity: 90, min_cooling: 1 } }
  var fans = with_plan([("south", loose), ("north", loose), ("east", BinPlan { limits })])
  _ = fans.weather(0s, humidity: 90)
  _ = fans.poll(0s, [("east", 30), ("north", 11), ("south", 11)])
  expect fans.next_start(at(1m))?.bin == "north"
  expect fans.next_start(at(2m))?.bin == "south"
  expect fans.next_start(at(3m)) is none
}

test "a row that isn't in the first report is logged once, and applies if its bin turns up" {
  var fans = with_plan([("East", BinPlan { limits })])
  expect fans.poll(0s, [("east", 20)])
    == [event("East", :not_reported), event("east", :idle(:unplanned))]
  expect fans.weather(1s).is_empty() and fans.poll(2s, [("east", 20)]).is_empty()
  expect fans.poll(3s, [("east", 20), ("East", 20)]) == [event("East", :queued)]
}

test "an off bin's stop is ordered again at each deadline, even if its fan can no longer be read" {
  var fans = with_plan([("shed", BinPlan { mode: :off, limits })])
  _ = fans.poll(0s, [("shed", 20)], running: ["shed"])
  expect fans.due_stops(at(0s))[0].action == :stop(:kept_off)
  _ = fans.poll(1s, [], unreadable: ["shed"])
  expect fans.due_stops(at(4s)).is_empty()
  expect fans.due_stops(at(5s)).size == 1
}

// ## Targets

fn with_north_cooled() -> Controller {
  var fans = with_plan([("north", BinPlan { target: 20, limits })])
  expect fans.poll(0s, [("north", 20)]) == [event("north", :idle(:cooled))]
  _ = fans.weather(0s)
  fans
}

test "a queued start is canceled when its bin reaches its target" {
  var fans = with_north_cooled()
  expect fans.poll(1s, [("north", 22)]) == [event("north", :queued)]
  expect fans.poll(2s, [("north", 20.01)]).is_empty()
  expect fans.poll(3s, [("north", 20)]) == [event("north", :canceled(:cooled))]
  expect fans.next_start(at(1m)) is none
}

test "a bin that's left out stays cooled, unless it's gone" {
  is_gone = each(false, true)
  var fans = with_north_cooled()
  _ = fans.poll(1s, [])
  if is_gone { _ = fans.hear_no_such_bin(fans.due_stops(at(121s))[0]) }
  _ = fans.poll(3m, [("north", 21)])
  expect (fans.next_start(at(3m)) is not none) == is_gone
}

test "a cooled bin's fan that's started by hand gets its minimum run" {
  var fans = with_north_cooled()
  _ = fans.poll(1m, [("north", 21)], running: ["north"])
  expect fans.due_stops(at(179s)).is_empty()
  expect fans.due_stops(at(180s))[0].action == :stop(:cooled)
}

// ## Air that's too cold

test "any other reason comes before air that's too cold" {
  planned = BinPlan { target: 0, limits }
  plan = Plan.rows(Map.of_pairs([
    ("north", planned),
    ("south", planned),
    ("west", planned),
    ("shed", BinPlan { mode: :off, limits }),
    ("dryer", BinPlan { mode: :manual, limits }),
  ]))
  var fans = Controller.new(Rules { ..usual_rules, plan, min_air: 10.01 }, at(0s))
  _ = fans.weather(0s)
  bins: [(Str, Celsius)] = [
    ("north", 20),
    ("south", 12),
    ("west", 0),
    ("shed", 20),
    ("dryer", 20),
    ("east", 20),
  ]
  expect fans.poll(1m, bins) == [
    event("north", :idle(:too_cold)),
    event("south", :idle(:too_warm)),
    event("west", :idle(:cooled)),
    event("shed", :idle(:kept_off)),
    event("dryer", :idle(:manual)),
    event("east", :idle(:unplanned)),
  ]

  expect fans.review(at(5m)).has(event("north", :idle(:stale_weather)))
  expect fans.weather(5m).has(event("north", :idle(:too_cold)))
  expect fans.review(at(6m)).has(event("north", :idle(:stale_grain)))
}

// ## Shutdown

test "a shutdown trusts its stop of a bin that's left out, unless an earlier run's start may follow" {
  (time, is_done) = each((9s, false), (11s, true))
  var fans = with_north_queued()
  _ = fans.poll(1s, [])
  fans.confirm_stop(fans.shutdown_stops(at(time))[0], at(time))
  _ = fans.poll(12s, [])
  expect fans.are_all_off(at(time)) == is_done
}

test "a shutdown stops a fan as soon as its start can't arrive" {
  var fans = with_north_running()
  expect fans.shutdown_stops(at(64s)).is_empty()
  stops = fans.shutdown_stops(at(65s))
  expect stops == [Order { bin: "north", action: :shut_down, issued: at(65s), deadline: at(70s) }]
  expect fans.maybe_running() == ["north"]
  fans.confirm_stop(stops[0], at(65s))
  _ = fans.poll(66s, [("north", 20)])
  expect fans.maybe_running() == []
}

test "a confirmed stop is only checked by a report that's asked for after it" {
  running: List<Str> = if each(false, true) { ["north"] } else { [] }
  var fans = with_north_running()
  fans.confirm_stop(fans.shutdown_stops(at(70s))[0], at(71s))
  _ = fans.poll(72s, [("north", 20)], running, took: 2s)
  expect not fans.is_shutdown_over(at(70s)) and fans.maybe_running() == ["north"]
  _ = fans.poll(73s, [("north", 20)], running)
  expect fans.are_all_off(at(70s)) == running.is_empty()
}

test "a shutdown's stop of a fan that can't be read stands, however long the others take" {
  var fans = with_north_running()
  fans.confirm_stop(fans.shutdown_stops(at(70s))[0], at(70s))
  _ = fans.poll(90s, [], unreadable: ["north"])
  expect fans.are_all_off(at(70s))
}
