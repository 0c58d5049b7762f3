// Scenes of readings that change, break or expire.
import unix
import server/scenarios {
  Behavior, Peers, checkpoint, move_clock, set_peer, set_peer_behavior, wait,
}
import ../backlog { LogStream }
import ../fake_log { FakeLog }
import ./farm { Farm }
import ./setup { Milliseconds, Onset, log_of, on_the_farm, start_worker, use_quick_farm }

with scenarios
with Peers = Farm {}, LogStream = FakeLog {}, unix.Process = unix.FakeProcess.new()

test "a queued start is canceled when the air turns, and queued again when it dries" {
  on_the_farm(() => {
    process = start_worker()
    wait(15s)
    Peers.humidity = 90.0
    wait(30s)
    expect Peers.starts == ["south"]
    expect log_of(process).has("fan north: start canceled, as the air is too humid")

    Peers.humidity = 50.0
    wait(4s)
    expect Peers.starts == ["south", "north"]
  })
}

test "a queued start is canceled when a service goes quiet and its reading expires" {
  (service, reading) = each(("weather", "weather"), ("bins", "grain"))
  trouble = each(scenarios.PeerResponse.down, :stall)
  on_the_farm(() => {
    // These readings have 20 s left, which is enough for one start.
    if service == "weather" { Peers.weather_age_seconds = 10 } else { Peers.grain_age_seconds = 10 }
    process = start_worker()
    wait(1s)
    set_peer(service, trouble)
    wait(1m)
    expect not Peers.starts.has("north")
    expect log_of(process).has("fan north: start canceled, as the {reading} reading has expired")
  })
}

fn weather_of(temperature: Str = "8", humidity: Str = "55", age: Str = "0") -> Text {
  "\{\"temperature\":{temperature},\"humidity\":{humidity},\"age_seconds\":{age}\}"
}

test "a broken weather reading cancels the queue, and stops a fan after its minimum run" {
  body: Text = each(
    weather_of(humidity: "100.5"),
    weather_of(humidity: "null"),
    weather_of(humidity: "NaN"),
    weather_of(temperature: "-127"),
    `{}`,
    "<html>busy</html>",
  )
  on_the_farm(() => {
    use_quick_farm()
    process = start_worker()
    wait(3100ms)
    Peers.broken_weather = body
    wait(10s)
    expect Peers.starts == ["north"] and Peers.running().is_empty()
    log = log_of(process)
    expect log.any(line => line.starts_with("the weather reading is broken: "))
    expect log.has("fan south: start canceled, as there's no weather reading")
    expect log.has("fan north: stopped, as there's no weather reading")

    Peers.broken_weather = none
    wait(4s)
    expect Peers.running() == ["north", "south"]
  })
}

type Excess = Int where 1 <= it <= 1_000_000  // in hundredths

type Breakage =
  | fog(Excess)
  | too_dry(Excess)
  | too_hot(Excess)
  | too_cold(Excess)
  | from_the_future(Excess)
  | unfinished(u8)
  | no_reading(Text)

fn Breakage.body(self) -> Text {
  match self {
    :fog(excess) => weather_of(humidity: "{10_000 + excess}e-2")
    :too_dry(excess) => weather_of(humidity: "{-excess}e-2")
    :too_hot(excess) => weather_of(temperature: "{10_000 + excess}e-2")
    :too_cold(excess) => weather_of(temperature: "{-10_000 - excess}e-2")
    :from_the_future(excess) => weather_of(age: "{-excess}")
    :unfinished(size) => copy weather_of().first_bytes(Int(size) % weather_of().size)
    :no_reading(text) => text.replace("humidity", "")
  }
}

test "however and whenever the weather breaks, no fan starts or runs on until it's usable again" (
  breakage: Breakage,
  onset: Onset,
  goes_down_next: Bool,
) {
  set_time_limit(120s)
  on_the_farm(() => {
    Peers.max_age = 15m
    _ = start_worker()
    wait(1ms * onset)
    Peers.broken_weather = breakage.body()
    wait(4s)
    if goes_down_next { set_peer("weather", :down) }
    wait(62s)
    expect Peers.running().is_empty()

    Peers.broken_weather = none
    set_peer("weather", :ok)
    wait(20s)
    expect Peers.running() == ["north", "south"]
  })
}

test "an error status or no answer leaves the last weather reading standing" {
  trouble = each(scenarios.PeerResponse.status(503), :status(404), :drop, :stall, :down)
  on_the_farm(() => {
    use_quick_farm()
    _ = start_worker()
    wait(3100ms)
    set_peer("weather", trouble)
    wait(10s)
    expect Peers.starts == ["north", "south"] and Peers.running() == ["north", "south"]
  })
}

test "a start that's held up until its reading has expired is refused" {
  service = each("weather", "bins")
  on_the_farm(() => {
    // These readings run out at 15 s, between the first start's order and its arrival.
    if service == "weather" { Peers.weather_age_seconds = 15 } else { Peers.grain_age_seconds = 15 }
    set_peer_behavior("bins", Behavior { path: "/switch", response: :slow(1500ms) })
    process = start_worker()
    wait(1s)
    path = if service == "weather" { "/current" } else { "/bins" }
    set_peer_behavior(service, Behavior { path, response: :status(500) })
    wait(20s)
    expect Peers.starts.is_empty()
    expect log_of(process).has("fan south: start not confirmed: the peer refused it: 409")
  })
}

test "a poll that hangs is tried again, and doesn't hold up the other service's" {
  on_the_farm(() => {
    set_peer("weather", :stall)
    since = checkpoint()
    process = start_worker()
    wait(8s)
    expect since.outgoing_calls("GET /current").size == 3
    expect since.outgoing_calls("GET /bins").size == 3
    expect log_of(process).count(line => line.starts_with("can't get the weather")) == 1

    set_peer("weather", :ok)
    wait(20s)
    expect Peers.starts == ["south", "north"]
  })
}

test "setting the date shortens no delay" {
  on_the_farm(() => {
    _ = start_worker()
    wait(15s)
    move_clock(each(24h, -24h))
    wait(9s)
    expect Peers.starts == ["south"]
    wait(3s)
    expect Peers.running() == ["north", "south"]
  })
}

// The monotonic clock stands still meanwhile, so no time passes in the test.
fn put_computer_to_sleep(time: Duration) {
  Peers.time_missed += time
  unix.Process.time_asleep += time
}

test "a sleep before the bin service's first answer expires the weather" {
  on_the_farm(() => {
    set_peer("bins", :down)
    _ = start_worker()
    wait(5s)
    put_computer_to_sleep(8h)
    set_peer("weather", :down)
    set_peer("bins", :ok)
    wait(40s)
    expect Peers.starts.is_empty()
  })
}

test "a weather reading that was on its way during a sleep has expired" {
  on_the_farm(() => {
    set_peer_behavior("weather", Behavior { delay: 1900ms })
    _ = start_worker()
    wait(5s)  // The second reading is made at 4.9 s and arrives at 6.8 s, after a report at 6 s.
    put_computer_to_sleep(8h)
    set_peer_behavior("weather", Behavior { response: :status(500) })
    wait(40s)
    expect Peers.starts.is_empty()
  })
}

type Service = weather | bins
type Bedtime = Int where 0 <= it < 14_000  // in milliseconds, and before the first start

test "whenever the computer sleeps, and whatever the services are doing, its readings age" (
  bedtime: Bedtime,
  weather_delay: Milliseconds,
  report_delay: Milliseconds,
  are_bins_down_at_first: Bool,
  quiet: Service,
) {
  set_time_limit(120s)
  on_the_farm(() => {
    set_peer_behavior("weather", Behavior { delay: 1ms * weather_delay })
    Peers.report_delay = 1ms * report_delay
    if are_bins_down_at_first { set_peer("bins", :down) }
    _ = start_worker()
    wait(1ms * bedtime)

    // One service gives no reading after the sleep, though an answer may be on its way.
    set_peer(quiet.name, :status(500))
    put_computer_to_sleep(8h)
    if quiet is :weather { set_peer("bins", :ok) }
    wait(30s)
    expect Peers.starts.is_empty()

    set_peer(quiet.name, :ok)
    wait(40s)
    expect Peers.running() == ["north", "south"]
  })
}

test "nothing is started on readings from before a pause that only the bin service's clock shows" {
  paused_at = each(5s, 13s)  // The first start is due after the next poll, or before it.
  on_the_farm(() => {
    _ = start_worker()
    wait(paused_at)
    Peers.time_missed = 8h
    set_peer("weather", :down)
    wait(40s)
    expect Peers.starts.is_empty()

    set_peer("weather", :ok)
    wait(20s)
    expect Peers.running() == ["north", "south"]
  })
}
