// These tests run the real main against the fake farm, on a simulated network and clock.
import unix
import server/scenarios {
  Behavior, HostProcess, Peers, peer_address, set_peer, set_peer_behavior, start_command, wait,
}
import ./farm { Farm }

with scenarios
with Peers = Farm {}

const limits = "--max-humidity 70 --min-cooling 5"

fn on_the_farm(story: fn()) {
  variables: [Str] = ["WEATHER_URL={peer_address("weather")}", "BINS_URL={peer_address("bins")}"]
  scenarios.run(main, autostart: false, settings: variables, story)
}

// With a timeout of 2 s, the starts come at about 12 s, 24 s and so on.
fn start_worker() -> HostProcess {
  start_command(
    "{limits} --start-delay {farm.start_delay} --min-run {farm.min_run} --max-age 30s --poll 3s --timeout 2s"
  )
}

// The log, without the time that begins each line.
fn log_of(process: HostProcess) -> List<Text> {
  process.stderr().lines().map(line => copy (line.cut(' ').1 else panic("a line has no time")))
}

test "the fans that qualify start one at a time, and run their minimum when the weather turns" {
  on_the_farm(() => {
    process = start_worker()
    wait(13s)
    expect Peers.starts == ["south"]
    wait(12s)
    expect Peers.starts == ["south", "north"]

    Peers.humidity = 90.0
    wait(45s)
    expect Peers.running() == ["north", "south"]
    wait(20s)
    expect Peers.running().is_empty()
    expect log_of(process) == [
      "fan north: queued",
      "fan south: queued",
      "fan south: started",
      "fan north: started",
      "fan south: stopped, as the air is too humid",
      "fan north: stopped, as the air is too humid",
    ]
  })
}

// ## Shutdown

// Returns the exit code, or none if it's still running after `time`.
fn stop(process: HostProcess, time: Duration, signal: unix.SignalKind = :term) -> Int? {
  Peers.is_shutting_down = true
  process.signal(signal)
  process.wait_for_exit(time)
}

test "a signal switches the running fans off, and starts no more" {
  signal = each(unix.SignalKind.term, :int, :hup)
  on_the_farm(() => {
    process = start_worker()
    wait(20s)
    expect stop(process, 2s, signal) == 0
    expect Peers.starts == ["south"] and Peers.running().is_empty()
    expect log_of(process).last_items(3)
      == ["shutting down", "fan south: stopped for the shutdown", "all fans are off"]
  })
}

test "a start that arrives after the signal is undone" {
  on_the_farm(() => {
    set_peer_behavior("bins", Behavior { path: "/switch", response: :slow(1500ms) })
    process = start_worker()
    wait(12500ms)
    expect Peers.starts.is_empty()
    expect stop(process, 10s) == 0
    expect Peers.starts == ["south"] and Peers.running().is_empty()
  })
}

test "a shutdown also switches off a fan that has come on since the last poll" {
  on_the_farm(() => {
    process = start_worker()
    wait(1s)
    Peers.switch_on_by_hand("shed")
    expect stop(process, 3s) == 0 and Peers.running().is_empty()
  })
}

test "a shutdown names the fans that it couldn't switch off" {
  trouble = each(scenarios.PeerResponse.down, :stall, :status(500))
  on_the_farm(() => {
    process = start_worker()
    wait(20s)
    set_peer("bins", trouble)
    expect stop(process, 16s) == 1
    expect log_of(process).last() == "fan south: may still be running"
  })
}

test "a shutdown doesn't say that the fans are off if the service has never answered" {
  on_the_farm(() => {
    set_peer("bins", :status(401))
    process = start_worker()
    wait(1s)
    expect stop(process, 16s) == 1
    expect log_of(process).last() == "fans may still be running: the bin service never answered"
  })
}
