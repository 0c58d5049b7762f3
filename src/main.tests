// These tests run the real main against the fake farm, on a simulated network and clock.
import server/scenarios {
  CommandResult, HostProcess, Peers, peer_address, run_command, start_command, wait,
}
import ./farm { Farm }

with scenarios
with Peers = Farm {}

const limits = "--max-humidity 70 --min-cooling 5"

fn on_the_farm(story: fn()) {
  variables: [Str] = ["WEATHER_URL={peer_address("weather")}", "BINS_URL={peer_address("bins")}"]
  scenarios.run(main, autostart: false, settings: variables, story)
}

// With a timeout of 2 s, the starts come at about 12 s, 24 s and so on.
fn start_worker() -> HostProcess {
  start_command(
    "{limits} --start-delay {farm.start_delay} --min-run {farm.min_run} --max-age 30s --poll 3s --timeout 2s"
  )
}

// The log, without the time that begins each line.
fn log_of(process: HostProcess) -> List<Text> {
  process.stderr().lines().map(line => copy (line.cut(' ').1 else panic("a line has no time")))
}

test "the fans that qualify start one at a time, and run their minimum when the weather turns" {
  on_the_farm(() => {
    process = start_worker()
    wait(13s)
    expect Peers.starts == ["south"]
    wait(12s)
    expect Peers.starts == ["south", "north"]

    Peers.humidity = 90.0
    wait(45s)
    expect Peers.running() == ["north", "south"]
    wait(20s)
    expect Peers.running().is_empty()
    expect log_of(process) == [
      "fan north: queued",
      "fan south: queued",
      "fan south: started",
      "fan north: started",
      "fan south: stopped, as the air is too humid",
      "fan north: stopped, as the air is too humid",
    ]
  })
}
