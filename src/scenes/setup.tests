// What the scenes have in common. A scene runs the real main against the fake farm, on a simulated
// network and clock.
import unix
import server/scenarios {
  HostProcess, Peers, checkpoint, peer_address, start_command, wait, write_file,
}
import ../backlog { LogStream }
import ../fake_log { FakeLog }
import ../main
import ./farm { Farm, FarmBin }

with scenarios
with Peers = Farm {}, LogStream = FakeLog {}, unix.Process = unix.FakeProcess.new()

pub const limits = "--max-humidity 70 --min-cooling 5"

// in milliseconds, from before the first start to after the last
pub type Onset = Int where 0 <= it < 30_000

pub type Milliseconds = Int where 0 <= it < 1990  // inside the timeout

// Runs a test's steps with both services there, and no worker yet.
pub fn on_the_farm(story: fn()) {
  variables: [Str] = ["WEATHER_URL={peer_address("weather")}", "BINS_URL={peer_address("bins")}"]
  scenarios.run(main.main, autostart: false, settings: variables, () => {
    since = checkpoint()
    story()

    // Only a shutdown may cut a run short. `simulate` sends signals that the farm isn't told of.
    for id in Peers.short_runs {
      expect since.was_logged("fan {id}: stopped for the shutdown")
    }
  })
}

// ## Farms
// A test that sets up none of these gets a `Farm` as it comes, where south starts at about 14 s and
// north at about 26 s.

// Two bins, in quick time. North starts at 3 s, and south before 6 s.
pub fn use_quick_farm() {
  Peers.start_delay = 2s
  Peers.min_run = 2s
  Peers.max_age = 15m
  Peers.timeout = 500ms
  Peers.poll = 300ms
  Peers.air_temperature = 8.0
  Peers.humidity = 55.0
  Peers.bins = Map.of_pairs([
    ("north", FarmBin { temperature: 20.0 }),
    ("south", FarmBin { temperature: 18.0 }),
  ])
}

const farm_plan = """
  bin,mode,target,max_humidity,min_cooling
  north,,10,,
  south,,,60,8
  shed,off,,,
  dryer,manual,,,
  East,auto,,,
  """

// The quick farm, with a minimum run of 4 s and three more bins that plan.csv doesn't let start.
pub fn use_planned_farm() {
  use_quick_farm()
  write_file("plan.csv", farm_plan)
  Peers.min_run = 4s
  Peers.air_temperature = 2.0
  Peers.bins["shed"] = FarmBin { temperature: 25.0, mode: :off }
  Peers.bins["dryer"] = FarmBin { temperature: 30.0, mode: :manual }
  Peers.bins["east"] = FarmBin { temperature: 22.0 }
}

// ## The worker

// Starts it with the options that the farm checks it against, and then `more_options`.
pub fn start_worker(more_options: Str = "") -> HostProcess {
  var command = "{limits} --start-delay {Peers.start_delay} --min-run {Peers.min_run}"
  command.add(" --max-age {Peers.max_age} --poll {Peers.poll} --timeout {Peers.timeout}")
  if Peers.min_air is some(coldest) { command.add(" --min-air {coldest}") }
  start_command("{command} {more_options}")
}

// Runs it on the quick farm until north and south are running. A third bin, shed, is too cold to.
pub fn run_two_fans() -> HostProcess {
  use_quick_farm()
  Peers.bins["shed"] = FarmBin { temperature: 5.0 }
  process = start_worker()
  wait(7s)
  expect Peers.running() == ["north", "south"]
  process
}

// Returns the exit code, or none if it's still running after `time`.
pub fn stop(process: HostProcess, time: Duration, signal: unix.SignalKind = :term) -> Int? {
  Peers.is_shutting_down = true
  process.signal(signal)
  process.wait_for_exit(time)
}

// The log, without the time that begins each line.
pub fn log_of(process: HostProcess) -> List<Text> {
  process.stderr().lines().map(line => copy (line.cut(' ').1 else panic("a line has no time")))
}

pub fn named_as_running(process: HostProcess) -> List<Text> {
  log_of(process).filter_map(line => {
    copy try (try line.strip_prefix("fan ")).strip_suffix(": may still be running")
  })
}
