// Scenes of orders that are lost, late or refused.
// Like every test on the farm, these also fail if two starts are too close or a run is too short.
import sim
import unix
import server/scenarios { Behavior, Peers, set_peer, set_peer_behavior, set_peer_deadline, wait }
import ../backlog { LogStream }
import ../fake_log { FakeLog }
import ./farm { Farm }
import ./setup { Milliseconds, log_of, on_the_farm, start_worker, stop, use_quick_farm }

with scenarios
with Peers = Farm {}, LogStream = FakeLog {}, unix.Process = unix.FakeProcess.new()

test "a start whose reply is lost still delays the next, and gets its minimum run" {
  switch = each(
    Behavior { path: "/switch", delay: 1m },
    Behavior { path: "/switch", response: :late(1900ms) },
  )
  on_the_farm(() => {
    set_peer_behavior("bins", switch)
    process = start_worker()
    wait(31s)  // The report that first shows south running may be at 18 s.
    expect Peers.starts == ["south", "north"]
    expect log_of(process).any(line => line.starts_with("fan south: start not confirmed"))

    Peers.humidity = 90.0
    wait(70s)
    expect Peers.running().is_empty()
  })
}

// The delay and the minimum run are 6 s, so north's start is sent at 7 s.
fn use_slower_farm(poll: Duration) {
  use_quick_farm()
  Peers.start_delay = 6s
  Peers.min_run = 6s
  Peers.poll = poll
}

// Gives that start this response, and returns at 7.3 s.
fn fail_first_start(response: scenarios.PeerResponse) {
  set_peer_behavior("bins", Behavior { path: "/switch", response })
  wait(7300ms)
  set_peer_behavior("bins", Behavior { path: "/switch" })
}

test "after a failed start, the delay and the minimum run count from the report that shows the fan" {
  does_rain = each(false, true)
  on_the_farm(() => {
    use_slower_farm(poll: 10s)
    _ = start_worker()
    fail_first_start(:status(500))
    wait(1700ms)
    Peers.switch_on_by_hand("north")
    if does_rain { Peers.humidity = 95.0 }
    wait(6990ms)
    expect Peers.running() == ["north"]
    wait(500ms)
    running: List<Text> = if does_rain { [] } else { ["north", "south"] }
    expect Peers.running() == running
  })
}

test "however a start fails, one by hand that a poll shows gets its delay and its minimum run" (
  pause: Milliseconds,
  time_off: Milliseconds,
  does_rain: Bool,
) {
  set_time_limit(120s)
  response = each(scenarios.PeerResponse.status(500), :status(404), :status(202), :stall)
  shortest_poll = each(100ms, 9400ms)  // A report may show the fan off first, or none does.
  on_the_farm(() => {
    use_slower_farm(poll: shortest_poll + 2ms * pause)
    _ = start_worker()
    fail_first_start(response)
    wait(1ms * time_off)
    Peers.switch_on_by_hand("north")
    if does_rain { Peers.humidity = 95.0 }
    wait(12500ms)  // The report may come as late as 13.4 s.
    running: List<Text> = if does_rain { [] } else { ["north", "south"] }
    expect Peers.running() == running and Peers.short_runs.is_empty()
  })
}

test "a start that's held up past its deadline is refused, and tried again in its turn" {
  on_the_farm(() => {
    set_peer_behavior("bins", Behavior { path: "/switch", response: :late(11s) })
    _ = start_worker()
    wait(15s)
    set_peer_behavior("bins", Behavior { path: "/switch" })
    wait(25s)
    expect Peers.starts == ["north", "south"]
  })
}

test "a slow link starts and stops the fans, as long as each request is inside its time limit" {
  (report_delay, order_delay) = each((600ms, 300ms), (790ms, 790ms))
  is_way_there_slow = each(false, true)  // The clock is read early in a poll, or late.
  on_the_farm(() => {
    set_peer_behavior("bins", Behavior { path: "/switch", response: :slow(order_delay) })
    if is_way_there_slow {
      set_peer_behavior("bins", Behavior { path: "/bins", response: :slow(report_delay) })
    } else {
      Peers.report_delay = report_delay
    }

    Peers.timeout = 800ms
    process = start_worker()
    wait(30s)
    expect Peers.starts == ["south", "north"]

    Peers.humidity = 90.0
    wait(60s)
    expect Peers.running().is_empty()

    Peers.humidity = 50.0
    wait(8s)
    expect Peers.running() == ["south"]
    expect stop(process, 9s) == 0 and Peers.running().is_empty()
    expect not log_of(process).any(line => line.contains("not confirmed"))
  })
}

test "a fan whose switch hangs doesn't keep the others from starting or stopping" {
  on_the_farm(() => {
    Peers.befall("south", :hanging)
    _ = start_worker()
    wait(30s)
    expect Peers.starts == ["north"]

    Peers.switch_on_by_hand("south")
    Peers.humidity = 90.0
    wait(80s)
    expect Peers.running() == ["south"]

    Peers.bins["south"].temperature = 5.0
    Peers.humidity = 50.0
    wait(5s)
    expect Peers.running() == ["north", "south"]
  })
}

test "a worker that's killed as it starts a fan can be started again at once" {
  on_the_farm(() => {
    set_peer_behavior("bins", Behavior { path: "/switch", response: :slow(1900ms) })
    killed = start_worker()
    wait(14100ms)
    killed.signal(:kill)
    _ = start_worker()
    wait(20s)
    expect Peers.starts == ["south", "north"]

    Peers.humidity = 90.0
    wait(80s)
    expect Peers.running().is_empty()
  })
}

test "a restart also waits out the longer deadline of a start on a slow link" {
  on_the_farm(() => {
    set_peer_behavior("bins", Behavior { path: "/bins", response: :slow(1900ms) })
    set_peer_behavior("bins", Behavior { path: "/switch", response: :slow(3700ms) })
    killed = start_worker()
    wait(14100ms)
    killed.signal(:kill)

    // Only the first report gets through, and it's from before the start arrives.
    set_peer_behavior("bins", Behavior { path: "/bins" })
    set_peer_behavior("bins", Behavior { path: "/switch" })
    Peers.bins["north"].temperature = 30.0
    _ = start_worker()
    wait(1s)
    set_peer_behavior("bins", Behavior { path: "/bins", response: :status(500) })
    wait(15s)
    expect Peers.starts == ["south", "north"]
  })
}

test "whatever fails, the motors are safe, and the fans follow the weather once it's over" {
  set_time_limit(120s)
  on_the_farm(() => {
    var process = start_worker()
    simulate(() => {
      wait(28s)
      Peers.humidity = 90.0
      wait(64s)
    })

    if process.exit_code() is not none { process = start_worker() }
    wait(80s)
    expect Peers.running().is_empty()
    Peers.humidity = 50.0
    wait(40s)
    expect Peers.running() == ["north", "south"]
    expect stop(process, 16s) == 0 and Peers.running().is_empty()
  })
}

test "with flaky services and changing weather, a clean exit means that the fans are off" {
  set_time_limit(120s)
  on_the_farm(() => {
    set_peer_deadline("bins", 15s)
    set_peer("bins", :flaky(30))
    set_peer("weather", :flaky(30))
    process = start_worker()
    code = simulate(only: [], () => {
      for humidity in [50.0, 90.0, 50.0] {
        Peers.humidity = humidity
        wait(10s + 1s * Sim.below(60))
      }

      stop(process, 16s)
    })

    wait(20s)
    expect (code == 0 and Peers.running().is_empty())
      or (code == 1
        and Peers.running().all(id => log_of(process).has("fan {id}: may still be running")))
    expect not Peers.starts.has("shed")
  })
}
