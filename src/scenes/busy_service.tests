// Scenes of a bin service with more calls than it can answer in time.
import unix
import server/scenarios { Behavior, Peers, set_peer, set_peer_behavior, wait }
import ../backlog { LogStream }
import ../fake_log { FakeLog }
import ./farm { Farm, FarmBin }
import ./setup { Onset, named_as_running, on_the_farm, start_worker, stop }

with scenarios
with Peers = Farm {}, LogStream = FakeLog {}, unix.Process = unix.FakeProcess.new()

// ## A bin service that takes one call at a time

// The farm has bin-0, bin-1 and so on, whose fans are running. The timeout and the poll are the
// defaults, so the second poll of the weather comes at 60 s.
fn use_running_farm(count: Int) {
  Peers.start_delay = 30s
  Peers.min_run = 10s
  Peers.max_age = 15m
  Peers.timeout = 5s
  Peers.poll = 1m
  Peers.bins = Map()
  for at in 0..count {
    Peers.bins["bin-{at}"] = FarmBin { temperature: 20.0, running_since: Clock.monotonic() }
  }
}

test "rain or a shutdown stops every fan through a service that takes one call at a time" {
  (count, turn_time) = each((10, 1s), (24, 500ms))
  is_shutdown = each(false, true)
  on_the_farm(() => {
    use_running_farm(count)
    Peers.turn_time = turn_time
    process = start_worker()
    wait(59s)
    if is_shutdown {
      expect stop(process, 30s) == 0
    } else {
      Peers.humidity = 95.0
      wait(31s)
    }

    expect Peers.running().is_empty()
  })
}

test "a dead relay that holds up the service doesn't keep the good fans running" {
  dead = "bin-{each(0..3)}"
  does_rain = each(false, true)
  on_the_farm(() => {
    use_running_farm(3)
    Peers.turn_time = 0s
    Peers.bins[dead].dead_for = 10s
    process = start_worker()
    wait(59s)
    if does_rain {
      Peers.humidity = 95.0
      wait(121s)
      expect Peers.running() == [dead]
    }

    expect stop(process, 31s) == 1
    expect Peers.running() == [dead] and named_as_running(process) == [dead]
  })
}

type FanCount = Int where 1 <= it <= 30
type TurnTime = Int where 0 <= it <= 4500  // in milliseconds, and inside the timeout
type DeadSeconds = Int where 0 <= it <= 60
type DeadRelays = List<(u8, DeadSeconds)> where it.size <= 2

fn check_rain_in_turns(count: FanCount, turn_time: TurnTime, dead_relays: DeadRelays) {
  on_the_farm(() => {
    use_running_farm(count)
    Peers.turn_time = 1ms * turn_time
    for (at, seconds) in dead_relays { Peers.bins["bin-{Int(at) % count}"].dead_for = 1s * seconds }
    dead = Peers.running().filter(id => Peers.bins[id].dead_for is not none)
    _ = start_worker()
    wait(59s)
    Peers.humidity = 95.0

    // A client that knew of the turns, and never gave up on a call, would take this long.
    least_time = 1ms * turn_time * count + 1s * dead_relays.sum(relay => relay.1)
    deadline = Clock.monotonic() + least_time * 4 + 15s
    while Peers.running() != dead and Clock.monotonic() < deadline { wait(1s) }
    expect Peers.running() == dead
  })
}

test "however slow a service that takes turns is, and wherever relays are dead, rain stops the rest" (
  count: FanCount,
  turn_time: TurnTime,
  dead_relays: DeadRelays,
) {
  set_time_limit(120s)
  check_rain_in_turns(count, turn_time, dead_relays)
}

test "a shutdown at any point in the rain's stops gets the rest through" (onset: Onset) {
  set_time_limit(120s)
  (count, turn_time) = each((10, 1s), (24, 500ms))
  on_the_farm(() => {
    use_running_farm(count)
    Peers.turn_time = turn_time
    process = start_worker()
    wait(59s)
    Peers.humidity = 95.0
    wait(1ms * onset)
    expect stop(process, 30s) == 0 and Peers.running().is_empty()
  })
}

fn check_starts_in_turns(seconds: DeadSeconds, is_running: Bool) {
  on_the_farm(() => {
    Peers.max_age = 15m
    Peers.turn_time = 0s
    Peers.bins["shed"].dead_for = 1s * seconds

    // It's either due to be stopped, or first in the queue.
    if is_running { Peers.switch_on_by_hand("shed") } else { Peers.bins["shed"].temperature = 30.0 }
    Peers.humidity = 90.0
    Peers.poll = 20s
    _ = start_worker()
    wait(70s)
    Peers.humidity = 50.0

    // Each start may wait for one of the dead relay's stops, and so may a stop that's sent again.
    wait(1m + 5s * seconds)
    expect Peers.starts.sorted() == ["north", "south"]
  })
}

test "however long a dead relay's orders hold up the service, the good fans get their turn" (
  seconds: DeadSeconds,
  is_running: Bool,
) {
  set_time_limit(120s)
  check_starts_in_turns(seconds, is_running)
}

test "a dead relay's stops don't fall into step with the time that each takes" {
  check_rain_in_turns(11, 0, [(0, 0), (5, 60)])
}

test "a dead relay's stops don't keep the starts out by falling into step with them" {
  check_starts_in_turns(each(56, 60), true)
}

// ## A bin service that takes many calls at once

test "slow stops all go at once, and again at their deadline, even if a relay hangs" {
  is_shutdown = each(false, true)
  are_lost_at_first = each(false, true)
  on_the_farm(() => {
    use_running_farm(24)
    Peers.befall("bin-0", :hanging)
    process = start_worker()
    wait(59s)
    Peers.humidity = 95.0
    if is_shutdown { wait(900ms) }

    slow = Behavior { path: "/switch", response: :slow(3s) }
    lost = Behavior { path: "/switch", response: :stall }
    set_peer_behavior("bins", if are_lost_at_first { lost } else { slow })
    if is_shutdown { _ = stop(process, 400ms) } else { wait(1300ms) }
    if are_lost_at_first { set_peer_behavior("bins", slow) }
    wait(if are_lost_at_first { 8250ms } else { 3s })
    expect Peers.running() == ["bin-0"]
  })
}

test "an outage doesn't leave the stops going one by one" {
  on_the_farm(() => {
    use_running_farm(60)
    _ = start_worker()
    wait(59s)
    set_peer("bins", :stall)
    Peers.humidity = 95.0
    wait(1s * each(5, 12, 30))
    set_peer("bins", :slow(1s))
    wait(13s)
    expect Peers.running().is_empty()
  })
}
