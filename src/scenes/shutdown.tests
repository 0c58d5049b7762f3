// Scenes of a shutdown.
import unix
import server/scenarios { Behavior, Peers, set_peer, set_peer_behavior, start_command, wait }
import ../backlog { LogStream }
import ../fake_log { FakeLog }
import ./farm { Farm }
import ./setup {
  Milliseconds, limits, log_of, named_as_running, on_the_farm, run_two_fans, start_worker, stop,
}

with scenarios
with Peers = Farm {}, LogStream = FakeLog {}, unix.Process = unix.FakeProcess.new()

test "a signal switches the running fans off, and starts no more" {
  signal = each(unix.SignalKind.term, :int, :hup)
  on_the_farm(() => {
    process = start_worker()
    wait(20s)
    expect stop(process, 2s, signal) == 0
    expect Peers.starts == ["south"] and Peers.running().is_empty()
    expect log_of(process).last_items(3)
      == ["shutting down", "fan south: stopped for the shutdown", "all fans are off"]
  })
}

test "a start that arrives after the signal is undone" {
  on_the_farm(() => {
    set_peer_behavior("bins", Behavior { path: "/switch", response: :slow(1500ms) })
    process = start_worker()
    wait(14500ms)
    expect Peers.starts.is_empty()
    expect stop(process, 10s) == 0
    expect Peers.starts == ["south"] and Peers.running().is_empty()
  })
}

test "a shutdown also switches off a fan that has come on since the last poll" {
  on_the_farm(() => {
    process = start_worker()
    wait(7s)
    Peers.switch_on_by_hand("shed")
    expect stop(process, 3s) == 0 and Peers.running().is_empty()
  })
}

test "a shutdown switches off a fan that came back on just after its stop" {
  on_the_farm(() => {
    process = start_worker()
    wait(15s)
    Peers.humidity = 90.0
    wait(61500ms)
    expect Peers.running().is_empty()

    Peers.switch_on_by_hand("south")
    expect stop(process, 5s) == 0
    expect Peers.running().is_empty()
  })
}

test "however soon a fan comes back on after its stop, a shutdown switches it off" (
  reply_delay: Milliseconds?,  // none if the reply is lost
  time_off: Milliseconds,
  time_on: Milliseconds,
) {
  set_time_limit(120s)
  on_the_farm(() => {
    process = start_worker()
    wait(15s)
    Peers.humidity = 90.0
    set_peer_behavior("bins", Behavior { path: "/switch", delay: 1ms * (reply_delay else 60_000) })
    wait(60s)
    while not Peers.running().is_empty() { wait(50ms) }

    wait(1ms * time_off)
    expect Peers.short_runs.is_empty()
    is_stop_unseen = reply_delay is none and not log_of(process).has("fan south: found off")
    Peers.switch_on_by_hand("south")
    wait(1ms * time_on)
    expect stop(process, 16s) == 0 and Peers.running().is_empty()

    // The worker can't tell that from a stop that never arrived, so it may have sent it again.
    if is_stop_unseen { Peers.short_runs.clear() }
  })
}

test "a shutdown switches off a fan that can't be read, or says that it may be running" {
  timeout = each(200ms, 2s)
  is_hanging = each(false, true)
  on_the_farm(() => {
    Peers.befall("shed", :bad_fan_state)
    Peers.switch_on_by_hand("shed")
    if is_hanging { Peers.befall("shed", :hanging) }
    process = start_command("{limits} --timeout {timeout}")
    wait(5s)
    if is_hanging {
      expect stop(process, 16s) == 1
      expect log_of(process).last() == "fan shed: may still be running"
    } else {
      expect stop(process, 2s) == 0 and Peers.running().is_empty()
    }
  })
}

test "a poll confirms a stop whose replies are all lost" {
  on_the_farm(() => {
    process = start_worker()
    wait(20s)
    set_peer_behavior("bins", Behavior { path: "/switch", delay: 1m })
    expect stop(process, 2s) == 0 and Peers.running().is_empty()
  })
}

test "a shutdown keeps stopping a fan that's still shown running, and names it if time runs out" {
  is_stuck = each(true, false)
  on_the_farm(() => {
    process = run_two_fans()
    Peers.bins["south"].stops_to_ignore = if is_stuck { Size.largest() } else { 1 }
    if is_stuck {
      expect stop(process, 8s) == 1 and Peers.running() == ["south"]
      expect named_as_running(process) == ["south"] and not log_of(process).has("all fans are off")
    } else {
      expect stop(process, 3s) == 0 and Peers.running().is_empty()
    }
  })
}

test "a shutdown names the fans that it couldn't switch off" {
  trouble = each(scenarios.PeerResponse.down, :stall, :status(500))
  on_the_farm(() => {
    process = start_worker()
    wait(20s)
    set_peer("bins", trouble)
    expect stop(process, 16s) == 1
    expect log_of(process).last() == "fan south: may still be running"
  })
}

test "a shutdown doesn't say that the fans are off if the service has never answered" {
  on_the_farm(() => {
    set_peer("bins", :status(401))
    process = start_worker()
    wait(1s)
    expect stop(process, 16s) == 1
    expect log_of(process).last() == "fans may still be running: the bin service never answered"
  })
}

test "a shutdown doesn't say that the fans are off on the strength of an old report" {
  on_the_farm(() => {
    Peers.humidity = 90.0
    process = start_worker()
    wait(20s)
    set_peer("bins", :down)
    Peers.switch_on_by_hand("shed")
    expect stop(process, 16s) == 1
    expect log_of(process).last()
      == "fans may still be running: the bin service hasn't reported lately"
  })
}

test "a shutdown just after a restart undoes a start that the earlier run had sent" {
  on_the_farm(() => {
    set_peer_behavior("bins", Behavior { path: "/switch", response: :slow(1900ms) })
    killed = start_worker()
    wait(14100ms)
    killed.signal(:kill)
    process = start_worker()
    wait(500ms)
    expect stop(process, 16s) == 0
    wait(5s)
    expect Peers.starts == ["south"] and Peers.running().is_empty()
  })
}
