// Scenes of a plan's limits, targets and modes.
import unix
import server/scenarios { Peers, checkpoint, set_peer, wait, write_file }
import ../backlog { LogStream }
import ../fake_log { FakeLog }
import ./farm { Farm, FarmBin, Mishap }
import ./setup {
  Milliseconds, log_of, on_the_farm, start_worker, stop, use_planned_farm, use_quick_farm,
}

with scenarios
with Peers = Farm {}, LogStream = FakeLog {}, unix.Process = unix.FakeProcess.new()

// ## Following a plan

test "only the plan's auto bins start, each by its own limits" {
  on_the_farm(() => {
    use_planned_farm()
    process = start_worker("--plan plan.csv")
    wait(6s)
    expect Peers.starts == ["north", "south"]

    Peers.humidity = 65.0
    wait(3s)
    expect Peers.running() == ["north", "south"]
    wait(2s)
    expect Peers.running() == ["north"]

    Peers.bins["south"].temperature = 9.99
    wait(1s)
    Peers.humidity = 55.0
    wait(5s)
    expect Peers.running() == ["north"]
    Peers.bins["south"].temperature = 10.0
    wait(1s)
    expect Peers.starts == ["north", "south", "south"]
    expect log_of(process).filter(line => not line.contains("north") and not line.contains("south"))
      == [
        "fan East: it's in the plan, but wasn't reported",
        "fan shed: idle, as its mode is off",
        "fan dryer: idle, as its mode is manual",
        "fan east: idle, as it isn't in the plan",
      ]
  })
}

test "a row that wasn't reported is logged even if the first report comes during the shutdown" {
  on_the_farm(() => {
    set_peer("bins", :down)
    use_planned_farm()
    process = start_worker("--plan plan.csv")
    wait(2s)
    set_peer("bins", :ok)
    expect stop(process, 8s) == 0
    expect log_of(process).last_items(3)
      == ["shutting down", "fan East: it's in the plan, but wasn't reported", "all fans are off"]
  })
}

// ## Targets

test "a bin that reaches its target gets its minimum run, and stays off until it has rewarmed" {
  options = each("--plan plan.csv", "--target 10")
  on_the_farm(() => {
    use_planned_farm()
    process = start_worker(options)
    Peers.bins.retain((id, _) => id == "north")
    wait(3100ms)
    Peers.bins["north"].temperature = 10.0
    wait(3900ms)
    expect Peers.running() == ["north"]
    wait(1s)
    expect Peers.running().is_empty()
    expect log_of(process).last_items(2) == [
      "fan north: it has reached its target",
      "fan north: stopped, as it has reached its target",
    ]

    for (temperature, age) in [("11.99", 0), ("null", 0), ("11.99", 0), ("12", 900), ("11.99", 0)] {
      Peers.bins["north"].garbled = ("temperature", temperature)
      Peers.grain_age_seconds = age
      wait(3s)
      expect Peers.starts == ["north"]
    }

    Peers.bins["north"] = FarmBin { temperature: 12.0 }
    wait(1s)
    Peers.bins["north"].temperature = 10.01
    wait(10s)
    expect Peers.starts == ["north", "north"] and Peers.running() == ["north"]
  })
}

test "a restart forgets that a bin was cooled" {
  on_the_farm(() => {
    use_planned_farm()
    process = start_worker("--plan plan.csv")
    for temperature in [10.0, 11.0] {
      Peers.bins["north"].temperature = temperature
      wait(5s)
    }

    expect stop(process, 2s) == 0 and Peers.starts == ["south"]
    _ = start_worker("--plan plan.csv")
    wait(6s)
    expect Peers.running() == ["north", "south"]
  })
}

test "an expired reading doesn't make a bin cooled" {
  on_the_farm(() => {
    Peers.grain_age_seconds = 900
    use_planned_farm()
    _ = start_worker("--plan plan.csv")
    Peers.bins["north"].temperature = 10.0
    wait(1s)
    Peers.bins["north"].temperature = 11.0
    Peers.grain_age_seconds = 0
    wait(5s)
    expect Peers.running() == ["north", "south"]
  })
}

test "a target may be below freezing, with a margin of its own" {
  on_the_farm(() => {
    use_planned_farm()
    _ = start_worker("--plan plan.csv --target -2.5 --rewarm 0.5")
    Peers.air_temperature = -20.0
    for (temperature, does_run) in [(-2.5, false), (-2.01, false), (-2.0, true)] {
      Peers.bins["south"].temperature = temperature
      wait(7s)
      expect Peers.starts.has("south") == does_run
    }
  })
}

// ## Modes

test "an off bin's fan is stopped at once, and one that has no row after its minimum run" {
  on_the_farm(() => {
    use_planned_farm()
    process = start_worker("--plan plan.csv")
    wait(6s)
    for id in ["shed", "east"] { Peers.switch_on_by_hand(id) }
    wait(1s)
    expect Peers.running() == ["north", "south", "east"]
    wait(2900ms)
    expect Peers.running() == ["north", "south", "east"]
    wait(1s)
    expect Peers.running() == ["north", "south"]
    expect log_of(process).last_items(2)
      == ["fan shed: stopped, as its mode is off", "fan east: stopped, as it isn't in the plan"]
  })
}

test "an off bin that can't be read, or is left out, is first ordered off a minimum run later" {
  mishap = each(Mishap.bad_fan_state, :left_out)
  on_the_farm(() => {
    use_planned_farm()
    _ = start_worker("--plan plan.csv")
    wait(6s)
    Peers.befall("shed", mishap)
    wait(3900ms)
    expect not Peers.ordered.has("shed")
    wait(1s)
    expect Peers.ordered.has("shed")
  })
}

// The quick farm with a shed, whose mode is off and whose fan is stuck on.
fn use_farm_with_stuck_shed(poll: Duration) {
  use_quick_farm()
  write_file("plan.csv", "bin,mode\nnorth,auto\nsouth,auto\nshed,off\n")
  Peers.poll = poll
  Peers.bins["shed"] = FarmBin { temperature: 12.0, mode: :off }
  Peers.befall("shed", :stuck)
  Peers.switch_on_by_hand("shed")
}

test "a stuck fan doesn't keep the others from starting, and keeps getting stops" {
  on_the_farm(() => {
    use_farm_with_stuck_shed(poll: 1s)
    _ = start_worker("--plan plan.csv")
    wait(15s)
    expect Peers.starts == ["north", "south"]
    since = checkpoint()
    wait(5s)
    expect since.outgoing_calls("POST /switch").size == 5
  })
}

test "however often a stuck fan is polled, and however it's reported, the others get their turn" (
  pause: Milliseconds,
) {
  set_time_limit(120s)
  flicker = each(Mishap.nothing, :left_out, :bad_fan_state)
  on_the_farm(() => {
    use_farm_with_stuck_shed(poll: 100ms + 1ms * pause)
    _ = start_worker("--plan plan.csv")
    for second in 0..20 {
      Peers.bins["shed"].is_left_out = false
      Peers.bins["shed"].garbled = none
      if second % 2 == 1 { Peers.befall("shed", flicker) }
      wait(1s)
    }

    expect Peers.starts == ["north", "south"]
  })
}

const dryer_left_alone = "fan dryer: left alone, and may be running"

test "a manual fan delays the next start, gets no order, and is named if it may be running" {
  mishap = each(Mishap.nothing, :left_out, :bad_fan_state, :removed)
  is_switched_off = each(false, true)
  on_the_farm(() => {
    use_planned_farm()
    process = start_worker("--plan plan.csv")
    wait(4s)
    Peers.switch_on_by_hand("dryer")
    wait(2s)
    expect Peers.starts == ["north"]
    wait(1s)
    expect Peers.starts == ["north", "south"]

    Peers.humidity = 95.0
    wait(6s)
    expect Peers.running() == ["dryer"]

    if is_switched_off { Peers.bins["dryer"].running_since = none }
    wait(1s)
    Peers.befall("dryer", mishap)
    wait(6s)
    expect stop(process, 100ms) == 0 and not Peers.ordered.has("dryer")
    if is_switched_off and mishap is :nothing {
      expect log_of(process).last_items(2) == ["shutting down", "all fans are off"]
    } else {
      expect log_of(process).last_items(2) == [dryer_left_alone, "all other fans are off"]
    }
  })
}

test "a shutdown names a manual fan that has come on since the last poll" {
  on_the_farm(() => {
    use_planned_farm()
    process = start_worker("--plan plan.csv")
    wait(7s)
    Peers.switch_on_by_hand("dryer")
    expect stop(process, 2s) == 0 and Peers.running() == ["dryer"]
    expect log_of(process).last_items(2) == [dryer_left_alone, "all other fans are off"]
  })
}

test "a shutdown that fails names a manual fan apart from those that it couldn't switch off" {
  on_the_farm(() => {
    use_planned_farm()
    process = start_worker("--plan plan.csv")
    wait(7s)
    Peers.switch_on_by_hand("dryer")
    Peers.befall("south", :refusing)
    expect stop(process, 8s) == 1
    expect log_of(process).last_items(2) == [dryer_left_alone, "fan south: may still be running"]
  })
}

test "whatever fails, the modes are kept to, and the plan is followed once it's over" {
  set_time_limit(120s)
  on_the_farm(() => {
    use_planned_farm()
    var process = start_worker("--plan plan.csv")
    for id in ["shed", "dryer"] { Peers.switch_on_by_hand(id) }
    simulate(() => {
      wait(4s)
      Peers.bins["north"].temperature = 10.0
      wait(4s)
    })

    wait(20s)
    if process.exit_code() is not none { process = start_worker("--plan plan.csv") }
    wait(10s)
    expect Peers.running() == ["south", "dryer"]
    expect stop(process, 8s) == 0 and Peers.running() == ["dryer"]
  })
}
