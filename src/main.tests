// An ordinary night, and the command line. The scenes on other subjects are in scenes/.
import unix
import server/scenarios {
  Peers, checkpoint, run_command, set_peer, start_command, wait, write_file,
}
import ./fake_log { FakeLog }
import ./scenes/farm { Farm, FarmBin, Mishap }
import ./scenes/setup {
  Milliseconds, limits, log_of, on_the_farm, start_worker, stop, use_planned_farm, use_quick_farm,
}

with scenarios
with Peers = Farm {}, LogStream = FakeLog {}, unix.Process = unix.FakeProcess.new()

// ## An ordinary night

test "the fans that qualify start one at a time, and run their minimum when the weather turns" {
  on_the_farm(() => {
    process = start_worker()
    wait(15s)
    expect Peers.starts == ["south"]
    wait(12s)
    expect Peers.starts == ["south", "north"]

    Peers.humidity = 90.0
    wait(45s)
    expect Peers.running() == ["north", "south"]
    wait(20s)
    expect Peers.running().is_empty()
    expect log_of(process) == [
      "fan north: queued",
      "fan south: queued",
      "fan shed: idle, as the air isn't cool enough",
      "fan south: started",
      "fan north: started",
      "fan shed: idle, as the air is too humid",
      "fan south: stopped, as the air is too humid",
      "fan north: stopped, as the air is too humid",
    ]
  })
}

// ## Following a plan

test "only the plan's auto bins start, each by its own limits" {
  on_the_farm(() => {
    use_planned_farm()
    process = start_worker("--plan plan.csv")
    wait(6s)
    expect Peers.starts == ["north", "south"]

    Peers.humidity = 65.0
    wait(3s)
    expect Peers.running() == ["north", "south"]
    wait(2s)
    expect Peers.running() == ["north"]

    Peers.bins["south"].temperature = 9.99
    wait(1s)
    Peers.humidity = 55.0
    wait(5s)
    expect Peers.running() == ["north"]
    Peers.bins["south"].temperature = 10.0
    wait(1s)
    expect Peers.starts == ["north", "south", "south"]
    expect log_of(process).filter(line => not line.contains("north") and not line.contains("south"))
      == [
        "fan East: it's in the plan, but wasn't reported",
        "fan shed: idle, as its mode is off",
        "fan dryer: idle, as its mode is manual",
        "fan east: idle, as it isn't in the plan",
      ]
  })
}

test "a row that wasn't reported is logged even if the first report comes during the shutdown" {
  on_the_farm(() => {
    set_peer("bins", :down)
    use_planned_farm()
    process = start_worker("--plan plan.csv")
    wait(2s)
    set_peer("bins", :ok)
    expect stop(process, 8s) == 0
    expect log_of(process).last_items(3)
      == ["shutting down", "fan East: it's in the plan, but wasn't reported", "all fans are off"]
  })
}

// ## Targets

test "a bin that reaches its target gets its minimum run, and stays off until it has rewarmed" {
  options = each("--plan plan.csv", "--target 10")
  on_the_farm(() => {
    use_planned_farm()
    process = start_worker(options)
    Peers.bins.retain((id, _) => id == "north")
    wait(3100ms)
    Peers.bins["north"].temperature = 10.0
    wait(3900ms)
    expect Peers.running() == ["north"]
    wait(1s)
    expect Peers.running().is_empty()
    expect log_of(process).last_items(2) == [
      "fan north: it has reached its target",
      "fan north: stopped, as it has reached its target",
    ]

    for (temperature, age) in [("11.99", 0), ("null", 0), ("11.99", 0), ("12", 900), ("11.99", 0)] {
      Peers.bins["north"].garbled = ("temperature", temperature)
      Peers.grain_age_seconds = age
      wait(3s)
      expect Peers.starts == ["north"]
    }

    Peers.bins["north"] = FarmBin { temperature: 12.0 }
    wait(1s)
    Peers.bins["north"].temperature = 10.01
    wait(10s)
    expect Peers.starts == ["north", "north"] and Peers.running() == ["north"]
  })
}

test "a restart forgets that a bin was cooled" {
  on_the_farm(() => {
    use_planned_farm()
    process = start_worker("--plan plan.csv")
    for temperature in [10.0, 11.0] {
      Peers.bins["north"].temperature = temperature
      wait(5s)
    }

    expect stop(process, 2s) == 0 and Peers.starts == ["south"]
    _ = start_worker("--plan plan.csv")
    wait(6s)
    expect Peers.running() == ["north", "south"]
  })
}

test "an expired reading doesn't make a bin cooled" {
  on_the_farm(() => {
    Peers.grain_age_seconds = 900
    use_planned_farm()
    _ = start_worker("--plan plan.csv")
    Peers.bins["north"].temperature = 10.0
    wait(1s)
    Peers.bins["north"].temperature = 11.0
    Peers.grain_age_seconds = 0
    wait(5s)
    expect Peers.running() == ["north", "south"]
  })
}

test "a target may be below freezing, with a margin of its own" {
  on_the_farm(() => {
    use_planned_farm()
    _ = start_worker("--plan plan.csv --target -2.5 --rewarm 0.5")
    Peers.air_temperature = -20.0
    for (temperature, does_run) in [(-2.5, false), (-2.01, false), (-2.0, true)] {
      Peers.bins["south"].temperature = temperature
      wait(7s)
      expect Peers.starts.has("south") == does_run
    }
  })
}

// ## Modes

test "an off bin's fan is stopped at once, and one that has no row after its minimum run" {
  on_the_farm(() => {
    use_planned_farm()
    process = start_worker("--plan plan.csv")
    wait(6s)
    for id in ["shed", "east"] { Peers.switch_on_by_hand(id) }
    wait(1s)
    expect Peers.running() == ["north", "south", "east"]
    wait(2900ms)
    expect Peers.running() == ["north", "south", "east"]
    wait(1s)
    expect Peers.running() == ["north", "south"]
    expect log_of(process).last_items(2)
      == ["fan shed: stopped, as its mode is off", "fan east: stopped, as it isn't in the plan"]
  })
}

test "an off bin that can't be read, or is left out, is first ordered off a minimum run later" {
  mishap = each(Mishap.bad_fan_state, :left_out)
  on_the_farm(() => {
    use_planned_farm()
    _ = start_worker("--plan plan.csv")
    wait(6s)
    Peers.befall("shed", mishap)
    wait(3900ms)
    expect not Peers.ordered.has("shed")
    wait(1s)
    expect Peers.ordered.has("shed")
  })
}

// The quick farm with a shed, whose mode is off and whose fan is stuck on.
fn use_farm_with_stuck_shed(poll: Duration) {
  use_quick_farm()
  write_file("plan.csv", "bin,mode\nnorth,auto\nsouth,auto\nshed,off\n")
  Peers.poll = poll
  Peers.bins["shed"] = FarmBin { temperature: 12.0, mode: :off }
  Peers.befall("shed", :stuck)
  Peers.switch_on_by_hand("shed")
}

test "a stuck fan doesn't keep the others from starting, and keeps getting stops" {
  on_the_farm(() => {
    use_farm_with_stuck_shed(poll: 1s)
    _ = start_worker("--plan plan.csv")
    wait(15s)
    expect Peers.starts == ["north", "south"]
    since = checkpoint()
    wait(5s)
    expect since.outgoing_calls("POST /switch").size == 5
  })
}

test "however often a stuck fan is polled, and however it's reported, the others get their turn" (
  pause: Milliseconds,
) {
  set_time_limit(120s)
  flicker = each(Mishap.nothing, :left_out, :bad_fan_state)
  on_the_farm(() => {
    use_farm_with_stuck_shed(poll: 100ms + 1ms * pause)
    _ = start_worker("--plan plan.csv")
    for second in 0..20 {
      Peers.bins["shed"].is_left_out = false
      Peers.bins["shed"].garbled = none
      if second % 2 == 1 { Peers.befall("shed", flicker) }
      wait(1s)
    }

    expect Peers.starts == ["north", "south"]
  })
}

const dryer_left_alone = "fan dryer: left alone, and may be running"

test "a manual fan delays the next start, gets no order, and is named if it may be running" {
  mishap = each(Mishap.nothing, :left_out, :bad_fan_state, :removed)
  is_switched_off = each(false, true)
  on_the_farm(() => {
    use_planned_farm()
    process = start_worker("--plan plan.csv")
    wait(4s)
    Peers.switch_on_by_hand("dryer")
    wait(2s)
    expect Peers.starts == ["north"]
    wait(1s)
    expect Peers.starts == ["north", "south"]

    Peers.humidity = 95.0
    wait(6s)
    expect Peers.running() == ["dryer"]

    if is_switched_off { Peers.bins["dryer"].running_since = none }
    wait(1s)
    Peers.befall("dryer", mishap)
    wait(6s)
    expect stop(process, 100ms) == 0 and not Peers.ordered.has("dryer")
    if is_switched_off and mishap is :nothing {
      expect log_of(process).last_items(2) == ["shutting down", "all fans are off"]
    } else {
      expect log_of(process).last_items(2) == [dryer_left_alone, "all other fans are off"]
    }
  })
}

test "a shutdown names a manual fan that has come on since the last poll" {
  on_the_farm(() => {
    use_planned_farm()
    process = start_worker("--plan plan.csv")
    wait(7s)
    Peers.switch_on_by_hand("dryer")
    expect stop(process, 2s) == 0 and Peers.running() == ["dryer"]
    expect log_of(process).last_items(2) == [dryer_left_alone, "all other fans are off"]
  })
}

test "a shutdown that fails names a manual fan apart from those that it couldn't switch off" {
  on_the_farm(() => {
    use_planned_farm()
    process = start_worker("--plan plan.csv")
    wait(7s)
    Peers.switch_on_by_hand("dryer")
    Peers.befall("south", :refusing)
    expect stop(process, 8s) == 1
    expect log_of(process).last_items(2) == [dryer_left_alone, "fan south: may still be running"]
  })
}

test "whatever fails, the modes are kept to, and the plan is followed once it's over" {
  set_time_limit(120s)
  on_the_farm(() => {
    use_planned_farm()
    var process = start_worker("--plan plan.csv")
    for id in ["shed", "dryer"] { Peers.switch_on_by_hand(id) }
    simulate(() => {
      wait(4s)
      Peers.bins["north"].temperature = 10.0
      wait(4s)
    })

    wait(20s)
    if process.exit_code() is not none { process = start_worker("--plan plan.csv") }
    wait(10s)
    expect Peers.running() == ["south", "dryer"]
    expect stop(process, 8s) == 0 and Peers.running() == ["dryer"]
  })
}

// ## Checking a plan

test "a plan is printed with its defaults filled in, without the services or their addresses" {
  (options, file, rows) = each(
    (
      "",
      "bin,mode,target,max_humidity,min_cooling\nnorth,,10,,\nsouth,,,60,8\nshed,off,,,\ndryer,manual,,,\n",
      "north,auto,10.00,70.00,5.00\nsouth,auto,,60.00,8.00\nshed,off,,70.00,5.00\ndryer,manual,,70.00,5.00\n",
    ),
    (
      "--target 4",
      "\u{feff}target,bin\r\n -2.5 , west \r\n,\r\n\r\n,\"bin 3, old\"\r\n0,seed\r\n",
      "west,auto,-2.50,70.00,5.00\n\"bin 3, old\",auto,4.00,70.00,5.00\nseed,auto,0.00,70.00,5.00\n",
    ),
    (
      "--min-air -2",
      "bin,mode,target\nnorth,,-5\nshed,off,\n",
      "north,auto,-5.00,70.00,5.00\nshed,off,,70.00,5.00\n",
    ),
    (
      "",
      "bin,mode,target\nnan,,10\nNaN,off,\ninf,manual,\n",
      "nan,auto,10.00,70.00,5.00\nNaN,off,,70.00,5.00\ninf,manual,,70.00,5.00\n",
    ),
  )
  scenarios.run(main, autostart: false, () => {
    write_file("plan.csv", file)
    run = run_command("{limits} --plan plan.csv {options} --check-plan")
    expect run.exit_code == 0 and run.stderr.is_empty()
    expect run.stdout == "bin,mode,target,max_humidity,min_cooling\n{rows}"
  })
}

test "a bad plan is refused before any service is called" {
  (file, message) = each(
    ("bin,mode\nshed,off\nnorth,auto\nshed,auto\n", "line 4: bin shed is repeated"),
    ("bin,targte\nnorth,4\n", "line 1: column targte is unknown"),
    ("bin,min_air\nnorth,-2\n", "line 1: column min_air is unknown"),
    (
      "bin,target\nnorth,10\nsouth,nan\n",
      "line 3: its target is nan, but has to be a number from -100 to 100, with two decimals at most",
    ),
  )
  option = each("--check-plan", "")
  on_the_farm(() => {
    write_file("plan.csv", file)
    since = checkpoint()
    run = run_command("{limits} --plan plan.csv {option}")
    expect run.exit_code == 2 and run.stdout.is_empty()
    expect run.stderr == "aerate: plan.csv: {message}\n"
    expect since.outgoing_calls("GET").is_empty()
  })
}

// ## Options and settings

test "a bad option is refused before any service is called" {
  (arguments, culprit) = each(
    ("--min-cooling 5", "--max-humidity"),
    ("--max-humidity 70", "--min-cooling"),
    ("--max-humidity 101 --min-cooling 5", "--max-humidity"),
    ("--max-humidity 100.5 --min-cooling 5", "--max-humidity"),
    ("--max-humidity 70 --min-cooling 5 --min-run 0s", "--min-run"),
    ("--max-humidity 70 --min-cooling 0", "--min-cooling"),
    ("--max-humidity 70 --min-cooling 5 --start-delay 0s", "--start-delay"),
    ("--max-humidity 70 --min-cooling 5 --timeout 0s", "--timeout"),
    ("--max-humidity 70 --min-cooling 5 --target -100.01", "--target"),
    ("--max-humidity 70 --min-cooling 5 --target 4.001", "--target"),
    ("--max-humidity 70 --min-cooling 5 --target nan", "--target"),
    ("--max-humidity inf --min-cooling 5", "--max-humidity"),
    ("--max-humidity 70 --min-cooling 5 --min-air -100.01", "--min-air"),
    ("--max-humidity 70 --min-cooling 5 --min-air 100.01", "--min-air"),
    ("--max-humidity 70 --min-cooling 5 --min-air 0.125", "--min-air"),
    ("--max-humidity 70 --min-cooling 5 --min-air frost", "--min-air"),
    ("--max-humidity 70 --min-cooling 5 --rewarm 0", "--rewarm"),
    ("--max-humidity 70 --min-cooling 5 --rewarm 200.01", "--rewarm"),
    ("--max-humidity 70 --min-cooling 5 --rewarm 2.001", "--rewarm"),
    ("--max-humidity 70 --min-cooling 5 --check-plan", "--check-plan needs --plan"),
    ("--max-humidity 70 --min-cooling 5 --plan lost.csv --check-plan", "lost.csv"),
    ("--max-humidity 70 --min-cooling 5 --plan lost.csv", "lost.csv"),
    ("--max-humidity 70 --min-cooling 5 --poll 15m", "--poll has to be less than --max-age"),
  )
  on_the_farm(() => {
    since = checkpoint()
    run = run_command(arguments)
    expect run.exit_code == 2 and run.stdout.is_empty() and run.stderr.contains(culprit)
    expect since.outgoing_calls("GET").is_empty()
  })
}

test "the defaults are the ones in README.md" {
  on_the_farm(() => {
    Peers.max_age = 15m
    since = checkpoint()
    _ = start_command(limits)
    wait(39s)
    expect Peers.starts.is_empty()
    wait(2s)
    expect Peers.starts == ["south"]
    wait(33s)
    expect Peers.starts == ["south"]
    wait(2s)
    expect Peers.starts == ["south", "north"]
    expect since.outgoing_calls("GET /current").size == 2

    // The last weather reading is from 16 m, and expires at 31 m. That's after south's minimum run,
    // and 20 s before the end of north's.
    wait(15m)
    set_peer("weather", :down)
    wait(14m + 42s)
    expect Peers.running() == ["north", "south"]
    wait(4s)
    expect Peers.running() == ["north"]
    wait(16s)
    expect Peers.running() == ["north"]
    wait(4s)
    expect Peers.running().is_empty()
  })
}

test "both addresses are needed" {
  (given, missing) = each(("WEATHER_URL", "BINS_URL"), ("BINS_URL", "WEATHER_URL"))
  scenarios.run(main, autostart: false, () => {
    run = run_command("{given}=https://farm.example {limits}")
    expect run.exit_code == 2 and run.stderr == "aerate: {missing} isn't set\n"
  })
}

test "a humidity limit of 100 is allowed" {
  scenarios.run(main, autostart: false, () => {
    run = run_command("--max-humidity 100 --min-cooling 5")
    expect run.exit_code == 2 and run.stdout.is_empty() and run.stderr.contains("WEATHER_URL")
  })
}

test "--min-air may be at either end of its range" {
  coldest = each("-100", "100")
  scenarios.run(main, autostart: false, () => {
    run = run_command("{limits} --min-air {coldest}")
    expect run.exit_code == 2 and run.stdout.is_empty() and run.stderr.contains("WEATHER_URL")
  })
}

test "the token goes to the bin service and nowhere else" {
  on_the_farm(() => {
    Peers.max_age = 15m
    since = checkpoint()
    _ = start_command("BINS_TOKEN=placeholder-token {limits}")
    wait(41s)
    expect since.outgoing_calls("POST /switch")[0].header("authorization")
      == "Bearer placeholder-token"
    expect since.places_reached("placeholder-token") == [:peer("bins")]
  })
}

test "a very long time is safe for any option" {
  option =
    each("--start-delay", "--min-run", "--max-age", "--timeout", "--max-age 200000000h --poll")
  on_the_farm(() => {
    Peers.max_age = 15m
    process = start_command("{limits} {option} 100000000h")
    wait(46s)
    Peers.switch_on_by_hand("shed")

    // With such a timeout, it goes on watching for a start from an earlier run.
    exit_code: Int? = if option == "--timeout" { none } else { 0 }
    expect stop(process, 10s) == exit_code and Peers.running().is_empty()
  })
}
