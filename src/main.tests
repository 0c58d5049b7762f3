// An ordinary night, and the command line. The scenes on other subjects are in scenes/.
import unix
import server/scenarios {
  Peers, checkpoint, run_command, set_peer, start_command, wait, write_file,
}
import ./fake_log { FakeLog }
import ./scenes/farm { Farm }
import ./scenes/setup { limits, log_of, on_the_farm, start_worker, stop }

with scenarios
with Peers = Farm {}, LogStream = FakeLog {}, unix.Process = unix.FakeProcess.new()

// ## An ordinary night

test "the fans that qualify start one at a time, and run their minimum when the weather turns" {
  on_the_farm(() => {
    process = start_worker()
    wait(15s)
    expect Peers.starts == ["south"]
    wait(12s)
    expect Peers.starts == ["south", "north"]

    Peers.humidity = 90.0
    wait(45s)
    expect Peers.running() == ["north", "south"]
    wait(20s)
    expect Peers.running().is_empty()
    expect log_of(process) == [
      "fan north: queued",
      "fan south: queued",
      "fan shed: idle, as the air isn't cool enough",
      "fan south: started",
      "fan north: started",
      "fan shed: idle, as the air is too humid",
      "fan south: stopped, as the air is too humid",
      "fan north: stopped, as the air is too humid",
    ]
  })
}

// ## Checking a plan

test "a plan is printed with its defaults filled in, without the services or their addresses" {
  (options, file, rows) = each(
    (
      "",
      "bin,mode,target,max_humidity,min_cooling\nnorth,,10,,\nsouth,,,60,8\nshed,off,,,\ndryer,manual,,,\n",
      "north,auto,10.00,70.00,5.00\nsouth,auto,,60.00,8.00\nshed,off,,70.00,5.00\ndryer,manual,,70.00,5.00\n",
    ),
    (
      "--target 4",
      "\u{feff}target,bin\r\n -2.5 , west \r\n,\r\n\r\n,\"bin 3, old\"\r\n0,seed\r\n",
      "west,auto,-2.50,70.00,5.00\n\"bin 3, old\",auto,4.00,70.00,5.00\nseed,auto,0.00,70.00,5.00\n",
    ),
    (
      "--min-air -2",
      "bin,mode,target\nnorth,,-5\nshed,off,\n",
      "north,auto,-5.00,70.00,5.00\nshed,off,,70.00,5.00\n",
    ),
    (
      "",
      "bin,mode,target\nnan,,10\nNaN,off,\ninf,manual,\n",
      "nan,auto,10.00,70.00,5.00\nNaN,off,,70.00,5.00\ninf,manual,,70.00,5.00\n",
    ),
  )
  scenarios.run(main, autostart: false, () => {
    write_file("plan.csv", file)
    run = run_command("{limits} --plan plan.csv {options} --check-plan")
    expect run.exit_code == 0 and run.stderr.is_empty()
    expect run.stdout == "bin,mode,target,max_humidity,min_cooling\n{rows}"
  })
}

test "a bad plan is refused before any service is called" {
  (file, message) = each(
    ("bin,mode\nshed,off\nnorth,auto\nshed,auto\n", "line 4: bin shed is repeated"),
    ("bin,targte\nnorth,4\n", "line 1: column targte is unknown"),
    ("bin,min_air\nnorth,-2\n", "line 1: column min_air is unknown"),
    (
      "bin,target\nnorth,10\nsouth,nan\n",
      "line 3: its target is nan, but has to be a number from -100 to 100, with two decimals at most",
    ),
  )
  option = each("--check-plan", "")
  on_the_farm(() => {
    write_file("plan.csv", file)
    since = checkpoint()
    run = run_command("{limits} --plan plan.csv {option}")
    expect run.exit_code == 2 and run.stdout.is_empty()
    expect run.stderr == "aerate: plan.csv: {message}\n"
    expect since.outgoing_calls("GET").is_empty()
  })
}

// ## Options and settings

test "a bad option is refused before any service is called" {
  (arguments, culprit) = each(
    ("--min-cooling 5", "--max-humidity"),
    ("--max-humidity 70", "--min-cooling"),
    ("--max-humidity 101 --min-cooling 5", "--max-humidity"),
    ("--max-humidity 100.5 --min-cooling 5", "--max-humidity"),
    ("--max-humidity 70 --min-cooling 5 --min-run 0s", "--min-run"),
    ("--max-humidity 70 --min-cooling 0", "--min-cooling"),
    ("--max-humidity 70 --min-cooling 5 --start-delay 0s", "--start-delay"),
    ("--max-humidity 70 --min-cooling 5 --timeout 0s", "--timeout"),
    ("--max-humidity 70 --min-cooling 5 --target -100.01", "--target"),
    ("--max-humidity 70 --min-cooling 5 --target 4.001", "--target"),
    ("--max-humidity 70 --min-cooling 5 --target nan", "--target"),
    ("--max-humidity inf --min-cooling 5", "--max-humidity"),
    ("--max-humidity 70 --min-cooling 5 --min-air -100.01", "--min-air"),
    ("--max-humidity 70 --min-cooling 5 --min-air 100.01", "--min-air"),
    ("--max-humidity 70 --min-cooling 5 --min-air 0.125", "--min-air"),
    ("--max-humidity 70 --min-cooling 5 --min-air frost", "--min-air"),
    ("--max-humidity 70 --min-cooling 5 --rewarm 0", "--rewarm"),
    ("--max-humidity 70 --min-cooling 5 --rewarm 200.01", "--rewarm"),
    ("--max-humidity 70 --min-cooling 5 --rewarm 2.001", "--rewarm"),
    ("--max-humidity 70 --min-cooling 5 --check-plan", "--check-plan needs --plan"),
    ("--max-humidity 70 --min-cooling 5 --plan lost.csv --check-plan", "lost.csv"),
    ("--max-humidity 70 --min-cooling 5 --plan lost.csv", "lost.csv"),
    ("--max-humidity 70 --min-cooling 5 --poll 15m", "--poll has to be less than --max-age"),
  )
  on_the_farm(() => {
    since = checkpoint()
    run = run_command(arguments)
    expect run.exit_code == 2 and run.stdout.is_empty() and run.stderr.contains(culprit)
    expect since.outgoing_calls("GET").is_empty()
  })
}

test "the defaults are the ones in README.md" {
  on_the_farm(() => {
    Peers.max_age = 15m
    since = checkpoint()
    _ = start_command(limits)
    wait(39s)
    expect Peers.starts.is_empty()
    wait(2s)
    expect Peers.starts == ["south"]
    wait(33s)
    expect Peers.starts == ["south"]
    wait(2s)
    expect Peers.starts == ["south", "north"]
    expect since.outgoing_calls("GET /current").size == 2

    // The last weather reading is from 16 m, and expires at 31 m. That's after south's minimum run,
    // and 20 s before the end of north's.
    wait(15m)
    set_peer("weather", :down)
    wait(14m + 42s)
    expect Peers.running() == ["north", "south"]
    wait(4s)
    expect Peers.running() == ["north"]
    wait(16s)
    expect Peers.running() == ["north"]
    wait(4s)
    expect Peers.running().is_empty()
  })
}

test "both addresses are needed" {
  (given, missing) = each(("WEATHER_URL", "BINS_URL"), ("BINS_URL", "WEATHER_URL"))
  scenarios.run(main, autostart: false, () => {
    run = run_command("{given}=https://farm.example {limits}")
    expect run.exit_code == 2 and run.stderr == "aerate: {missing} isn't set\n"
  })
}

test "a humidity limit of 100 is allowed" {
  scenarios.run(main, autostart: false, () => {
    run = run_command("--max-humidity 100 --min-cooling 5")
    expect run.exit_code == 2 and run.stdout.is_empty() and run.stderr.contains("WEATHER_URL")
  })
}

test "--min-air may be at either end of its range" {
  coldest = each("-100", "100")
  scenarios.run(main, autostart: false, () => {
    run = run_command("{limits} --min-air {coldest}")
    expect run.exit_code == 2 and run.stdout.is_empty() and run.stderr.contains("WEATHER_URL")
  })
}

test "the token goes to the bin service and nowhere else" {
  on_the_farm(() => {
    Peers.max_age = 15m
    since = checkpoint()
    _ = start_command("BINS_TOKEN=placeholder-token {limits}")
    wait(41s)
    expect since.outgoing_calls("POST /switch")[0].header("authorization")
      == "Bearer placeholder-token"
    expect since.places_reached("placeholder-token") == [:peer("bins")]
  })
}

test "a very long time is safe for any option" {
  option =
    each("--start-delay", "--min-run", "--max-age", "--timeout", "--max-age 200000000h --poll")
  on_the_farm(() => {
    Peers.max_age = 15m
    process = start_command("{limits} {option} 100000000h")
    wait(46s)
    Peers.switch_on_by_hand("shed")

    // With such a timeout, it goes on watching for a start from an earlier run.
    exit_code: Int? = if option == "--timeout" { none } else { 0 }
    expect stop(process, 10s) == exit_code and Peers.running().is_empty()
  })
}
