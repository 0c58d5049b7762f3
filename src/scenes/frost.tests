// Scenes of air that's below --min-air.
import unix
import server/scenarios { Peers, wait, write_file }
import ../backlog { LogStream }
import ../fake_log { FakeLog }
import ./farm { Farm }
import ./setup { log_of, on_the_farm, start_worker, use_planned_farm, use_quick_farm }

with scenarios
with Peers = Farm {}, LogStream = FakeLog {}, unix.Process = unix.FakeProcess.new()

// The quick farm, with a minimum run of 4 s and no air below -2 °C.
fn use_winter_farm(air_temperature: F64) {
  use_quick_farm()
  Peers.min_run = 4s
  Peers.min_air = -2.0
  Peers.air_temperature = air_temperature
}

test "no fan gets an order until the air is at --min-air, with or without a plan" {
  options = each("", "--plan plan.csv")
  on_the_farm(() => {
    write_file("plan.csv", "bin,mode,target\nnorth,auto,-5\nsouth,auto,-5\n")
    use_winter_farm(-2.01)
    process = start_worker(options)
    wait(10s)
    expect Peers.ordered.is_empty()
    expect log_of(process)
      == ["fan north: idle, as the air is too cold", "fan south: idle, as the air is too cold"]

    Peers.air_temperature = -2.0
    wait(4s)
    expect Peers.starts == ["north", "south"]
  })
}

test "the queued starts are canceled when the air gets too cold" {
  on_the_farm(() => {
    use_winter_farm(2.0)
    process = start_worker()
    wait(1s)
    Peers.air_temperature = -3.0
    wait(10s)
    expect Peers.ordered.is_empty()
    expect log_of(process) == [
      "fan north: queued",
      "fan south: queued",
      "fan north: start canceled, as the air is too cold",
      "fan south: start canceled, as the air is too cold",
    ]
  })
}

test "fans that have had their minimum run stop as soon as the air is too cold" {
  on_the_farm(() => {
    use_winter_farm(2.0)
    process = start_worker()
    wait(16s)
    expect Peers.running() == ["north", "south"]
    Peers.air_temperature = -2.01
    wait(2s)
    expect Peers.running().is_empty()
    for id in ["north", "south"] {
      expect log_of(process).has("fan {id}: stopped, as the air is too cold")
    }

    Peers.air_temperature = -2.0
    wait(4s)
    expect Peers.starts == ["north", "south", "north", "south"]
  })
}

test "a fan that has just started gets its minimum run, even in air that's too cold" {
  on_the_farm(() => {
    use_winter_farm(2.0)
    process = start_worker()
    wait(3100ms)
    Peers.air_temperature = -30.0
    wait(3900ms)
    expect Peers.running() == ["north"]
    wait(1s)
    expect Peers.starts == ["north"] and Peers.running().is_empty()
    expect log_of(process).last() == "fan north: stopped, as the air is too cold"
  })
}

test "air that's too humid as well as too cold is logged as too humid" {
  on_the_farm(() => {
    use_winter_farm(-30.0)
    process = start_worker()
    Peers.humidity = 95.0
    wait(10s)
    Peers.humidity = 55.0
    wait(10s)
    expect Peers.ordered.is_empty()
    expect log_of(process).filter(line => line.contains("north"))
      == ["fan north: idle, as the air is too humid", "fan north: idle, as the air is too cold"]
  })
}

test "without --min-air, no air is too cold" {
  on_the_farm(() => {
    use_quick_farm()
    Peers.min_run = 4s
    Peers.air_temperature = -30.0
    _ = start_worker()
    wait(6s)
    expect Peers.starts == ["north", "south"]
  })
}

test "air that's too cold stops a bin with limits of its own, and leaves a manual fan alone" {
  on_the_farm(() => {
    use_planned_farm()
    Peers.min_air = -2.0
    process = start_worker("--plan plan.csv")
    wait(7s)
    Peers.switch_on_by_hand("dryer")
    wait(5s)
    expect Peers.running() == ["north", "south", "dryer"]
    Peers.air_temperature = -2.01
    wait(10s)
    expect Peers.running() == ["dryer"]
    expect log_of(process).filter(line => line.contains("too cold")).sorted() == [
      "fan north: stopped, as the air is too cold",
      "fan south: stopped, as the air is too cold",
    ]
  })
}
