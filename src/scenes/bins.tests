// Scenes of one bin that's broken or missing.
import unix
import server/scenarios { Behavior, Peers, checkpoint, set_peer_behavior, wait }
import ../backlog { LogStream }
import ../fake_log { FakeLog }
import ./farm { Farm, FarmBin, Mishap }
import ./setup {
  Milliseconds, log_of, named_as_running, on_the_farm, run_two_fans, start_worker, stop,
  use_quick_farm,
}

with scenarios
with Peers = Farm {}, LogStream = FakeLog {}, unix.Process = unix.FakeProcess.new()

// ## A broken bin

fn each_garbling() -> Mishap { each(Mishap.bad_temperature, :bad_age, :bad_fan_state) }

test "a bin with a garbled entry doesn't keep another's fan from starting, running or stopping" {
  garbling = each_garbling()
  on_the_farm(() => {
    Peers.befall("south", garbling)
    _ = start_worker()
    wait(15s)
    expect Peers.starts == ["north"]
    wait(3m)
    expect Peers.starts == ["north"] and Peers.running() == ["north"]

    Peers.humidity = 90.0
    wait(4s)
    expect Peers.running().is_empty()
  })
}

test "a fan whose entry is garbled gets its minimum run and is stopped, whoever started it" {
  garbling = each_garbling()
  on_the_farm(() => {
    _ = start_worker()
    wait(30s)
    Peers.switch_on_by_hand("shed")
    for id in ["south", "shed"] { Peers.befall(id, garbling) }
    wait(70s)
    expect Peers.running() == ["north"]
  })
}

test "a dead sensor's bare word only stops its own bin's fan" {
  word = each("nan", "-nan", "inf", "-INF")
  on_the_farm(() => {
    use_quick_farm()
    Peers.start_delay = 1s
    Peers.max_age = 3s
    Peers.bins["nan"] = FarmBin { temperature: 18.0 }
    process = start_worker()
    wait(6s)
    expect Peers.running() == ["north", "south", "nan"]
    Peers.bins["south"].garbled = ("temperature", "\"<{word}>\"")
    wait(12s)
    expect Peers.running() == ["north", "nan"]
    expect stop(process, 2s) == 0 and Peers.running().is_empty()
  })
}

// The mishaps that keep a fan from being started.
type Fault = Mishap where it is :bad_temperature | :bad_age | :bad_fan_state | :hanging | :removed

test "whatever is wrong with one bin and however slow the link, the others follow the weather" (
  fault: Fault,
  report_delay: Milliseconds,
  order_delay: Milliseconds,
) {
  set_time_limit(120s)
  is_left_on = fault is :hanging and each(false, true)
  on_the_farm(() => {
    Peers.report_delay = 1ms * report_delay
    set_peer_behavior("bins", Behavior { path: "/switch", response: :slow(1ms * order_delay) })
    Peers.bins["shed"].temperature = 30.0  // It's first in the queue.
    _ = start_worker()
    wait(5s)
    Peers.befall("shed", fault)
    if is_left_on { Peers.switch_on_by_hand("shed") }
    stuck: List<Text> = if is_left_on { ["shed"] } else { [] }
    wait(45s)
    expect Peers.running() == ["north", "south"] + stuck

    Peers.humidity = 90.0
    wait(70s)
    expect Peers.running() == stuck
  })
}

// ## Missing bins

test "a shutdown stops the fan of a bin that's left out, or says that it may be running" {
  is_refused = each(false, true)
  on_the_farm(() => {
    process = run_two_fans()
    Peers.bins["shed"].is_left_out = true
    if is_refused { Peers.befall("shed", :refusing) }
    wait(1s)
    Peers.switch_on_by_hand("shed")
    if is_refused {
      expect stop(process, 8s) == 1
      expect log_of(process).last() == "fan shed: may still be running"
    } else {
      expect stop(process, 8s) == 0 and Peers.running().is_empty()
    }
  })
}

test "a bin that's removed gets one stop, holds up no shutdown, and is used again if it returns" {
  (id, line) = each(
    ("south", "fan south: its bin is gone, and it was last known to be running"),
    ("shed", "fan shed: its bin is gone"),
  )
  does_return = each(false, true)
  on_the_farm(() => {
    process = run_two_fans()
    since = checkpoint()
    _ = Peers.bins.swap_remove(id)
    wait(10s)
    expect since.outgoing_calls("POST /switch").size == 1

    if does_return {
      Peers.bins[id] = FarmBin { temperature: 18.0 }
      wait(1s)
      expect Peers.running().has(id)
    }

    code = if id == "south" and not does_return { 1 } else { 0 }
    expect stop(process, 2s) == code and Peers.running().is_empty()
    expect log_of(process).filter(logged => logged.contains("gone")) == [line]
  })
}

test "a shutdown names the gone bins whose fans were running, and doesn't wait for them" {
  were_running = each(true, false)
  on_the_farm(() => {
    process = run_two_fans()
    if not were_running { Peers.humidity = 95.0 }
    wait(3s)
    for id in Peers.bins.keys() {
      Peers.bins[id].is_left_out = true
      Peers.bins[id].refusal = 404
    }

    wait(3s)
    expect log_of(process).count(line => line.contains("its bin is gone")) == 3
    since = checkpoint()
    if were_running {
      expect stop(process, 100ms) == 1 and named_as_running(process).sorted() == ["north", "south"]
    } else {
      expect stop(process, 100ms) == 0
    }

    expect log_of(process).has("all fans are off") != were_running
    expect since.outgoing_calls("POST /switch").is_empty()
  })
}

test "a shutdown doesn't trust an earlier stop of a fan that no report can speak for" {
  mishap = each(Mishap.left_out, :bad_fan_state)
  on_the_farm(() => {
    process = run_two_fans()
    Peers.befall("shed", mishap)
    wait_for_next_order()
    Peers.switch_on_by_hand("shed")
    expect stop(process, 8s) == 0 and Peers.running().is_empty()
  })
}

test "a 404 for a bin that's listed confirms nothing" {
  on_the_farm(() => {
    process = run_two_fans()
    for id in ["north", "south"] { Peers.bins[id].refusal = 404 }
    expect stop(process, 8s) == 1
    expect log_of(process).last_items(2)
      == ["fan north: may still be running", "fan south: may still be running"]
  })
}

// The mishaps that bear on whether a fan is known to be off.
type FanMishap = Mishap where it is not :bad_temperature | :bad_age | :hanging
type Mishaps = List<(FanMishap, Milliseconds)> where it.size <= 8

// Each mishap is followed by a pause, and `nothing` lasts until the worker's next order.
fn play(id: Str, mishaps: Mishaps) {
  for (mishap, pause) in mishaps {
    Peers.befall(id, mishap)
    if mishap is :nothing and Peers.bins.has(id) { wait_for_next_order() }

    // A bin that comes back has to be reported before the worker can know of it.
    wait(1ms * pause / 4 + if mishap is :restored { 400ms } else { 0s })
  }
}

fn wait_for_next_order() {
  since = checkpoint()
  for _ in 0..100 {
    if since.outgoing_calls("POST /switch").is_empty() { wait(50ms) }
  }
}

test "whatever becomes of a bin, a shutdown stops every fan that it can, and names the rest" (
  mishaps: Mishaps,
) {
  set_time_limit(120s)
  id = each("south", "shed")
  is_started_last = each(false, true)
  on_the_farm(() => {
    process = run_two_fans()
    play(id, mishaps)
    if is_started_last and Peers.bins.has(id) { Peers.switch_on_by_hand(id) }

    // A start by hand that no report shows gets no minimum run.
    Peers.short_runs.retain(stopped => stopped != id)
    code = stop(process, 8s)
    expect Peers.running().all(running => running == id)
    expect (code, log_of(process).last()) == (0, "all fans are off")
      or (code, log_of(process).last()) == (1, "fan {id}: may still be running")

    bin = Peers.bins.get(id) else {
      gone = log_of(process).filter(line => line.starts_with("fan {id}: its bin is gone"))
      expect (code == 1) == gone[gone.size - 1].ends_with("last known to be running")
      return
    }

    // A stuck fan that the reports don't show is the only one that can be missed.
    is_running = bin.running_since is not none
    if bin.refusal is none {
      expect not is_running or bin.stops_to_ignore > 0
      expect (code == 1) == (is_running and not bin.is_left_out and bin.garbled is none)
    } else if is_running {
      expect code == 1
    }
  })
}
