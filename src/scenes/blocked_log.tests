// Scenes of a log that can't be written.
import time
import unix
import server/scenarios { Peers, set_peer, wait }
import ../backlog { LogStream }
import ../fake_log { FakeLog }
import ./farm { Farm }
import ./setup { log_of, on_the_farm, run_two_fans, start_worker, stop, use_quick_farm }

with scenarios
with Peers = Farm {}, LogStream = FakeLog {}, unix.Process = unix.FakeProcess.new()

test "the fans follow the weather while the log is blocked" {
  on_the_farm(() => {
    use_quick_farm()
    process = start_worker()
    wait(7s)
    expect Peers.running() == ["north", "south"]
    LogStream.room = 0
    set_peer("weather", :status(503))
    wait(4s)
    Peers.humidity = 95.0
    set_peer("weather", :ok)
    wait(2s)
    expect Peers.running().is_empty()

    Peers.humidity = 55.0
    wait(4s)
    expect Peers.running() == ["north", "south"]
    expect stop(process, 1500ms) is none and Peers.running().is_empty()
    expect process.wait_for_exit(5s) == 0
  })
}

test "lines come out in order and with their own times, even if the log is freed after a shutdown" {
  is_freed_late = each(false, true)
  on_the_farm(() => {
    LogStream.room = 30  // It's blocked partway through a line.
    use_quick_farm()
    process = start_worker()
    wait(20s)
    if not is_freed_late {
      LogStream.room = Size.max_items()
      wait(300ms)
      expect log_of(process).size == 4
    }

    _ = stop(process, 4900ms)
    LogStream.room = Size.max_items()
    expect process.wait_for_exit(50ms) == 0
    expect log_of(process).filter(line => not line.contains("for the shutdown")) == [
      "fan north: queued",
      "fan south: queued",
      "fan north: started",
      "fan south: started",
      "shutting down",
      "all fans are off",
    ]

    times = process.stderr().lines().map(line => time.parse(line.cut(' ').0) else panic("no time"))

    // A start comes at the worker's first tick after it's due.
    expect 2990ms < times[2] - times[0] < 3260ms and 2490ms < times[3] - times[2] < 2760ms
  })
}

test "a shutdown that fails waits 5 s more for a blocked log, and still exits with 1" {
  on_the_farm(() => {
    process = run_two_fans()
    LogStream.room = 0
    set_peer("bins", :stall)
    expect stop(process, 12501ms) == 1
  })
}

test "a shutdown doesn't wait for a log that's closed" {
  on_the_farm(() => {
    process = run_two_fans()
    LogStream.is_closed = true
    expect stop(process, 1500ms) == 0 and Peers.running().is_empty()
  })
}
