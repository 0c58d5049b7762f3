#!/usr/bin/env python3
# Runs the built worker against farm.py, with real sockets, time and signals.
import os
import signal
import sys

sys.dont_write_bytecode = True
from farm import Farm
from harness import logged, wait_until, worker

port = int(os.environ["PORT"])


def a_day_on_the_farm():
    farm = Farm(port, {"north": 18.5, "south": 24, "shed": 11})
    farm.replies_to_lose = 1
    with worker(farm, "--start-delay 1s --min-run 3s --poll 200ms --timeout 1s") as process:
        wait_until(lambda: farm.running == {"north", "south"})
        farm.humidity = 95
        wait_until(lambda: not farm.running)
        starts = {name: at for at, name, on in farm.switches if on}
        stops = {name: at for at, name, on in farm.switches if not on}
        assert list(starts) == ["south", "north"] and starts["north"] - starts["south"] >= 1, starts
        assert all(stops[name] - starts[name] >= 3 for name in starts), farm.switches
        assert "fan south: start not confirmed" in logged(), logged()

        farm.humidity = 55
        wait_until(lambda: farm.running)
        process.send_signal(signal.SIGTERM)
        assert process.wait(30) == 0 and not farm.running, logged()


def far_more_bins_than_any_farm_has():
    farm = Farm(port + 1, {f"bin-{n}": 20 + n / 100 for n in range(5000)})
    farm.running = {f"bin-{n}" for n in range(500)}
    with worker(farm, "--start-delay 1s --poll 1s --timeout 3s") as process:
        wait_until(lambda: farm.switches)
        assert farm.switches[0][1:] == ("bin-4999", True), farm.switches
        process.send_signal(signal.SIGTERM)
        assert process.wait(30) == 0 and not farm.running, logged()[-2000:]


def broken_bins_on_a_slow_link():
    farm = Farm(port + 2, {"north": 18.5, "east": 24, "south": 24, "west": 24, "shed": 24})
    farm.garbled = {
        "east": {"temperature": "ERR"},
        "south": {"temperature": float("nan")},
        "west": {"age_seconds": 1.5},
        "shed": {"fan_on": None},
    }
    farm.running = {"shed"}
    farm.report_delay, farm.order_delay = 1.2, 1.0
    with worker(farm, "--start-delay 1s --poll 1s --timeout 2s") as process:
        wait_until(lambda: farm.switches)
        assert farm.running == {"north", "shed"}, farm.switches
        process.send_signal(signal.SIGTERM)
        assert process.wait(30) == 0 and not farm.running, logged()


def a_frost_on_a_huge_farm():
    farm = Farm(port + 3, {f"bin-{n}": 20 for n in range(15000)})
    farm.running = {f"bin-{n}" for n in range(500)}
    farm.air_temperature = -2
    with worker(farm, "--min-air -2 --start-delay 1m --min-run 1s --poll 1s --timeout 3s") as process:
        wait_until(lambda: ": queued" in logged())
        farm.air_temperature = -2.01
        wait_until(lambda: not farm.running)
        wait_until(lambda: "start canceled, as the air is too cold" in logged())
        process.send_signal(signal.SIGTERM)
        assert process.wait(30) == 0 and len(farm.switches) == 500, logged()[-2000:]


a_day_on_the_farm()
far_more_bins_than_any_farm_has()
broken_bins_on_a_slow_link()
a_frost_on_a_huge_farm()
