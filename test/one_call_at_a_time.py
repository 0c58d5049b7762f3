#!/usr/bin/env python3
# Runs the built worker, with the default timeout, against a real server that takes calls in turn.
import concurrent.futures
import http.server
import re
import signal
import subprocess
import sys
import time

sys.dont_write_bytecode = True
from farm import Farm
from harness import wait_until, worker


class SlowFarm(Farm):
    process_request = http.server.HTTPServer.process_request  # with no thread for each call

    def __init__(self, count, order_delay, dead=None):
        super().__init__(0, {f"bin-{n}": 20 for n in range(count)})
        self.running = set(self.temperatures)
        self.order_delay = order_delay
        self.dead = dead

    def switch(self, order):
        status = super().switch(order)
        if order["bin"] == self.dead and status == 204:
            self.running.add(self.dead)
            time.sleep(10)
            return 504
        return status


def rain(farm):
    weather = Farm(0, {})
    weather.humidity = 95
    began = time.monotonic()
    with worker(farm, "--min-run 1s", weather=weather):
        wait_until(lambda: not farm.running)
    assert time.monotonic() - began < 31, farm.switches


def shutdown(farm):
    with worker(farm, "", subprocess.PIPE, weather=Farm(0, {})) as process:
        assert b"found running" in process.stderr.readline()
        process.send_signal(signal.SIGTERM)
        log = process.communicate(timeout=35)[1].decode()

    dead = [farm.dead] if farm.dead else []
    assert list(farm.running) == re.findall("fan (.*): may still be running", log) == dead, log
    assert process.returncode == (1 if dead else 0), log


cases = [(event, SlowFarm(*size)) for event in [rain, shutdown] for size in [(10, 1), (24, 0.5)]]
cases += [(shutdown, SlowFarm(3, 0, dead=f"bin-{n}")) for n in range(3)]
with concurrent.futures.ThreadPoolExecutor(len(cases)) as pool:
    for run in [pool.submit(*case) for case in cases]:
        run.result()
