#!/usr/bin/env python3
# Runs the built worker with a log that can't be written, on real pipes and terminals.
import concurrent.futures
import contextlib
import os
import pty
import signal
import sys
import time

sys.dont_write_bytecode = True
from farm import Farm
from harness import wait_until, worker

options = "--start-delay 2s --timeout 500ms --poll 300ms --min-run 2s"


# Each kind of log is the descriptor to write to, and a function that blocks it.
def full_pipe():
    _reader, writer = os.pipe()

    def fill():
        os.set_blocking(writer, False)
        with contextlib.suppress(BlockingIOError):
            while True:
                os.write(writer, b"\n")
        os.set_blocking(writer, True)

    return writer, fill


def terminal_with_ctrl_s():
    keyboard, screen = pty.openpty()
    return screen, lambda: os.write(keyboard, b"\x13")


def closed_pipe():
    reader, writer = os.pipe()
    return writer, lambda: os.close(reader)


def the_fans_follow_the_weather(kind_of_log):
    stderr, block = kind_of_log()
    farm = Farm(0, {"north": 20, "south": 18})
    with worker(farm, options, stderr) as process:
        wait_until(lambda: farm.running == {"north", "south"})
        block()
        farm.weather_status = 503
        time.sleep(4)
        farm.humidity, farm.weather_status = 95, 200
        wait_until(lambda: not farm.running)

        farm.humidity = 55
        wait_until(lambda: farm.running == {"north", "south"})
        first, second = [at for at, _, on in farm.switches if on][2:]
        assert second - first >= 2, farm.switches

        process.send_signal(signal.SIGTERM)
        assert process.wait(12) == 0 and not farm.running


def more_lines_than_can_wait():
    reader, writer = os.pipe()
    farm = Farm(0, {f"bin-{n}": 20 for n in range(15000)})
    with worker(farm, "--start-delay 1s --timeout 3s", writer) as process, open(reader) as log:
        os.close(writer)
        wait_until(lambda: farm.running)
        process.send_signal(signal.SIGTERM)
        wait_until(lambda: not farm.running)
        lines = [line.split(" ", 1)[1] for line in log.read().splitlines()]
        assert process.wait(30) == 0

    # Every line is there or is counted: one for each bin, one for the start and three for the shutdown.
    [gap] = [at for at, line in enumerate(lines) if "dropped" in line]
    assert gap > 10000 and lines[:gap] == [f"fan bin-{n}: queued" for n in range(gap)]
    assert gap + int(lines[gap].split()[-1]) + len(lines[gap + 1 :]) == 15000 + 4, lines[gap:]


with concurrent.futures.ThreadPoolExecutor() as pool:
    list(pool.map(the_fans_follow_the_weather, [full_pipe, terminal_with_ctrl_s, closed_pipe]))
more_lines_than_can_wait()
