"""Runs the built worker for the scripts in this folder."""
import contextlib
import os
import subprocess
import time


@contextlib.contextmanager
def worker(farm, options, stderr=None, weather=None):
    """The log goes to worker.log, unless stderr is given. Another farm may play the weather."""
    command = [os.environ["PROGRAM"], "--max-humidity", "70", "--min-cooling", "5", *options.split()]
    env = {
        **os.environ,
        "WEATHER_URL": f"http://127.0.0.1:{(weather or farm).server_port}",
        "BINS_URL": f"http://127.0.0.1:{farm.server_port}",
    }
    with open("worker.log", "w") as log:
        process = subprocess.Popen(command, env=env, stderr=stderr or log)
    try:
        yield process
    finally:
        process.kill()
        process.wait()


def logged():
    with open("worker.log") as log:
        return log.read()


def wait_until(condition):
    deadline = time.monotonic() + 40
    while not condition():
        assert time.monotonic() < deadline, logged()[-2000:]
        time.sleep(0.05)
