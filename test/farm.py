"""Plays both services on one port, for run.py or to try the worker by hand:

    python3 test/farm.py 8080

It stops by itself after ten minutes.
"""
import datetime
import http.server
import json
import sys
import threading
import time


def clock():
    return datetime.datetime.now(datetime.timezone.utc)


class Farm(http.server.ThreadingHTTPServer):
    request_queue_size = 1024

    def __init__(self, port, temperatures):
        super().__init__(("127.0.0.1", port), Handler)
        self.temperatures = temperatures
        self.air_temperature = 8.5
        self.humidity = 55
        self.weather_status = 200
        self.running = set()
        self.switches = []  # (time, bin, on) for each fan that changed
        self.replies_to_lose = 0
        self.garbled = {}  # for a bin, the fields that are sent in place of its own
        self.report_delay = 0  # seconds on the way back
        self.order_delay = 0  # seconds on the way there
        self.lock = threading.Lock()
        threading.Thread(target=self.serve_forever, daemon=True).start()

    def listing(self):
        bins = {
            name: {"temperature": temperature, "age_seconds": 1, "fan_on": name in self.running}
            for name, temperature in self.temperatures.items()
        }
        for name, fields in self.garbled.items():
            bins[name].update(fields)
        return {"clock": clock().isoformat(), "bins": bins}

    def switch(self, order):
        name, on = order["bin"], order["on"]
        if name not in self.temperatures:
            return 404
        if clock() >= datetime.datetime.fromisoformat(order["before"].replace("Z", "+00:00")):
            return 409
        if on != (name in self.running):
            self.running ^= {name}
            self.switches.append((time.monotonic(), name, on))
        return 204


class Handler(http.server.BaseHTTPRequestHandler):
    def do_GET(self):
        farm = self.server
        with farm.lock:
            weather = {"temperature": farm.air_temperature, "humidity": farm.humidity, "age_seconds": 1}
            answer = farm.listing() if self.path == "/bins" else weather
        if self.path == "/bins":
            time.sleep(farm.report_delay)
        self.reply(200 if self.path == "/bins" else farm.weather_status, json.dumps(answer).encode())

    def do_POST(self):
        farm = self.server
        order = json.loads(self.rfile.read(int(self.headers["Content-Length"])))
        time.sleep(farm.order_delay)
        with farm.lock:
            status = farm.switch(order)
            if farm.replies_to_lose:
                farm.replies_to_lose -= 1
                return
        self.reply(status, b"")

    def reply(self, status, body):
        try:
            self.send_response(status)
            self.send_header("Content-Length", str(len(body)))
            self.end_headers()
            self.wfile.write(body)
        except ConnectionError:
            pass  # The worker hangs up on its polls when it's stopped.

    def log_message(self, *_):
        pass


if __name__ == "__main__":
    Farm(int(sys.argv[1]), {"north": 18.5, "south": 24, "shed": 11})
    time.sleep(600)
