#!/usr/bin/env python3
# Has the built worker check and then follow a real plan file, in which 15,000 bins are cooled.
import os
import signal
import subprocess
import sys

sys.dont_write_bytecode = True
from farm import Farm
from harness import logged, wait_until, worker

port = int(os.environ["PORT"])

names = [f"bin-{n}" for n in range(15000)]
with open("plan.csv", "w", encoding="utf-8-sig", newline="\r\n") as plan:
    plan.write("bin,mode,target\n")
    plan.writelines(f"{name},,20\n" for name in names)
    plan.write("north,,15\nshed,off,\ndryer,manual,\n")
options = "--max-humidity 70 --min-cooling 5 --plan plan.csv --check-plan"
printed = subprocess.check_output([os.environ["PROGRAM"], *options.split()], timeout=30)
assert printed.count(b"\n") == 15004 and printed.endswith(b"\ndryer,manual,,70.00,5.00\n")

farm = Farm(port, {**dict.fromkeys(names, 20), "north": 18.5, "shed": 25, "dryer": 30})
farm.running = {"shed", "dryer"}
options = "--plan plan.csv --start-delay 1s --min-run 1s --poll 1s --timeout 3s"
with worker(farm, options) as process:
    wait_until(lambda: farm.running == {"north", "dryer"})
    farm.temperatures["north"] = 15
    wait_until(lambda: farm.running == {"dryer"})
    process.send_signal(signal.SIGTERM)
    assert process.wait(30) == 0, logged()[-2000:]
    switches = [switch[1:] for switch in farm.switches]
    assert switches == [("shed", False), ("north", True), ("north", False)], switches
    assert logged().endswith("all other fans are off\n"), logged()[-2000:]
