#!/usr/bin/env python3
# Leaves the output of the built program, $PROGRAM, unread for longer than the stop delay. Demand
# dips only for a moment meanwhile, so the chiller has to be left running.
import json
import os
import signal
import subprocess
import time

signal.alarm(60)  # Ends this script, and so the program's input, if a line never comes.

with open("plant.json", "w") as file:
    json.dump({
        "staging": {"start_above_percent": 90, "start_delay_seconds": 60,
                    "stop_below_percent": 70, "stop_delay_seconds": 4},
        "timeouts": {"retry_seconds": 30, "answer_seconds": 60,
                     "flow_seconds": 60, "run_down_seconds": 60},
        "units": [{"name": "A", "capacity_kw": 100, "min_run_seconds": 0, "min_rest_seconds": 0}],
    }, file)

program = subprocess.Popen([os.environ["PROGRAM"], "plant.json"], bufsize=0,
                           stdin=subprocess.PIPE, stdout=subprocess.PIPE)
number = program.stdout.readline().split()[2]

# The complaints about these bad lines are more than a pipe holds. Once they've begun to arrive,
# the dip has been read, and its end has to wait.
program.stdin.write(b"report A %s found_running\ndemand 0\n" % number + b"?\n" * 30_000)
assert program.stdout.readline().startswith(b"error")
program.stdin.write(b"demand 0\ndemand 50\nstatus\n")
time.sleep(5)

lines = (line for line in open(program.stdout.fileno(), closefd=False)
         if not line.startswith("error"))
first = next(lines)
program.kill()
program.wait()
assert first == "status A running\n", first
