#!/usr/bin/env python3
# Plays the equipment for the built program, $PROGRAM, with the real clock and real signals.
import json
import os
import signal
import subprocess

signal.alarm(60)  # Ends this script, and so the program's input, if a line never comes.

minimums = {"min_run_seconds": 0, "min_rest_seconds": 0}
with open("plant.json", "w") as file:
    json.dump({
        "staging": {"start_above_percent": 90, "start_delay_seconds": 0.3,
                    "stop_below_percent": 70, "stop_delay_seconds": 0.3},
        "timeouts": {"retry_seconds": 0.3, "answer_seconds": 60,
                     "flow_seconds": 3, "run_down_seconds": 60},
        "units": [{"name": name, "capacity_kw": 100, **minimums} for name in "ABC"],
    }, file)

ANSWERS = {
    "check": "found_off", "open_valve": "valve_open", "start_pump": "pump_running",
    "confirm_flow": "flow_confirmed", "start_chiller": "chiller_running",
    "stop_chiller": "run_down", "stop_pump": "pump_stopped", "close_valve": "valve_closed",
}

program = subprocess.Popen([os.environ["PROGRAM"], "plant.json"], text=True, bufsize=1,
                           stdin=subprocess.PIPE, stdout=subprocess.PIPE)
actions = {name: {} for name in "ABC"}  # by command number
notices = []
answered = set()
more_signals = [signal.SIGQUIT, signal.SIGHUP, signal.SIGINT, signal.SIGINT]

for line in program.stdout:
    if not line.startswith("command"):
        notices.append(line.strip())
        continue

    _, unit, number, action = line.split()
    actions[unit][number] = action
    if (unit, action) == ("A", "confirm_flow"):
        continue  # A never gets flow.
    if (unit, action) == ("B", "stop_chiller") and more_signals:
        program.send_signal(more_signals.pop())  # B is slow, and the operator is impatient.
        continue
    if (unit, action) == ("B", "stop_pump"):
        assert not more_signals, "B's pump was stopped before its chiller ran down"

    if (unit, number) not in answered:
        answered.add((unit, number))
        print("report", unit, number, ANSWERS[action], file=program.stdin)
        if (unit, action) == ("C", "check"):
            print("demand 150", file=program.stdin)
        if (unit, action) == ("C", "start_chiller"):
            program.send_signal(signal.SIGTERM)

assert program.wait() == 0
assert notices == ["alarm no_flow A", "standby C replaces A", "finished"], notices
everything = list(ANSWERS)
assert list(actions["A"].values()) == [a for a in everything if a != "start_chiller"], actions
assert list(actions["B"].values()) == list(actions["C"].values()) == everything, actions
