#!/usr/bin/env python3
# Floods the built program, $PROGRAM, with lines that it skips, so that it never waits for input.
# Its timers and its signals have to work all the same.
import json
import os
import signal
import subprocess
import threading

signal.alarm(60)  # Ends this script, and so the program's input, if a line never comes.

with open("plant.json", "w") as file:
    json.dump({
        "staging": {"start_above_percent": 90, "start_delay_seconds": 0.3,
                    "stop_below_percent": 70, "stop_delay_seconds": 60},
        "timeouts": {"retry_seconds": 0.3, "answer_seconds": 60,
                     "flow_seconds": 2, "run_down_seconds": 60},
        "units": [{"name": "A", "capacity_kw": 100, "min_run_seconds": 0, "min_rest_seconds": 0}],
    }, file)

ANSWERS = {
    "check": "found_off", "open_valve": "valve_open", "start_pump": "pump_running",
    "stop_chiller": "run_down", "stop_pump": "pump_stopped", "close_valve": "valve_closed",
}


def play(chatter):
    program = subprocess.Popen([os.environ["PROGRAM"], "plant.json"], bufsize=0,
                               stdin=subprocess.PIPE, stdout=subprocess.PIPE)

    # A pipe doesn't split a write of up to 512 bytes, so the two writers' lines stay whole.
    def flood():
        try:
            while True:
                program.stdin.write(chatter * (512 // len(chatter)))
        except BrokenPipeError:
            pass

    program.stdin.write(b"demand 50\n")
    threading.Thread(target=flood, daemon=True).start()
    actions, notices, answered = [], [], set()
    for line in open(program.stdout.fileno(), closefd=False):
        if line.startswith("command"):
            _, unit, number, action = line.split()
            actions.append(action)
            if action in ANSWERS and number not in answered:
                answered.add(number)
                program.stdin.write(f"report {unit} {number} {ANSWERS[action]}\n".encode())
        elif not line.startswith("error"):
            notices.append(line.strip())
            if line == "alarm short_of_capacity\n":
                program.send_signal(signal.SIGTERM)

    assert program.wait() == 0
    assert notices == ["alarm no_flow A", "alarm no_standby A", "alarm short_of_capacity",
                       "finished"], notices
    assert actions.count("confirm_flow") > 1, actions
    assert list(dict.fromkeys(actions)) == ["check", "open_valve", "start_pump", "confirm_flow",
                                            "stop_chiller", "stop_pump", "close_valve"], actions


play(b"\n")
play(b"demand -1\n")
