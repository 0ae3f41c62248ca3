#!/usr/bin/env python3
# Holds up the built program, $PROGRAM, while B is queued and its gap ends. A fault that's waiting
# has to be heard before B is switched on, and a flood mustn't keep B waiting for good.
import fcntl
import json
import os
import signal
import subprocess
import threading
import time

signal.alarm(100)  # Ends this script, and so the program's input, if a line never comes.

minimums = {"min_run_seconds": 0, "min_rest_seconds": 0}
with open("plant.json", "w") as file:
    json.dump({
        "staging": {"start_above_percent": 90, "start_delay_seconds": 0.1, "start_gap_seconds": 1,
                    "stop_below_percent": 70, "stop_delay_seconds": 60},
        "timeouts": {"retry_seconds": 30, "answer_seconds": 60,
                     "flow_seconds": 60, "run_down_seconds": 60},
        "units": [{"name": name, "capacity_kw": 1000, **minimums} for name in "AB"],
    }, file)

READING = b"demand 1700\n"


# Returns the first command that B gets once it's queued. `last` is sent with B's flow_confirmed.
def command_after(hold_up, last=b""):
    program = subprocess.Popen([os.environ["PROGRAM"], "plant.json"], bufsize=0,
                               stdin=subprocess.PIPE, stdout=subprocess.PIPE)
    lines = open(program.stdout.fileno(), closefd=False)

    def next_for_b():
        return next(line.split() for line in lines if line.startswith("command B"))

    def reports(unit, first, *answers):
        return "".join(f"report {unit} {first + at} {answer}\n"
                       for at, answer in enumerate(answers)).encode()

    try:
        check = int(next_for_b()[2])
        program.stdin.write(reports("A", check, "found_off") + reports("B", check, "found_off"))
        program.stdin.write(READING)
        assert next_for_b()[3] == "open_valve"
        flow = ["valve_open", "pump_running", "flow_confirmed"]
        program.stdin.write(reports("A", check + 1, *flow) + reports("B", check + 1, *flow) + last)
        assert [next_for_b()[3], next_for_b()[3]] == ["start_pump", "confirm_flow"]
        hold_up(program)
        return next_for_b()[3]
    finally:
        program.kill()
        program.wait()


def pause(text, sent=None):
    def hold_up(program):
        program.send_signal(signal.SIGSTOP)
        # Only Linux can make a pipe hold more than the program reads at once.
        room = 4096
        if hasattr(fcntl, "F_SETPIPE_SZ"):
            room = fcntl.fcntl(program.stdin, fcntl.F_SETPIPE_SZ, 1 << 20) - (1 << 14)
        program.stdin.write(READING * (room // len(READING)) + text)
        if sent:
            program.send_signal(sent)
        time.sleep(1.2)
        program.send_signal(signal.SIGCONT)
    return hold_up


def leave_output_unread(program):
    program.stdin.write(READING + b"flow_lost B\n")
    time.sleep(1.2)


def flood(program):
    def write():
        try:
            while True:
                program.stdin.write(READING * 5000)
        except BrokenPipeError:
            pass

    threading.Thread(target=write, daemon=True).start()


assert command_after(pause(b"flow_lost B\n")) == "stop_chiller"
assert command_after(pause(b"", signal.SIGTERM)) == "stop_chiller"
assert command_after(pause(b"")) == "start_chiller"
# The complaints about these bad lines are more than a pipe holds.
assert command_after(leave_output_unread, b"?\n" * 10_000) == "stop_chiller"
assert command_after(flood) == "start_chiller"
