#!/usr/bin/env python3
# Holds up the built program while B is queued and its gap ends. A fault that's waiting has to be
# heard before B is switched on, and a flood mustn't keep B waiting for good.
import fcntl
import signal
import time

from harness import Supervisor

READING = "demand 1700\n"


def reports(unit, first, *answers):
    return "".join(f"report {unit} {first + at} {answer}\n" for at, answer in enumerate(answers))


# Returns the first command that B gets once it's queued. `last` is sent with B's flow_confirmed.
def command_after(hold_up, last=""):
    with Supervisor("AB", 1000, start_delay=0.1, start_gap=1) as supervisor:
        for_b = (line.split() for line in supervisor.lines if line.startswith("command B"))
        check = int(next(for_b)[2])
        supervisor.send(reports("A", check, "found_off") + reports("B", check, "found_off"))
        supervisor.send(READING)
        assert next(for_b)[3] == "open_valve"
        flow = ["valve_open", "pump_running", "flow_confirmed"]
        supervisor.send(reports("A", check + 1, *flow) + reports("B", check + 1, *flow) + last)
        assert [next(for_b)[3], next(for_b)[3]] == ["start_pump", "confirm_flow"]
        hold_up(supervisor)
        return next(for_b)[3]


def pause(text, sent=None):
    def hold_up(supervisor):
        process = supervisor.process
        process.send_signal(signal.SIGSTOP)
        # Only Linux can make a pipe hold more than the program reads at once.
        room = 4096
        if hasattr(fcntl, "F_SETPIPE_SZ"):
            room = fcntl.fcntl(process.stdin, fcntl.F_SETPIPE_SZ, 1 << 20) - (1 << 14)
        supervisor.send(READING * (room // len(READING)) + text)
        if sent:
            process.send_signal(sent)
        time.sleep(1.2)
        process.send_signal(signal.SIGCONT)
    return hold_up


def leave_output_unread(supervisor):
    supervisor.send(READING + "flow_lost B\n")
    time.sleep(1.2)


def flood(supervisor):
    supervisor.flood(READING * 5000)


assert command_after(pause("flow_lost B\n")) == "stop_chiller"
assert command_after(pause("", signal.SIGTERM)) == "stop_chiller"
assert command_after(pause("")) == "start_chiller"
# The complaints about these bad lines are more than a pipe holds.
assert command_after(leave_output_unread, "?\n" * 10_000) == "stop_chiller"
assert command_after(flood) == "start_chiller"
