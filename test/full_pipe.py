#!/usr/bin/env python3
# Leaves the built program's output unread for longer than the stop delay. Demand dips only for a
# moment meanwhile, so the chiller has to be left running.
import time

from harness import Supervisor

with Supervisor("A", 100, stop_delay=4) as supervisor:
    number = next(supervisor.lines).split()[2]

    # The complaints about these bad lines are more than a pipe holds. Once they've begun to arrive,
    # the dip has been read, and its end has to wait.
    supervisor.send(f"report A {number} found_running\ndemand 0\n" + "?\n" * 30_000)
    assert next(supervisor.lines).startswith("error")
    supervisor.send("demand 0\ndemand 50\nstatus\n")
    time.sleep(5)

    first = next(line for line in supervisor.lines if not line.startswith("error"))
    assert first == "status A running", first
