#!/usr/bin/env python3
# Plays the equipment for the built program, with the real clock and real signals.
import signal

from harness import ANSWERS, Supervisor

actions = {name: {} for name in "ABC"}  # by command number
notices = []
more_signals = [signal.SIGQUIT, signal.SIGHUP, signal.SIGINT, signal.SIGINT]

with Supervisor("ABC", 100, start_delay=0.3, stop_delay=0.3, retry=0.3,
                flow_timeout=3) as supervisor:
    for line in supervisor.lines:
        if not line.startswith("command"):
            notices.append(line)
            continue

        _, unit, number, action = line.split()
        actions[unit][number] = action
        if (unit, action) == ("A", "confirm_flow"):
            continue  # A never gets flow.
        if (unit, action) == ("B", "stop_chiller") and more_signals:
            # B is slow, and the operator is impatient.
            supervisor.process.send_signal(more_signals.pop())
            continue
        if (unit, action) == ("B", "stop_pump"):
            assert not more_signals, "B's pump was stopped before its chiller ran down"

        if supervisor.answer(unit, number, action):
            if (unit, action) == ("C", "check"):
                supervisor.send("demand 150\n")
            if (unit, action) == ("C", "start_chiller"):
                supervisor.process.send_signal(signal.SIGTERM)

    assert supervisor.process.wait() == 0

assert notices == ["alarm no_flow A", "standby C replaces A", "finished"], notices
everything = list(ANSWERS)
assert list(actions["A"].values()) == [a for a in everything if a != "start_chiller"], actions
assert list(actions["B"].values()) == list(actions["C"].values()) == everything, actions
