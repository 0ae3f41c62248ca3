#!/usr/bin/env python3
# Floods the built program with lines that it skips, so that it never waits for input. Its timers
# and its signals have to work all the same.
import signal

from harness import Supervisor


def play(chatter):
    actions, notices = [], []
    with Supervisor("A", 100, start_delay=0.3, retry=0.3, flow_timeout=2) as supervisor:
        supervisor.send("demand 50\n")
        supervisor.flood(chatter * (512 // len(chatter)))
        for line in supervisor.lines:
            if line.startswith("command"):
                _, unit, number, action = line.split()
                actions.append(action)
                if action != "confirm_flow":  # A never gets flow.
                    supervisor.answer(unit, number, action)
            elif not line.startswith("error"):
                notices.append(line)
                if line == "alarm short_of_capacity":
                    supervisor.process.send_signal(signal.SIGTERM)

        assert supervisor.process.wait() == 0

    assert notices == ["alarm no_flow A", "alarm no_standby A", "alarm short_of_capacity",
                       "finished"], notices
    assert actions.count("confirm_flow") > 1, actions
    assert list(dict.fromkeys(actions)) == ["check", "open_valve", "start_pump", "confirm_flow",
                                            "stop_chiller", "stop_pump", "close_valve"], actions


play("\n")
play("demand -1\n")
