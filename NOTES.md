# Notes

## Open questions
None.

## Rules that must always hold
1. A pump never stops, and its valve never closes, until its chiller has reported that it has run down. That holds when quitting too, and an old report doesn't count, even one from before a restart. The supervisor only says that it has finished when every chiller, pump and valve is off.
2. A chiller is only switched on after its valve has opened, its pump has started and flow has been confirmed, in that order. No confirmation from before a loss of flow ever counts.
3. Chillers are never cycled, even during a handover. A brief swing in demand never starts or stops one, even if the supervisor is held up during it. Each always gets its minimum rest, and gets its minimum run unless it fails or the supervisor quits.
4. A unit whose flow fails is backed out, and an eligible standby takes its place, or an alarm says that none is left. A unit that fails in any way while the meter is silent still gets that standby or that alarm.
5. A command is repeated until it's answered or the unit is backed out, and one slow unit never holds up another. Retries and timeouts keep going whatever the input is doing, and `flow_lost` makes at most one command early in each step.
6. With `max_reading_age_seconds`, no chiller starts or stops for demand or for a handover unless fresh readings covered the whole delay, and a silent meter always raises its alarm, until the supervisor quits.
7. No trip goes without an alarm, unless one has been raised for that unit's trip since its last reset.
8. A disabled unit never begins a start. When `out_of_service` is said, the unit's chiller, pump and valve are all off, and it gets no command until it's enabled or the supervisor is restarted.
9. A handover never stops a chiller before the others that are running carry the load.
10. With `start_gap_seconds`, no two chillers are switched on less than the gap apart.
11. A queued unit waits only for the gap, for those queued before it and, on the real clock, for up to 1 MiB of input that's already waiting. It isn't switched on after a hold-up while its fault is waiting within that 1 MiB.
12. Demand that stays mostly unmet always brings an alarm, until the supervisor quits. It's `unmet_demand`, unless `short_of_capacity` or `no_reading` stands.

## Other rules
Starting and stopping:
- A unit that's found running is kept running, and its minimum run begins then. One that's found off begins its minimum rest then, so a cold start waits for that. One that's found partway is shut down at once, and isn't locked out.
- A minimum rest begins when the valve has closed, even after a back-out.
- Any lasting demand above 0 starts the first unit, and the last one only stops at 0, even if it's disabled.
- A start isn't abandoned because demand has fallen.
- Except for a rotating unit's twin, a start doesn't skip a small unit that ranks first. It starts together with the large one that's needed, and may stop again after its minimum run.

Faults:
- `flow_lost` is ignored while a valve or a pump is awaited, and when the unit is idle.
- `tripped` locks a unit out in any state. A late stop raises its alarm even if the unit is locked out.
- `no_flow` and `flow_lost` are different kinds of fault, so one can follow the other during a lockout. The second fault brings no further standby.
- A back-out waits for run-down, even if the chiller never started. So if that chiller's controller is dead, its pump stays on, and an alarm calls the operator.
- A standby starts at once, and doesn't wait for lasting demand. A unit that becomes eligible after `no_standby` starts by the usual thresholds.

The meter and unmet demand:
- A reading that's exactly `max_reading_age_seconds` old has expired. A jump of the clock that expires it stages nothing, even if a delay would have ended first.
- `alarm no_reading` follows the units' own commands and alarms of that instant, and comes before any standby. If a reading is the first input after the last one expired, the alarm is raised and then cleared at once.
- Over a jump of the manual clock, the tally of unmet demand goes by the reading and the units from before it.

The start gap:
- A `start_chiller` that doesn't have to wait comes before that instant's retries and timeouts.
- On the real clock, a delayed `start_chiller` follows all that the waiting lines lead to, even `no_reading` or a standby. The end of the input, if it's waiting, keeps the unit from being switched on, as `quit` does.
- Units whose flow is confirmed in the same instant queue in the order of their reports.
- A gap runs its whole length, even if the chiller that began it fails.

Handovers:
- `no_relief` is decided after an input's cancellation and stops. So a unit whose rotation was just cancelled counts, and a disabled unit that was just stopped raises no alarm.
- A disabled unit that has raised `no_relief` gets no message when relief is found.
- If the other running units already carry the load, a rotating unit stops at once with no relief, and `rotating` is still said.
- With `--manual-clock`, only a line that's accepted is an input, so a rotation that follows another waits for the next one.

The channel and the clock:
- `status` shows the units as they were before that input's own decisions.
- A report that isn't the awaited answer is ignored silently.
- While the supervisor is paused, or its output's pipe is full, it reads nothing and sends nothing. Each such hold-up counts as a second at most, toward every delay, timeout, gap and minimum time, and toward a reading's age. So it can make a swing or an answer seem up to a second longer or later than it was.
- A jump of the manual clock is one instant, so it brings at most one retry for each unit.
- A second signal doesn't hurry a shutdown, and a unit that never answers keeps it waiting forever. SIGKILL ends the supervisor, and leaves the equipment as it is.
- If the input ends, each chiller that may be on is told once to stop, unless it has been already, and its pump and valve are left as they are.
