# Reviews

## 2027-01-06, at eb9770e (after the start gap)
**No bug was found.**

### What was tried
All of it was on the built program.
- The gap: a microsecond before its end and at it, 600 fractional gaps, jumps of the clock, bad and extreme settings, and a switch-on in the same instant as a retry, a timeout, `no_reading` and a standby.
- A queued unit that loses flow, is disabled, gets early or repeated reports, or meets `quit`, a signal or the end of the input.
- 3,000 random sessions of about 700 inputs, with up to six units, faults, handovers and a silent meter. Every line matched a throwaway model of README.md and NOTES.md. It was written after reading the code, so the two could share a misreading.
- On the real clock: each signal, a pause, a slow reader, a full pipe, and the output piped into the input.
- Units named `quit`, `status`, `1` and `-`, CR LF, bad UTF-8, a line of 3 MB and one cut short. A queue of 3,000 units replayed in 1.3 s.

### For the owner to decide
Each of these follows README.md or NOTES.md, but could hurt. The worst come first. Units are of 1,000 kW.

1. **A queued unit that's disabled is still switched on.** With a gap of 600 s, `disable C` at 10 s was followed by C's `start_chiller` at 610 s. It then has its minimum run, so `out_of_service` waits for both. Should `disable` back a queued unit out?
2. **A queued unit is switched on after the need has gone.** With the same gap, three units started, and demand fell to 0 at 10 s. A was stopped for that at 30 s. C was still switched on at 610 s and, having no minimum run, was stopped as soon as it reported running. B was still queued. Should lasting low demand empty the queue?
3. **A standby can wait for a whole gap with nothing cooling.** A was switched on at 10 s and tripped at once. `standby B replaces A` was said, but B stayed queued until 610 s, with no `short_of_capacity`. The ticket asks for this. Like the first two, it only matters with a long gap, and the setting has no useful upper limit.
4. **A hold-up in the output brings starts closer.** With the pipe full for 4 s as A's `start_chiller` was written, B's followed it after 2 s with a gap of 3 s, and after 3 ms with a gap of 1 s. NOTES.md allows that second, but the ticket's "Must hold" doesn't. Filling the pipe took 1 MiB of unread output. A reader that merely stalls is likelier: after 4.5 s, with a gap of 2 s, it got three `start_chiller`s together. Should a gap also wait for the last chiller's answer?
5. **A restart forgets the gap, lockouts and `disable`.** With a gap of 600 s, a new run that found A running switched B on 10 s later, however lately A had been switched on. It also starts any unit that's found off, even one that's being worked on, unless it's disabled again in time. Should these be saved?
6. **After a pause, a chiller can be switched on with its `flow_lost` waiting.** B was queued, with a gap of 1 s. The supervisor was paused for 1.6 s, and `demand 1700` and then `flow_lost B` were sent. On resuming, it sent B's `start_chiller` and then backed B out. With `flow_lost B` alone, B wasn't switched on. This needs the pause to begin in a gap's last second. Should waiting lines be handled before a switch-on?
7. **Without `max_reading_age_seconds`, a dead meter can stop the plant.** One `demand 0` and then silence stopped both chillers after the stop delay, with no alarm. Should the setting be required?
8. **A loss of flow at startup raises no alarm.** `flow_lost A` during its check, and then `found_partway`, shut A down with no alarm, lockout or standby. Should that be a fault?
