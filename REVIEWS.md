# Reviews

## 2027-01-06, at eb9770e (after the start gap)
**No bug was found.**

### What was tried
All of it was on the built program.
- The gap: a microsecond before its end and at it, 600 fractional gaps, jumps of the clock, bad and extreme settings, and a switch-on in the same instant as a retry, a timeout, `no_reading` and a standby.
- A queued unit that loses flow, is disabled, gets early or repeated reports, or meets `quit`, a signal or the end of the input.
- 3,000 random sessions of about 700 inputs, with up to six units, faults, handovers and a silent meter. Every line matched a throwaway model of README.md and NOTES.md. It was written after reading the code, so the two could share a misreading.
- On the real clock: each signal, a pause, a slow reader, a full pipe, and the output piped into the input.
- Units named `quit`, `status`, `1` and `-`, CR LF, bad UTF-8, a line of 3 MB and one cut short. A queue of 3,000 units replayed in 1.3 s.

### For the owner to decide
Each of these follows README.md or NOTES.md, but could hurt. The worst come first. Units are of 1,000 kW.

1. **A queued unit that's disabled is still switched on.** With a gap of 600 s, `disable C` at 10 s was followed by C's `start_chiller` at 610 s. It then has its minimum run, so `out_of_service` waits for both. Should `disable` back a queued unit out?
2. **A queued unit is switched on after the need has gone.** With the same gap, three units started, and demand fell to 0 at 10 s. A was stopped for that at 30 s. C was still switched on at 610 s and, having no minimum run, was stopped as soon as it reported running. B was still queued. Should lasting low demand empty the queue?
3. **A standby can wait for a whole gap with nothing cooling.** A was switched on at 10 s and tripped at once. `standby B replaces A` was said, but B stayed queued until 610 s, with no `short_of_capacity`. The ticket asks for this. Like the first two, it only matters with a long gap, and the setting has no useful upper limit.
4. **A hold-up in the output brings starts closer.** With the pipe full for 4 s as A's `start_chiller` was written, B's followed it after 2 s with a gap of 3 s, and after 3 ms with a gap of 1 s. NOTES.md allows that second, but the ticket's "Must hold" doesn't. Filling the pipe took 1 MiB of unread output. A reader that merely stalls is likelier: after 4.5 s, with a gap of 2 s, it got three `start_chiller`s together. Should a gap also wait for the last chiller's answer?
5. **A restart forgets the gap, lockouts and `disable`.** With a gap of 600 s, a new run that found A running switched B on 10 s later, however lately A had been switched on. It also starts any unit that's found off, even one that's being worked on, unless it's disabled again in time. Should these be saved?
6. **After a pause, a chiller can be switched on with its `flow_lost` waiting.** B was queued, with a gap of 1 s. The supervisor was paused for 1.6 s, and `demand 1700` and then `flow_lost B` were sent. On resuming, it sent B's `start_chiller` and then backed B out. With `flow_lost B` alone, B wasn't switched on. This needs the pause to begin in a gap's last second. Should waiting lines be handled before a switch-on?
7. **Without `max_reading_age_seconds`, a dead meter can stop the plant.** One `demand 0` and then silence stopped both chillers after the stop delay, with no alarm. Should the setting be required?
8. **A loss of flow at startup raises no alarm.** `flow_lost A` during its check, and then `found_partway`, shut A down with no alarm, lockout or standby. Should that be a fault?

## 2027-01-06, at 0716834 (a second look, away from the gap)
**No bug was found.**

### What was tried
All of it was on the built program.
- 1,500 random plants of mixed sizes, each at three steady loads, with some units disabled. They were judged by the outcome, with no model. Each settled with the load carried or every enabled unit on, and 40 minutes of brief swings then brought no command.
- 30 days of rotation among two to six twins. The load was always carried, and run times stayed within 12 minutes of the allowed lead. A year of readings, one a second, took 31 s and under 3 MB.
- The channel as a socket (blocking or not, half closed, reset), as a raw terminal fed a byte at a time and then hung up, closed from the start, and on a full disk.
- 6,000 split lines and 900 signals, timed to land on a look at the timers, and a storm of 100,000 signals. No line or request to quit was lost. If SIGHUP is ignored at launch, as `nohup` does, it stays ignored, which README.md doesn't say.
- Configurations that were cut short, doubled or out of range, or had repeated or misspelled keys. Odd numbers and spaces in messages, and a message at the end of a line around the 1 MiB limit.

### For the owner to decide
Each of these follows README.md or NOTES.md, but could hurt. The worst come first, and the numbers go on from the last review's. The plant is example/plant.json, except as noted.

9. **A meter that keeps dropping out leaves the building uncooled, with no alarm.** Readings were 2,400 kW every 10 s, with one `demand 0` every two minutes. In 24 hours nothing started and nothing was said. With A running and dips to 900 kW, A was left alone with the load. Should demand that's mostly too high raise an alarm?
10. **A report that contradicts a unit's state is ignored silently.** With A running, `report A 1 run_down` and `report A 1 pump_stopped` brought nothing, and a day later `status` still said `running`. Nor did `report B 1 chiller_running` after `out_of_service B`. Units aren't checked after startup, so a chiller that's stopped at its own panel gets no standby unless the equipment sends `tripped` or `flow_lost`. Should units be checked again?
11. **A unit with no twin can end rotation.** With `rotate_after_seconds` of 3600, C's `priority` left out and a steady 400 kW, A handed over to B, and B to C at 11,400 s. C then ran for the rest of the week, and the twins never. With C ranked first and 600 kW, C was instead started at each rotation and stopped 15 minutes later, 13 starts in a day under a steady load. Should a rotation's relief be the twin?
12. **While the meter is silent, a failure gets just one try at a standby.** A tripped while the others were resting. After `no_reading` and `no_standby`, nothing ran for a day, though all three units were soon rested and A was reset. With B ranked last, a trip at 850 kW got only the 500 kW unit C, while B stayed idle. Should lost capacity be made up as units become free?
13. **Three minutes of unanswered commands lock out the whole plant.** As A began to start for 800 kW, the equipment stopped answering while the meter went on. A, B and C each got `valve_not_open` in turn, and then `no_standby` was raised. Answers came back, but nothing ran for the rest of the day, since each unit needs a `reset`. Should a standby wait while nothing answers?
14. **A rotation or a restart leaves no standby for a minimum rest.** With only A and B, the relief B tripped 10 s after A was rotated out, and nothing cooled for 590 s. The same followed when A tripped 10 s after a restart, since a unit that's found off rests anew. Both raised `no_standby`. Should a relief have to run for a while before the leaving unit stops?
15. **Two messages can mislead.** At 3,000 kW with every unit on, one `demand 0` said `cleared short_of_capacity`, and the alarm came back 130 s later. With only A and B at 800 kW, the disabled A tripped while its relief B was already running, and `no_standby A` was raised though B could carry the load. Should clearing wait for lasting demand, and should a relief count as the standby?
16. **Answering `confirm_flow` with `flow_lost` floods the channel.** Each one repeats the question at once, whatever `retry_seconds` is. A driver that answered so, for one unit on the real clock, got 981,422 commands in the 30 s before `no_flow`. One that sent `flow_lost` before each `found_off` never got past `check`. Should the repeat wait for the next retry?
