# chillers

Supervises a plant of chillers, each with its own valve and pump. It adds and removes units as cooling demand changes, brings in a standby when one fails, hands duty over for service and rotation, and shuts everything down in a safe order. It reads messages on standard input and writes them on standard output, so connect both to whatever drives the equipment.

    stet build
    tmp/main example/plant.json --manual-clock < example/day.txt

That replays a commented session, and prints example/day.out. Without `--manual-clock`, it uses the real clock.

## Configuration
See example/plant.json. Times are in seconds, and may have fractions. Only `max_reading_age_seconds`, `rotate_after_seconds`, `start_gap_seconds` and `priority` are optional.

| Setting | Meaning |
|-|-|
| `start_above_percent`, `start_delay_seconds` | Units start while demand has been above this share of the capacity that's running or starting, for the whole delay. |
| `stop_below_percent`, `stop_delay_seconds` | A unit stops if demand has been at or below this share of the other running units' capacity, for the whole delay. It has to be the lower share. |
| `max_reading_age_seconds` | **Recommended.** The meter is silent once this long has passed since its last accepted reading, or since startup. It has to be above 0 and less than both delays, and should be a few times the meter's interval. Without it readings never expire, so a meter that dies during a dip stops every chiller, with no alarm. |
| `rotate_after_seconds` | How much more run time than its twin a unit may have before it's rotated. It has to be above 0. Without it, or with `null`, nothing rotates. |
| `start_gap_seconds` | The least time between switching two chillers on. It has to be above 0. Without it, or with `null`, each is switched on as soon as its flow is confirmed. |
| `retry_seconds` | How often an unanswered command is repeated. It has to be less than each timeout. |
| `flow_seconds`, `run_down_seconds`, `answer_seconds` | The timeouts for `confirm_flow`, for `stop_chiller`, and for every other command. |
| `name`, `capacity_kw`, `min_run_seconds`, `min_rest_seconds`, `priority` | For each unit. |

The unit with the lowest `priority` (0 by default) starts first, then the one with the least run time, then the first in the file. A standby is chosen in the same way, from the units that are idle, rested, enabled and not locked out. Units stop in the opposite order.

While the meter is silent, no unit starts or stops for demand or for a handover. Sequences underway, retries, faults and quitting go on as usual. Both delays begin afresh from the next reading. Until readings cover a whole stop delay again, a unit on duty that fails always gets a standby or `no_standby`. Until they cover a whole start delay, `short_of_capacity` is neither raised nor cleared.

## Unmet demand
Demand is *unmet* while the latest reading is above the whole capacity of the units that are starting, queued or running, leaving or not. A meter that dips once in each start delay starts nothing, so the supervisor also keeps a tally of time, from 0 up to five start delays. It rises while demand is unmet, and otherwise falls equally fast.
- `alarm unmet_demand` is said once, when an input leaves the tally full and demand still unmet. `cleared unmet_demand` is said when the tally is back at 0. Both come just after `short_of_capacity` in the order of messages.
- Before the first reading, from the moment one expires, while `short_of_capacity` stands, and after `quit`, the tally stands still and neither is said.
- The alarm starts and stops nothing. **Demand that's met half the time may never raise it.**

## The start gap
A chiller is *switched on* when its `start_chiller` is first sent. With `start_gap_seconds`, that begins a gap for the whole plant, which ends at exactly its length. A retry begins none and isn't delayed, and a unit that's found running begins none.
- Valves and pumps still start together. Once its flow is confirmed, a unit is *queued*, even if it's a standby or a relief. As soon as no gap is underway, the unit that was queued first is switched on, with no second flow check.
- A queued unit counts as starting. So it's backed out if it trips or loses flow, and is shut down by `quit`, but it keeps its place if it's disabled or demand falls.
- Waiting has no timeout and uses no command number. `answer_seconds` counts from the switch-on.
- On the real clock, the lines and signals that are already waiting are handled before a queued unit is switched on, so a fault that was sent during a hold-up is heard first. **The limit is 1 MiB:** once that much has been read since the gap was found to be over, the unit is switched on even if more is waiting. A `start_chiller` that needn't wait still directly follows its `flow_confirmed`.
- A delayed `start_chiller` follows that instant's retries and timeouts, and comes before `no_reading` and any standby. A jump of the manual clock switches on one chiller at most, and the next gap counts from the new time.

**The gap spaces commands,** so one that's lost and retried can bring two real starts closer. So can one that's held up on its way. A gap doesn't survive a restart.

## Service and rotation
To work on a unit, send `disable UNIT` and wait for `out_of_service UNIT`. Its chiller, pump and valve are then off, and it gets no command until `enable UNIT`. A disabled unit can't start, though a start that's underway finishes. `reset` doesn't enable a unit, and `enable` doesn't end a lockout.

**Being disabled doesn't survive a restart.** A new run may start a unit that's being worked on, so send `disable UNIT` again at startup, before the first reading.

A unit is *leaving* while it's on duty and either disabled or rotating. Units *carry the load* if demand has been at or below the start share of their capacity for the whole stop delay.
- A leaving unit's capacity doesn't count toward starts, toward stopping a unit that isn't leaving, or toward doing without a standby. So its relief starts by the usual threshold. It still counts for `short_of_capacity`.
- It stops once it has had its minimum run and the other running units, leaving or not, carry the load. Leaving units stop before the others. They fail and quit like any other.
- If lasting demand calls for another unit and none can start, a disabled unit keeps running and raises `no_relief`. A rotating unit's rotation is cancelled, and it counts again.
- If demand keeps swinging across the other units' start threshold, a handover waits for as long as that lasts, and raises no alarm of its own.
- Enabling a disabled unit makes it count again, and doesn't abandon its relief's start. `enable` doesn't end a rotation.

A unit's *twin* has the same capacity and priority. A running unit is due once it has had its minimum run, and has run for at least `rotate_after_seconds` longer than a twin that can start. If no unit is leaving and the running units carry the load, the due unit that's first in the stopping order begins rotating. That ends silently when it goes off duty or is disabled.

While a unit is rotating, its twins that can start rank before all other units for starting, in their usual order. A standby is still picked by the usual ranking, and a disabled unit's twin gets no preference.

Each input decides standbys, then at most one new rotation, then starts, then any cancellation, then stops. `out_of_service`, `no_relief`, `rotating` and `rotation_cancelled` follow all its other messages but `finished`, in the order of the units in the configuration. Of those four, only `out_of_service` is said after `quit`.

## Messages
Each is one line of words, of at most 1 MiB. Blank lines, and those that begin with `#`, are skipped.

The supervisor sends `command UNIT NUMBER ACTION`, and the equipment sends `report UNIT NUMBER ANSWER` once that's done. A retry has the same number, except after a loss of flow, and only an answer to a unit's latest command counts. Each run counts up from a random number of at most a billion, so that a report to an earlier run won't match. With `--manual-clock`, it counts from 1. Commands may be lost, but the equipment has to carry out those that arrive in order.

| Action | Answer | Alarm if it's late |
|-|-|-|
| `check`, at startup | `found_off` (run down, pump off and valve closed), `found_running` (all on, with flow) or `found_partway` | `no_answer` |
| `open_valve` | `valve_open` | `valve_not_open` |
| `start_pump` | `pump_running` | `pump_not_running` |
| `confirm_flow` | `flow_confirmed` | `no_flow` |
| `start_chiller` | `chiller_running` | `chiller_not_running` |
| `stop_chiller` | `run_down` | `not_run_down` |
| `stop_pump` | `pump_stopped` | `pump_not_stopped` |
| `close_valve` | `valve_closed` | `valve_not_closed` |

If one of the four steps of a start is late, the unit is backed out by the three steps of a stop, and locked out. Any other step is retried until it's answered.

The first `flow_lost` during a `check` or a `confirm_flow` asks again at once, under the next number. After a later one, the question waits for its next retry, which then takes the next number. Until then `flow_confirmed` and `found_running` are ignored, but `found_off` and `found_partway` count. The step's deadline stays.

| Other input | Meaning |
|-|-|
| `demand KW` | The demand from now on, such as `1600` or `1612.5`. It's rounded to the nearest whole kW, with a half going up, and then has to be at most 4294967295. A sign, an exponent or a point without digits on both sides is refused. |
| `flow_lost UNIT`, `tripped UNIT` | Flow has stopped, or the chiller has a fault. A running unit is backed out and locked out. Each kind of fault raises its alarm once during a lockout. **A chiller that's stopped at its own panel has to be reported as `tripped`,** or it still counts as running. |
| `reset UNIT` | Ends a lockout, so that each kind of fault can raise its alarm again. |
| `disable UNIT`, `enable UNIT` | Takes a unit out of service by a handover, or puts it back. Repeating either changes nothing. |
| `status` | Asks for each unit's state. |
| `time SECONDS` | With `--manual-clock`, sets the time since startup. |
| `quit` | Shuts every unit down, and then exits. So do SIGTERM, SIGINT, SIGHUP and SIGQUIT. But a SIGHUP that's ignored at launch, as under `nohup`, stays ignored. |

| Other output | Meaning |
|-|-|
| `alarm KIND UNIT` | One of the alarms above, or `flow_lost` or `tripped`. |
| `standby UNIT replaces UNIT`, `alarm no_standby UNIT` | What became of a failed unit's duty. |
| `alarm short_of_capacity`, `cleared short_of_capacity` | Lasting demand calls for another unit, and none can start. It's cleared once, after an input's starts and stops, some unit can still start or the units on duty carry the load. |
| `alarm unmet_demand`, `cleared unmet_demand` | Demand has mostly been more than the units on duty can meet, or the tally of that is back at 0. |
| `alarm no_reading`, `cleared no_reading` | The meter has fallen silent, or has sent a reading again. Neither is said after `quit`. |
| `out_of_service UNIT` | A disabled unit is off. It's said once until the unit is enabled. |
| `alarm no_relief UNIT` | A disabled unit is still needed, and no other can start. It's raised once until the unit is enabled. |
| `rotating UNIT`, `rotation_cancelled UNIT` | A rotation has begun, or has ended because demand needs the unit. |
| `status UNIT STATE` | `idle`, `queued`, `running` or `awaiting ACTION`, then `locked_out` if it is, and then `disabled` or `rotating` if it is. |
| `error line N: REASON` | That line of input was skipped. |
| `finished` | Everything is off. |

A lockout doesn't survive a restart, so a unit that has failed could be started again without a `reset`. Sending `tripped UNIT` at startup locks it out again.

It exits with 0 after `finished`, with 1 if the channel closed before that, and with 2 for a bad command line or configuration.

## What's proved
These hold for the whole plant **during one run, and by the supervisor's own clock,** with any configuration and any inputs in any order. Most are claims on `Supervisor.handle`, which takes one input and the time, and returns what to send.

An *input* is a message or a look at the timers, and it's *accepted* unless it gets an `error`. A unit is *on duty* while it's starting, queued or running. Demand is *lasting* once it has stayed on one side of a threshold for the whole delay.

Pumps, valves and chillers (src/safety.stet and src/rules/channel_rules.stet):
- A pump is only told to stop, and its valve to close, after its own chiller has reported that it has run down since it was last told to start. An answer with an older command's number, or from another unit, never counts, and no number is skipped.
- A chiller is only told to start after its valve, its pump and then its flow were confirmed, with no loss of flow reported since that confirmation's number was first sent, and after its minimum rest.
- A chiller that has reported running gets its minimum run, unless it trips, loses flow or the supervisor quits.
- After `quit`, every unit is idle or stopping, and no start begins. `finished` is said once they're all idle, and by then every chiller, pump and valve has been reported off.

Demand (src/rules/staging_rules.stet, src/rules/capacity_rules.stet and src/rules/meter_rules.stet):
- A unit only starts as a standby, or because every reading for the whole start delay was above the start threshold of the units on duty that weren't leaving. If several start together, each is needed after counting those before it, so a spike adds none.
- A unit is only stopped if every reading for the whole stop delay was within the stop threshold of the units left running, not counting any that are leaving. The exceptions are quitting, a fault, a unit that's found partway and a handover.
- Until it quits, it starts units while lasting demand calls for one and any can start. It stops each that lasting demand can spare, once that has had its minimum run.
- With `max_reading_age_seconds`, demand only counts as lasting if a fresh reading covered every moment of the delay. So while the meter is silent, nothing starts or stops for demand or for a handover, and a unit on duty that fails gets a standby or `no_standby`.
- Until it quits, a shortage begins when lasting demand is above the start threshold of the units on duty. It ends just when some unit can start or the units on duty carry the load, so a brief dip alone never ends it. Both need readings that cover a whole start delay. Saying so with `short_of_capacity` is only tested.
- The tally of unmet demand rises, falls and stands still exactly as described above, and `unmet_demand` is raised and cleared by the first accepted input that should. That it's said at no other time is only tested.
- Until it quits, the first accepted input that finds the meter silent raises `no_reading`, once, and the next reading clears it. Neither is said at any other time.

Handovers (src/rules/handover_rules.stet, and the files above):
- When `out_of_service` is said, the unit is disabled, and its chiller, pump and valve have been reported off. A disabled unit that's off gets no command until it's enabled.
- A handover only stops a chiller if the units left running carry the load, and does stop it once they do and it has had its minimum run. The rules above for minimum times and lasting demand hold during a handover too.
- A disabled unit gets `out_of_service` when it's idle. Until quitting, it gets `no_relief` when it's on duty, lasting demand calls for another unit and none can start. Neither is said at any other time, and no later input repeats it until the unit has been enabled.
- No unit rotates without `rotate_after_seconds`, or without `rotating` being said. `rotation_cancelled` is only said if lasting demand needs the unit and no other can start.

The start gap (src/rules/gap_rules.stet):
- With `start_gap_seconds`, no two chillers are switched on less than the gap apart. That's proved of when the supervisor decides to send each `start_chiller`. If writing the first is held up, the two can be written up to a second closer, and a reader that stalls can get them together.
- A unit joins the back of the queue when its flow is confirmed, and only leaves when it's switched on, trips or loses flow, or the supervisor quits.
- The first accepted input that finds no gap underway switches on the unit at the front, and no other unit is ever switched on. But if the supervisor is told that more input may be waiting, no unit that was already queued is switched on. Only a switch-on begins a gap. Without the setting, no unit is left queued.

Faults and timers (src/rules/standby_rules.stet):
- A unit on duty is backed out and locked out, with the right alarm, if it trips, if it loses flow that was confirmed, or if any step of its start is late. An answer still counts if it's read before the supervisor next looks at its timers, which it does after each message, and ten times a second while none arrives.
- Then a standby starts, or `no_standby` is raised and no unit can start. The exceptions are quitting, and demand that has been within the stop threshold of the units on duty that weren't leaving, for the whole stop delay.
- A unit that hasn't failed gets no standby, and a failure gets at most one. Only a unit's own fault locks it out, and only its own `reset` ends that.
- Every trip raises its alarm, unless one has been raised for that unit's trip since its last reset. So does a loss of flow while the unit is queued, or its chiller is starting, running or stopping. A further fault doesn't restart a stop.
- Handling an input never hangs. After any that's accepted, every unanswered command has been sent within the retry interval, and no start is past its deadline, whatever the other units are waiting for.

Around the supervisor (src/session.stet and src/main.stet):
- Before each wait for input, no retry, deadline or `no_reading` alarm is left due, even if what arrived held no message. Nor is a switch-on, except on the real clock, while its count of the input that was read ahead of it is under 1 MiB.
- On the real clock, the supervisor is told with each line that more may be waiting, until that count reaches 1 MiB. Keeping the count, and finding out that nothing is waiting, are only tested.
- Each message that's been parsed, other than `time`, reaches the supervisor unchanged. All that the supervisor says goes into a buffer in order, and what's taken from that buffer is written to standard output.
- The main loop only exits with 0 once everything has been reported off.

Choosing units (src/staging.stet):
- The unit that's picked to start has the lowest `priority` of those that can start, unless twins are preferred and one can start. Then it's one of those. That they're preferred just for a rotating unit, and never for a standby, is only tested.
- A unit is only picked to rotate if it's due, no unit is leaving and the running units carry the load.

## Where the proofs stop
They go by what the equipment reports, and by when each message is read, one line at a time. So a loss of flow doesn't stop a switch-on if it arrives after the last look at the input, or waits behind the `flow_confirmed` of a unit that needn't queue. They take it that the equipment tells the truth, and carries out commands in order. They don't rule out a panic. That the time never goes back is checked at run time, on every input.

Nothing is proved across a restart, which forgets lockouts, which units are disabled and any gap that's underway.

These are only tested:
- splitting the input into lines, the messages' text, rounding a reading, the configuration and signals
- that a report to an earlier run doesn't count, which it could by a chance of one in a billion for each command
- that the supervisor's clock follows the `time` messages, or else the real clock, counting a hold-up as a second at most
- that the main loop keeps going round and wakes by itself
- counting run time, the ranking by run time and position, and the order that units stop in
- that a rotation does begin when a unit is due, one at a time and in the stopping order, and is cancelled when it should be
- where the four messages about handovers come, that one input doesn't say any of them twice, and the words that `status` adds
- that the plant sends no second `tripped` or `flow_lost` alarm during a lockout, which is proved of each unit alone
- that units which fail together each get a different standby
- that the plant repeats no command early, apart from once in a step after `flow_lost`, which is proved of each unit alone
- that the alarms for a late check, a late stop and a shortage are sent
- where a `start_chiller` comes among the other messages, and that waiting uses no command number
- where `no_reading` and `unmet_demand` come among the other messages
- that equipment which does answer gets all the way through a start or a shutdown

src/session.tests plays whole plants of one to five units, with random settings, on both clocks. They have random faults, a meter that falls silent or keeps dipping, units that are queued, disabled or rotated, and a channel that loses, delays and repeats messages. src/main.tests runs the program on a simulated machine, where it checks the real clock's timers under each kind of input, and pauses and restarts it. The scripts in test/ run the built program, with real time, real signals, floods, a full pipe, and a pause that leaves a fault waiting.
