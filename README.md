# chillers

A large building is cooled by several chillers, and each needs an open valve and a running pump. This command supervises them. It adds and removes chillers as the demand for cooling changes, brings in another when one fails, takes them out of use for service, evens out their wear, and shuts everything down in a safe order.

It reads messages on standard input and writes them on standard output, so connect both to whatever drives the equipment.

## An example
Run this from the project's top. It describes a plant with one chiller, and then plays the equipment and the clock. Demand stays at 800 kW for two minutes, so the chiller is started, and `quit` shuts it down again.

```sh
stet build
cat > tmp/plant.json <<'END'
{
  "staging": { "start_above_percent": 90, "start_delay_seconds": 120,
               "stop_below_percent": 70, "stop_delay_seconds": 300,
               "max_reading_age_seconds": 100 },
  "timeouts": { "retry_seconds": 10, "answer_seconds": 60,
                "flow_seconds": 30, "run_down_seconds": 240 },
  "units": [{ "name": "A", "capacity_kw": 1000, "min_run_seconds": 900, "min_rest_seconds": 0 }]
}
END
tmp/main tmp/plant.json --manual-clock <<'END'
report A 1 found_off
demand 800
time 60
demand 800
time 120
report A 2 valve_open
report A 3 pump_running
report A 4 flow_confirmed
report A 5 chiller_running
status
quit
report A 6 run_down
report A 7 pump_stopped
report A 8 valve_closed
END
```

The supervisor prints these lines. Each `report` above answers the command that has its number.

```text
command A 1 check
command A 2 open_valve
command A 3 start_pump
command A 4 confirm_flow
command A 5 start_chiller
status A running
command A 6 stop_chiller
command A 7 stop_pump
command A 8 close_valve
finished
```

Without `--manual-clock`, it uses the real clock. For a longer session with three chillers and a fault, run `tmp/main example/plant.json --manual-clock < example/day.txt`, which prints example/day.out.

It exits with 0 after `finished`, with 1 if its input or output closed before that, and with 2 for a bad command line or configuration.

## Terms
- A *unit* is one chiller with its valve and pump. It's *idle* when all three are off.
- A *start* has four steps: open the valve, start the pump, confirm that water flows, and start the chiller. The chiller is *switched on* when that last command is first sent. A unit that has flow but has to wait for that is *queued*.
- A *stop* has three steps: stop the chiller and wait until it has run down, stop the pump, and close the valve.
- A unit is *on duty* while it's starting, queued or running.
- A unit that fails is *backed out* by the steps of a stop, and is *locked out* until the operator resets it. A *standby* is a unit that starts in its place.
- The operator *disables* a unit to work on it. A unit is *rotating* while it gives way to a less worn *twin*, which is a unit with the same capacity and priority.
- A unit on duty that's disabled or rotating is *leaving*. Passing its duty on is a *handover*, and a unit that starts for it is its *relief*.
- A unit *can start* if it's idle, has had its minimum rest, and is neither disabled nor locked out.
- An *input* is a message to the supervisor, or a look at its timers. It's *accepted* unless it gets an `error`.
- A *reading* is the meter's measure of demand. Demand is *lasting* once the readings have stayed on one side of a threshold for the whole of that threshold's delay.

## Settings
The configuration is a JSON file like the one above. Times are in seconds, and may have fractions. Only `max_reading_age_seconds`, `rotate_after_seconds`, `start_gap_seconds` and `priority` are optional. For the first three, `null` is the same as leaving them out.

| Setting | Meaning |
|-|-|
| `start_above_percent`, `start_delay_seconds` | These are the *start threshold*, a share of some units' capacity, and its delay. |
| `stop_below_percent`, `stop_delay_seconds` | These are the *stop threshold* and its delay. It has to be the lower share. |
| `max_reading_age_seconds` | **This is recommended.** The meter is *silent* once this long has passed since its last accepted reading, or since startup. It has to be above 0 and less than both delays, and should be a few times the meter's interval. Without it readings never expire, so a meter that dies during a dip stops every chiller, with no alarm. |
| `rotate_after_seconds` | A unit is rotated once it has run this much longer than a twin. It has to be above 0. Without it, nothing rotates. |
| `start_gap_seconds` | This is the least time between switching two chillers on. It has to be above 0. Without it, each is switched on as soon as its flow is confirmed. |
| `retry_seconds` | An unanswered command is repeated this often. It has to be less than each timeout. |
| `flow_seconds`, `run_down_seconds`, `answer_seconds` | These are the timeouts for confirming flow, for a chiller to run down, and for every other command. |
| `name`, `capacity_kw`, `min_run_seconds`, `min_rest_seconds`, `priority` | Each unit has these. The `priority` is 0 by default. |

Demand is *within* a threshold if it's at or below it. Units *carry the load* if demand has been within the start threshold of their capacity for the whole stop delay.

## Messages
Each message is one line of words, of at most 1 MiB. Blank lines, and those that begin with `#`, are skipped.

The supervisor sends `command UNIT NUMBER ACTION`, and the equipment sends `report UNIT NUMBER ANSWER` once that's done. A retry has the same number, except after a loss of flow, and only an answer to a unit's latest command counts. Each run counts up from a random number of at most a billion, so that a report to an earlier run won't match. With `--manual-clock`, it counts from 1. Commands may be lost, but the equipment has to carry out those that arrive in order.

| Action | Answer | Alarm if it's late |
|-|-|-|
| `check`, at startup | `found_off` (run down, pump off and valve closed), `found_running` (all on, with flow) or `found_partway` | `no_answer` |
| `open_valve` | `valve_open` | `valve_not_open` |
| `start_pump` | `pump_running` | `pump_not_running` |
| `confirm_flow` | `flow_confirmed` | `no_flow` |
| `start_chiller` | `chiller_running` | `chiller_not_running` |
| `stop_chiller` | `run_down` | `not_run_down` |
| `stop_pump` | `pump_stopped` | `pump_not_stopped` |
| `close_valve` | `valve_closed` | `valve_not_closed` |

| Other input | Meaning |
|-|-|
| `demand KW` | This is a reading, such as `1600` or `1612.5`, and holds from now on. It's rounded to the nearest whole kW, with a half going up, and then has to be at most 4294967295. A sign, an exponent or a point without digits on both sides is refused. |
| `flow_lost UNIT`, `tripped UNIT` | Flow has stopped, or the chiller has a fault. **A chiller that's stopped at its own panel has to be reported as `tripped`,** or it still counts as running. |
| `reset UNIT` | This ends a lockout. It doesn't enable the unit. |
| `disable UNIT`, `enable UNIT` | These take a unit out of service, and put it back. Repeating either changes nothing, and `enable` doesn't end a lockout. |
| `status` | This asks for each unit's state. |
| `time SECONDS` | With `--manual-clock`, this sets the time since startup. |
| `quit` | This shuts every unit down, and then exits. So do SIGTERM, SIGINT, SIGHUP and SIGQUIT. But a SIGHUP that's ignored at launch, as under `nohup`, stays ignored. |

| Other output | Meaning |
|-|-|
| `alarm KIND UNIT` | The kind is one of the alarms above, or `flow_lost` or `tripped`. |
| `standby UNIT replaces UNIT`, `alarm no_standby UNIT` | A standby has started for a failed unit, or none can. |
| `alarm short_of_capacity`, `cleared short_of_capacity` | Lasting demand calls for another unit and none can start, or that shortage is over. |
| `alarm unmet_demand`, `cleared unmet_demand` | Demand has mostly been more than the units on duty can meet, or that has passed. |
| `alarm no_reading`, `cleared no_reading` | The meter has fallen silent, or has sent a reading again. Neither is said after `quit`. |
| `out_of_service UNIT` | A disabled unit is off. It's said once until the unit is enabled. |
| `alarm no_relief UNIT` | A disabled unit is still needed, and no other can start. It's raised once until the unit is enabled. |
| `rotating UNIT`, `rotation_cancelled UNIT` | A rotation has begun, or has ended because demand needs the unit. |
| `status UNIT STATE` | The state is `idle`, `queued`, `running` or `awaiting ACTION`, then `locked_out` if the unit is, and then `disabled` or `rotating` if it is. |
| `error line N: REASON` | That line of input was skipped. |
| `finished` | Everything is off. |

## Rules
### Starting and stopping
Units start while demand has been above the start threshold of the units on duty for the whole start delay. A unit that has had its minimum run stops if demand has been within the stop threshold of the other running units for the whole stop delay. Nothing starts or stops for demand until there have been readings for a whole delay.

Of the units that can start, the one with the lowest `priority` goes first, then the one with the least run time, then the first in the file. Units stop in the opposite order.

Each input decides standbys, then at most one new rotation, then starts, then any cancelled rotation, then stops.

### Faults
A unit on duty is backed out and locked out if it trips, if it loses flow that was confirmed, or if a step of its start is late. Its standby is chosen like any other start. Each kind of fault raises its alarm once until the unit is reset. A check or a step of a stop that's late is retried until it's answered.

The first `flow_lost` during a `check` or a `confirm_flow` asks again at once, under the next number. After a later one, the question waits for its next retry, which then takes the next number. Until then `flow_confirmed` and `found_running` are ignored, but `found_off` and `found_partway` count. The step's deadline stays.

### A silent meter
While the meter is silent, no unit starts or stops for demand or for a handover. Starts and stops that are underway, retries, faults and quitting go on as usual. Both delays begin afresh from the next reading. Until readings cover a whole stop delay again, a unit on duty that fails always gets a standby or `no_standby`. Until they cover a whole start delay, `short_of_capacity` is neither raised nor cleared.

### Too little capacity
`short_of_capacity` stands until, after an input's starts and stops, some unit can still start or the units on duty carry the load.

Demand is *unmet* while the latest reading is above the whole capacity of the units on duty, leaving or not. A meter that dips once in each start delay starts nothing, so the supervisor also keeps a *tally* of time, from 0 up to five start delays. It rises while demand is unmet, and otherwise falls equally fast.
- `alarm unmet_demand` is said once, when an input leaves the tally full and demand still unmet. `cleared unmet_demand` is said when the tally is back at 0. Both come just after `short_of_capacity` in the order of messages.
- The tally stands still, and neither is said, before the first reading, from the moment one expires, while `short_of_capacity` stands, and after `quit`.
- The alarm starts and stops nothing. **Demand that's met half the time may never raise it.**

### Service and rotation
To work on a unit, send `disable UNIT` and wait for `out_of_service UNIT`. Its chiller, pump and valve are then off, and it gets no command until `enable UNIT` or a restart. A start that's underway when the unit is disabled still finishes.

A running unit is *due* to rotate once it has had its minimum run, and has run for at least `rotate_after_seconds` longer than a twin that can start. If no unit is leaving and the running units carry the load, the due unit that's first in the stopping order begins rotating. That ends silently when it goes off duty or is disabled, but `enable` doesn't end it.

Both kinds of handover follow these rules:
- A leaving unit's capacity doesn't count toward starts, toward stopping a unit that isn't leaving, or toward doing without a standby. So its relief starts by the usual threshold. It still counts for `short_of_capacity`.
- A rotating unit's twins that can start rank before all other units for starting, in their usual order. A standby is still picked by the usual ranking, and a disabled unit's twin gets no preference.
- A leaving unit stops once it has had its minimum run and the other running units, leaving or not, carry the load. Leaving units stop before the others. They fail and quit like any other.
- If lasting demand calls for another unit and none can start, a disabled unit keeps running and raises `no_relief`. A rotating unit's rotation is cancelled, and it counts again.
- If demand keeps swinging across the other units' start threshold, a handover waits for as long as that lasts, and raises no alarm of its own.
- Enabling a disabled unit makes it count again, and doesn't abandon its relief's start.
- `out_of_service`, `no_relief`, `rotating` and `rotation_cancelled` follow all of an input's other messages but `finished`, in the order of the units in the configuration. Of those four, only `out_of_service` is said after `quit`.

### The start gap
With `start_gap_seconds`, switching a chiller on begins a *gap* for the whole plant, which ends at exactly its length. A retry begins none and isn't delayed, and a unit that's found running begins none.
- Valves and pumps still start together. Once its flow is confirmed, a unit is queued, even if it's a standby or a relief. As soon as no gap is underway, the unit that was queued first is switched on, with no second flow check.
- A queued unit counts as starting. So it's shut down by `quit`, but it keeps its place if it's disabled or demand falls.
- Waiting has no timeout and uses no command number. `answer_seconds` counts from the switch-on.
- The supervisor can be *held up*, by being paused or by a reader that stalls. So on the real clock, the lines and signals that are already waiting are handled before a queued unit is switched on, and a fault among them is heard first. **The limit is 1 MiB:** once that much has been read since the gap was found to be over, the unit is switched on even if more is waiting. A `start_chiller` that needn't wait still directly follows its `flow_confirmed`.
- A delayed `start_chiller` follows that instant's retries and timeouts, and comes before its `no_reading` and any standby. A jump of the manual clock switches on one chiller at most, and the next gap counts from the new time.

**The gap spaces commands,** so one that's lost and retried can bring two real starts closer. So can one that's held up on its way.

### Restarting
**Nothing is saved.** A restart forgets lockouts, which units are disabled, any gap that's underway, run times, rotations and the tally. So a new run may start a unit that has failed or **is being worked on.** Send `disable UNIT` again at startup, before the first reading, and send `tripped UNIT` to lock a unit out again.

## What's proved
These hold for the whole plant **during one run, and by the supervisor's own clock,** with any configuration and any inputs in any order. Most are claims on `Supervisor.handle`, which takes one input and the time, and returns what to send.

Pumps, valves and chillers (src/safety.stet and src/rules/channel_rules.stet):
- A pump is only told to stop, and its valve to close, after its own chiller has reported that it has run down since it was last told to start. An answer with an older command's number, or from another unit, never counts, and no number is skipped.
- A chiller is only told to start after its valve, its pump and then its flow were confirmed, with no loss of flow reported since that confirmation's number was first sent, and after its minimum rest.
- A chiller that has reported running gets its minimum run, unless it trips, loses flow or the supervisor quits.
- After `quit`, every unit is idle or stopping, and no start begins. `finished` is said once they're all idle, and by then every chiller, pump and valve has been reported off.

Demand (src/rules/staging_rules.stet, src/rules/capacity_rules.stet and src/rules/meter_rules.stet):
- A unit only starts as a standby, or because every reading for the whole start delay was above the start threshold of the units on duty that weren't leaving. If several start together, each is needed after counting those before it, so a spike adds none.
- A unit is only stopped if every reading for the whole stop delay was within the stop threshold of the units left running, not counting any that are leaving. The exceptions are quitting, a fault, a unit that's found partway and a handover.
- Until it quits, it starts units while lasting demand calls for one and any can start. It stops each that lasting demand can spare, once that has had its minimum run.
- With `max_reading_age_seconds`, demand only counts as lasting if a fresh reading covered every moment of the delay. So while the meter is silent, nothing starts or stops for demand or for a handover, and a unit on duty that fails gets a standby or `no_standby`.
- Until it quits, a shortage begins when lasting demand is above the start threshold of the units on duty. It ends just when some unit can start or the units on duty carry the load, so a brief dip alone never ends it. Both need readings that cover a whole start delay. Saying so with `short_of_capacity` is only tested.
- The tally of unmet demand rises, falls and stands still exactly as described above, and `unmet_demand` is raised and cleared by the first accepted input that should. That it's said at no other time is only tested.
- Until it quits, the first accepted input that finds the meter silent raises `no_reading`, once, and the next reading clears it. Neither is said at any other time.

Handovers (src/rules/handover_rules.stet, and the files above):
- When `out_of_service` is said, the unit is disabled, and its chiller, pump and valve have been reported off. A disabled unit that's off gets no command until it's enabled.
- A handover only stops a chiller if the units left running carry the load, and does stop it once they do and it has had its minimum run. The rules above for minimum times and lasting demand hold during a handover too.
- A disabled unit gets `out_of_service` when it's idle. Until quitting, it gets `no_relief` when it's on duty, lasting demand calls for another unit and none can start. Neither is said at any other time, and no later input repeats it until the unit has been enabled.
- No unit rotates without `rotate_after_seconds`, or without `rotating` being said. `rotation_cancelled` is only said if lasting demand needs the unit and no other can start.

The start gap (src/rules/gap_rules.stet):
- With `start_gap_seconds`, no two chillers are switched on less than the gap apart. That's proved of when the supervisor decides to send each `start_chiller`. If writing the first is held up, the two can be written up to a second closer, and a reader that stalls can get them together.
- A unit joins the back of the queue when its flow is confirmed, and only leaves when it's switched on, trips or loses flow, or the supervisor quits.
- The first accepted input that finds no gap underway switches on the unit at the front, and no other unit is ever switched on. But if the supervisor is told that more input may be waiting, no unit that was already queued is switched on. Only a switch-on begins a gap. Without the setting, no unit is left queued.

Faults and timers (src/rules/standby_rules.stet):
- A unit on duty is backed out and locked out, with the right alarm, if it trips, if it loses flow that was confirmed, or if any step of its start is late. An answer still counts if it's read before the supervisor next looks at its timers, which it does after each message, and ten times a second while none arrives.
- Then a standby starts, or `no_standby` is raised and no unit can start. The exceptions are quitting, and demand that has been within the stop threshold of the units on duty that weren't leaving, for the whole stop delay.
- A unit that hasn't failed gets no standby, and a failure gets at most one. Only a unit's own fault locks it out, and only its own `reset` ends that.
- Every trip raises its alarm, unless one has been raised for that unit's trip since its last reset. So does a loss of flow while the unit is queued, or its chiller is starting, running or stopping. A further fault doesn't restart a stop.
- Handling an input never hangs. After any that's accepted, every unanswered command has been sent within the retry interval, and no start is past its deadline, whatever the other units are waiting for.

Around the supervisor (src/session.stet and src/main.stet):
- Before each wait for input, no retry, deadline or `no_reading` alarm is left due, even if what arrived held no message. Nor is a switch-on, except on the real clock, while its count of the input that was read ahead of it is under 1 MiB.
- On the real clock, the supervisor is told with each line that more may be waiting, until that count reaches 1 MiB. Keeping the count, and finding out that nothing is waiting, are only tested.
- Each message that's been parsed, other than `time`, reaches the supervisor unchanged. All that the supervisor says goes into a buffer in order, and what's taken from that buffer is written to standard output.
- The main loop only exits with 0 once everything has been reported off.

Choosing units (src/staging.stet):
- The unit that's picked to start has the lowest `priority` of those that can start, unless twins are preferred and one can start. Then it's one of those. That they're preferred just for a rotating unit, and never for a standby, is only tested.
- A unit is only picked to rotate if it's due, no unit is leaving and the running units carry the load.

## Where the proofs stop
The proofs go by what the equipment reports, and by when each message is read, one line at a time. So a loss of flow doesn't stop a switch-on if it arrives after the last look at the input, or waits behind the `flow_confirmed` of a unit that needn't queue. They take it that the equipment tells the truth, and carries out commands in order. They don't rule out a panic. That the time never goes back is checked at run time, on every input.

Nothing is proved across a restart.

## What's only tested
These are tested, and not proved:
- splitting the input into lines, the messages' text, rounding a reading, the configuration and signals
- that a report to an earlier run doesn't count, which it could by a chance of one in a billion for each command
- that the supervisor's clock follows the `time` messages, or else the real clock, counting a hold-up as a second at most
- that the main loop keeps going round and wakes by itself
- counting run time, the ranking by run time and position, and the order that units stop in
- that a rotation does begin when a unit is due, one at a time and in the stopping order, and is cancelled when it should be
- where the four messages about handovers come, that one input doesn't say any of them twice, and the words that `status` adds
- that the plant sends no second `tripped` or `flow_lost` alarm during a lockout, which is proved of each unit alone
- that units which fail together each get a different standby
- that the plant repeats no command early, apart from once in a step after `flow_lost`, which is proved of each unit alone
- that the alarms for a late check, a late stop and a shortage are sent
- where a `start_chiller` comes among the other messages, and that waiting uses no command number
- where `no_reading` and `unmet_demand` come among the other messages
- that equipment which does answer gets all the way through a start or a shutdown

## The code and its tests
Begin with `Supervisor.handle` in src/supervisor.stet, which lists what one input does, in order. Each of its steps is in src/supervisor/, and the rules that its claims name are in src/rules/. src/unit.stet has one unit's sequences, and src/session.stet joins the supervisor to the text and the clock.

To check a change, run `stet prove --thorough` and then `stet test --thorough --scripts`. Besides each module's own tests, there are three kinds:
- src/session.tests plays whole plants of one to five units, with random settings, on both clocks. They have random faults, a meter that falls silent or keeps dipping, units that are queued, disabled or rotated, and a channel that loses, delays and repeats messages. The play and its judge are in src/played/.
- The tests in src/scenes/ run the program on a simulated machine, with a file for each subject. They also check the real clock's timers under each kind of input, and pause and restart the program.
- The scripts in test/ run the built program, with real time, real signals, floods, a full pipe, and a pause that leaves a fault waiting. One runs the example on this page.
