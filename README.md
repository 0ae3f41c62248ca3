# chillers

Supervises a plant of chillers, each with its own valve and pump. It adds and removes units as cooling demand changes, brings in a standby when one fails, and shuts everything down in a safe order. It reads messages on standard input and writes them on standard output, so connect both to whatever drives the equipment.

    stet build
    tmp/main example/plant.json --manual-clock < example/day.txt

That replays a commented session, and prints example/day.out. Without `--manual-clock`, it uses the real clock.

## Configuration
See example/plant.json. Times are in seconds, and may have fractions. Only `priority` is optional.

| Setting | Meaning |
|-|-|
| `start_above_percent`, `start_delay_seconds` | Units start while demand has been above this share of the capacity that's running or starting, for the whole delay. |
| `stop_below_percent`, `stop_delay_seconds` | A unit stops if demand has been at or below this share of the other running units' capacity, for the whole delay. It has to be the lower share. |
| `retry_seconds` | How often an unanswered command is repeated. It has to be less than each timeout. |
| `flow_seconds`, `run_down_seconds`, `answer_seconds` | The timeouts for `confirm_flow`, for `stop_chiller`, and for every other command. |
| `name`, `capacity_kw`, `min_run_seconds`, `min_rest_seconds`, `priority` | For each unit. |

The unit with the lowest `priority` (0 by default) starts first, then the one with the least run time, then the first in the file. A standby is chosen in the same way, from the units that are idle, rested and not locked out. Units stop in the opposite order.

## Messages
Each is one line of words. Blank lines, and those that begin with `#`, are skipped.

The supervisor sends `command UNIT NUMBER ACTION`, and the equipment sends `report UNIT NUMBER ANSWER` once that's done. A retry has the same number, and only an answer to a unit's latest command counts. Commands may be lost, but the equipment has to carry out those that arrive in order.

| Action | Answer | Alarm if it's late |
|-|-|-|
| `check`, at startup | `found_off` (run down, pump off and valve closed), `found_running` (all on, with flow) or `found_partway` | `no_answer` |
| `open_valve` | `valve_open` | `valve_not_open` |
| `start_pump` | `pump_running` | `pump_not_running` |
| `confirm_flow` | `flow_confirmed` | `no_flow` |
| `start_chiller` | `chiller_running` | `chiller_not_running` |
| `stop_chiller` | `run_down` | `not_run_down` |
| `stop_pump` | `pump_stopped` | `pump_not_stopped` |
| `close_valve` | `valve_closed` | `valve_not_closed` |

If one of the four steps of a start is late, the unit is backed out by the three steps of a stop, and locked out. Any other step is retried until it's answered.

| Other input | Meaning |
|-|-|
| `demand KW` | The demand from now on, in whole kW. |
| `flow_lost UNIT`, `tripped UNIT` | Flow has stopped, or the chiller has a fault. A running unit is backed out and locked out. |
| `reset UNIT` | Ends a lockout. |
| `status` | Asks for each unit's state. |
| `time SECONDS` | With `--manual-clock`, sets the time since startup. |
| `quit` | Shuts every unit down, and then exits. So do SIGTERM, SIGINT, SIGHUP and SIGQUIT. |

| Other output | Meaning |
|-|-|
| `alarm KIND UNIT` | One of the alarms above, or `flow_lost` or `tripped`. |
| `standby UNIT replaces UNIT`, `alarm no_standby UNIT` | What became of a failed unit's duty. |
| `alarm short_of_capacity`, `cleared short_of_capacity` | Demand calls for another unit, and none can start. |
| `status UNIT STATE` | `idle`, `running` or `awaiting ACTION`, and then `locked_out` if it is. |
| `error line N: REASON` | That line of input was skipped. |
| `finished` | Everything is off. |

It exits with 0 after `finished`, with 1 if the channel closed before that, and with 2 for a bad command line or configuration.

## What's proved
For one unit, whatever reports arrive and in whatever order (src/safety.stet):
- Its pump is only told to stop, and its valve to close, after its chiller has reported that it has run down since it was last told to start. An answer to an older command never counts.
- Its chiller is only told to start after its valve, its pump and then its flow were confirmed, with no loss of flow reported since, and after its minimum rest.
- A chiller that has reported running gets its minimum run, unless it trips, loses flow or the supervisor quits.
- It only counts as idle once its chiller, pump and valve have all been reported off.
- At each tick of the clock, it repeats a command that's due for a retry, and if flow is overdue it backs out, raises the alarm and asks for a standby.

For staging:
- A standby is found whenever a unit can start. It's idle, isn't locked out, and has the best priority of those that can.
- A unit is only picked to stop if the other running units can carry the peak demand that staging was given, within the start threshold.
- The lowest demand that's worked out for a delay is no higher than any reading that held during it.

## What's only tested
Everything that joins those parts: that brief swings start and stop nothing, that lasting demand is met, that a failed unit gets its standby or its alarm, and that quitting finishes. So are the ranking by run time, the messages' text, the configuration, the clock and signals. src/session.tests plays a whole plant, with random faults and a channel that loses, delays and repeats messages. The scripts in test/ run the built program.
