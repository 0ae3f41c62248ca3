# Notes

## Open questions
- **Does a back-out wait for a chiller that was never switched on?** Here it does: the spec says that a pump never stops until its chiller reports. So if that chiller's controller is dead, its pump stays on, perhaps with no flow, and an alarm calls the operator.
- **Does quitting wait for the minimum run time?** Here it doesn't. Quitting and faults stop a chiller at once, and only staging waits.
- **Is a failed unit replaced when it's no longer needed?** Here it isn't, if demand has been low enough, for the whole stop delay, for the others to carry it. No `no_standby` alarm is raised then either.

## Rules that must always hold
1. A pump never stops, and its valve never closes, until its chiller has reported that it has run down. That holds when quitting too, and an old report doesn't count.
2. A chiller is only switched on after its valve has opened, its pump has started and flow has been confirmed, in that order.
3. A brief swing in demand never starts or stops a chiller.
4. A chiller always gets its minimum rest. It gets its minimum run too, unless it fails or the supervisor quits.
5. A unit whose flow fails is backed out, and an eligible standby takes its place, or an alarm says that none is left.
6. A command is repeated until it's answered or the unit is backed out, and one slow unit never holds up another.
7. The supervisor only says that it has finished when every chiller, pump and valve is off.
