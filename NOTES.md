# Notes

## Open questions
None.

## Rules that must always hold
1. My requests move nothing until every disk has proved engagement in both directions, and every cable is tensioned. A resumed session needs all of that again.
2. Friction is never taken for engagement.
3. No cable is sent past its limits. A request that's too large is scaled back as a whole, so the wrist still goes the way that I asked.
4. A tool's use count falls exactly once for each successful session, even if I pull the tool out during the write. Neither resuming that session nor waiting for the wrist to be held, however often, costs a use.
5. A tool that fails is stopped at once, and I'm told which part failed and how.
6. Every tick gives me four targets, whatever the sensors or the tool's memory say.
7. Before the charge, no motor is powered in a tick in which the wrist isn't held in its cannula, and nothing shown before such a tick counts.
8. No accepted request drives a disk into its back stop.
9. No session begins unless all four real torque readings in that tick are from half to one and a half times the pretension.
10. One use never pays for two procedures, or for a procedure and a session with no number, on any mix of arms, restarts and removals.
11. Coming back under the number of its last session never costs a tool a use, unless another charge has begun since.
12. A cable that snaps in a session stops the tool, whatever steady friction and sensor offset start-up accepted.
13. A spike never changes a session's targets, and never ends it, except that a spike after ten slack ticks is the eleventh.
14. A motor that reads over the overload in two ticks in a row is never powered in the second.

## Other rules
**The memory**
- The memory is read until two passes agree, and a byte that the charge checks until two reads in a row agree, each five times at most. The memory fails after 100 ticks with no successful transfer, or three writes of one byte that don't read back.

**Engaging**
- A disk gets a sweep forward, and then up to three rounds of a sweep back and a sweep forward. The diagnosis is that of the last round.
- A cable that snaps in that round's last retreat has lost tension. It's told from friction by a load that falls in one tick, by a quarter of the proof torque or more, and then stays under a quarter of it either way. If the sweep forward before that one met friction, it's still called friction.
- If several disks are bad, at this stage or any other, only the first to fail is named.

**Tensioning**
- A cable's friction is measured with the cable slack, and again under load. That may blur the limit of a fifth of the pretension, with or without the sensor's offset, but a quarter never passes, at any stiffness. A sensor that reads low doesn't excuse friction.
- A disk stops short of its travel if paying its cable out from home, by `max_pay_out` and by 2 degrees at least, would bring it within half a degree of where its back stop begins. That's judged at the end of tensioning, with an allowance for the sensor's noise.
- A cable that goes slack while it's released from the proof torque stops the tool at once. One that breaks elsewhere in start-up is found by its next check.
- A motor that sticks isn't following its target, whatever the tool's range of stretch.

**The charge**
- The charge starts after the tick that first gives the status `charging`, since that tick's readings are tensioning's last.
- Its range of torque includes both ends. An overload or a stall, on any motor, is named before a cable that's out of that range.
- On the bench, a charge or a resumption takes at most 200 ticks longer than the charge of a tool that's never given a number.
- Once a driver remembers unconfirmed uses for 16 tools, charging any other displaces the oldest. A resumption displaces none, and takes none up.
- If a charge under another number, or none, is cut short, and the earlier number is still resumed for nothing, then that charge had spent nothing.
- If another driver resumes a charge that was cut short during or after its last write, that's reported as resumed, although it's the first session.
