# Notes

## Open questions
None.

## Rules that must always hold
1. My requests move nothing until every disk has proved engagement in both directions, and every cable is tensioned.
2. Friction is never taken for engagement.
3. No cable is sent past its limits. A request that's too large is scaled back as a whole, so the wrist still goes the way that I asked.
4. A tool's use count falls exactly once for each successful session, even if I pull the tool out during the write. Resuming that session doesn't change it.
5. A tool that fails is stopped at once, and I'm told which part failed and how.
6. Every tick gives me four targets, whatever the sensors or the tool's memory say.
7. Before the charge, no motor is powered in a tick in which the wrist isn't held in its cannula, and nothing shown before such a tick counts.
8. Waiting for the wrist to be held, however often, never costs a use.
9. No session begins unless all four real torque readings in that tick are from half to one and a half times the pretension.
10. One use never pays for two procedures, or for a procedure and a session with no number, on any mix of arms, restarts and removals.
11. Coming back under the number of its last session never costs a tool a use, unless another charge has begun since.
12. A resumed session needs all the proof of engagement and tension that a new one does.
13. A spike never changes a session's targets, and never ends it, except that a spike after ten slack ticks is the eleventh.
14. A motor that reads over the overload in two ticks in a row is never powered in the second.
15. No accepted request drives a disk into its back stop.
16. A cable that snaps in a session stops the tool, whatever steady friction and sensor offset start-up accepted.

## Other rules
- Every time and speed assumes 1,000 ticks a second.
- A session is successful when the driver first accepts motion. A tool that fails later has still been used.
- The wrist has one cable on each disk, and three angles: pitch, yaw and grip.
- The motors go limp after a failure, so a tool that's gripping lets go.
- A tool's memory has 256 bytes, which hold up to 64 uses. tool.stet, receipt.stet and tally.stet give the layout.
- The memory is read until two passes agree, five times at most. A byte that the charge checks is read until two reads in a row agree, also five times at most. The memory fails after 100 ticks with no successful transfer, or three writes of one byte that don't read back.
- A tool with no uses left and no session to resume, or whose description is damaged or contradicts itself, is refused before any motor is powered.
- So is one whose description allows a cable too stiff to test: one that stretches under 0.75 degrees from its pretension to the proof torque, or under 0.2 from slack to its pretension.
- The memory is read, and a tool refused for it, whether or not the wrist is held. A good tool then waits until it's held, for as long as that takes. Meanwhile the motors are limp, requests are refused, nothing is written, and no torque or position is a fault.
- A tick of engaging or tensioning in which the wrist isn't held goes back to waiting, even if a motor shows a fault in it. All four disks then start afresh, from wherever the motors are.
- The charge starts after the tick that first gives the status `charging`, since that tick's readings are tensioning's last. From then on, whether the wrist is held is ignored. It never clears a failure.
- A limp motor turns as its wrist is straightened into the cannula.
- One tick without `is_tool_present` is a removal. It ends a session, and clears a failure.
- A disk gets a sweep forward, and then three rounds of a sweep back and a sweep forward. Three sweeps in a row have to hold (forward, back and forward), and the travel between each has to be in the tool's range. The diagnosis is that of the last round.
- A cable that snaps in that round's last retreat has lost tension. It's told from friction by a load that falls in one tick, by a quarter of the proof torque or more, and then stays under a quarter of it either way. If the sweep forward before that one met friction, it's still called friction.
- A cable is refused if its stretch is outside the tool's range, or its friction is over a fifth of its pretension. Friction is measured with the cable slack, and again under load. That may blur the limit, but a quarter never passes, at any stiffness.
- So is one whose friction, plus its sensor's steady offset, is over a fifth of its pretension, with the same blur. Both are told as "its cable has too much friction, or its torque sensor is faulty". A sensor that reads low doesn't excuse friction.
- A disk stops short of its travel if paying its cable out from home, by `max_pay_out` and by 2 degrees at least, would bring it within half a degree of where its back stop begins. That's judged at the end of tensioning, with an allowance for the sensor's noise. A sensor that reads low by about half of the proof torque hides where the stop begins, and gets the same diagnosis. So may a disk with too little slack to gauge its cable, or else it gets that for friction.
- If several disks are bad, only the first to fail is named.
- Whenever the motors are powered, one that's more than 10 degrees from its target stops the tool, spike or not. So does one that's over the tool's overload torque, unless that's a spike from the start of the charge on.
- A motor that sticks in tensioning isn't following its target, whatever the tool's range of stretch. One that sticks so late that start-up finishes goes unnoticed until the wrist moves.
- A spike is a torque reading over the overload, in either direction and of any size, when none of that motor's previous 100 readings was over it. Those go back no further than the tool's attachment, and include any that were taken while the motors were limp.
- From the start of the charge on, a spike's tick goes on as though that motor had repeated its last torque. The charge's range and the count of slack ticks go by that torque, so a spike that follows ten slack ticks is the eleventh.
- But no session begins in a spike's tick, whether new or resumed. That tick is still part of the charge, with the motors powered and the request refused, and a write may start in it. The session begins in the first later tick whose four real readings are in the charge's range. Until then the charge's checks go on, and a failure costs what one in its last tick does.
- At every tick of the charge, each motor's torque has to be from half to one and a half times the pretension, both included. Otherwise the tool stops in that tick, and no further write starts. Under that range the cable has lost tension, and over it it's too tight. An overload or a stall, on any motor, is named first.
- A cable that's under a quarter of its pretension stops the tool: at once while it's released from the proof torque, and after 11 ticks in a row once the driver is ready. A cable that breaks elsewhere in start-up is found by its next check.
- A request is scaled back toward the straight wrist, grip included. The wrist moves to it in a straight line, with no disk faster than the tool allows.
- A driver remembers unconfirmed uses for 16 tools, and a tool's next new session on that driver takes its use up in place of a new one, whatever its number. Once it has 16, charging any other tool displaces the oldest. A resumption displaces none, and takes none up.
- A procedure's number is from 0 to 4,294,967,295. The one that's given in the tick that a tool is attached holds until it's removed. With none, each attachment costs a use.
- A tool that comes back under the number of its latest session resumes it, on any arm or driver, even with no uses left or after a failure. After a session under another number, or none, the earlier number costs a use again.
- A stay that ends before its charge neither earns a return nor forfeits one.
- A resumption has the whole start-up, and the status `charging` with its range of torque. It, or a charge, takes at most 200 ticks longer on the bench than the 17 of a tool that's never given a number. Nothing is written at any other stage.
- If a resumption is cut short, the tool can still resume.
- If a charge under another number, or none, is cut short, the earlier number may cost a use again. If it's still resumed for nothing, that charge had spent nothing.
- If a charge is cut short during or after its last write, another driver may resume it under the same number. That's reported as resumed, although it's the first session. Once such a resumption has begun to write, the first driver may no longer take the use up.
- A tool that was written before procedures had numbers has nothing to resume. One that's never given a number has the same transfers, in the same ticks, as it had then.
- Drivers from before procedures had numbers never share tools with these.

The owner accepts these five limits, which README.md gives with their numbers:
- Two reads that agree are believed.
- A use can be lost if a tool fails or leaves during the write, and that driver never takes it up.
- A peg that comes out on a rough face can go unnoticed until its disk turns back.
- A stop that's too rigid is taken for friction.
- A worn peg and a bump can imitate a very stiff cable.
