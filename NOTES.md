# Notes

## Open questions
SPEC.md is a brief, so these were decided without the owner.

1. **What stops start-up from running while the wrist is out of its cannula?** Only the host. If `is_tool_present` drops for one tick of a session, or the driver is replaced with a tool on, the tool is taken for a new one and wiggled at full travel. On the bench that swings a free wrist's cables from -127 to 202 degrees, where their limits are -80 and 90. The same drop clears a failure. The alternative is another input, such as "in the cannula" or an operator's go-ahead, that start-up would wait for.
2. **What if a tool is pulled out or fails as its use is written, and never comes back to that driver?** Once the write of the mark has started (about 7 ticks before the session on the bench), it can't be called back. If the tool is then pulled out, or a cable, a motor or the memory fails, the count may fall with no session. Nothing kept on the tool alone can settle that, and a failed tool isn't written to. So the driver remembers the unconfirmed use, and the tool's next session on that driver takes it up in place of a new one. If there's no such session, or the driver is restarted first, the tool loses that one use, so a tool on its last use is refused by every other arm. The same goes if 16 other tools displace it, even with charges that cost them nothing. Letting the host save that list, and share it between arms, would narrow this. A tool never gets a free session, unless its memory repeats a wrong byte (see 6).
3. **When is a session successful?** When the tool has passed every check and the driver first accepts motion. A tool that fails later has still been used.
4. **What kind of wrist is it?** One cable on each disk, and three angles: pitch, yaw and grip. A cannula is taken to hold the wrist straight until the driver is ready.
5. **What should the motors do after a failure?** They go limp, since holding would keep up an overload, or let three cables drag the wrist when the fourth has broken. A tool that's gripping lets go.
6. **How far can the memory's replies be trusted?** Contacts bounce, so any one read may be wrong, but two in a row from one address that agree are believed. So a spent slot that's misread as unused twice running would give a free session. The mark is always written, so no misreading can skip that write.
7. **Should a cable's load be checked more closely than "slack" and "overloaded"?** It isn't, since tissue changes it too. So a session can begin with a cable that has dropped to a third of its pretension since it was measured. And if a peg comes out in a session, on a face whose friction is over a quarter of the pretension, requests are `followed` until that disk turns back. The alternative is a band around the load that `flex` predicts.
8. **How stiff may a stop be?** One that sheds three quarters of the proof torque within half a degree is taken for friction, so its tool is refused. That's the bench's own stop for a proof torque of 40, and would be any rigid one. The alternative is for each tool's description to give the length of the retreat.
9. **Can a disk's face imitate a cable?** Yes, if a worn peg comes out and slides onto a bump where the taut cable should be, and the bump's stiffness is in the tool's range of stretch. The forceps refuse the bench's bump, but a tool that allows 1.5 degrees of stretch becomes ready with its peg out. Torque alone can't always tell. The alternative is a sensor for the peg's depth.

## Rules that must always hold
1. My requests move nothing until every disk has proved engagement in both directions, and every cable is tensioned.
2. Friction is never taken for engagement.
3. No cable is sent past its limits. A request that's too large is scaled back as a whole, so the wrist still goes the way that I asked.
4. A tool's use count falls exactly once for each successful session, even if I pull the tool out during the write.
5. A tool that fails is stopped at once, and I'm told which part failed and how.
6. Every tick gives me four targets, whatever the sensors or the tool's memory say.

## Other rules
- Every time and speed assumes 1,000 ticks a second.
- A tool's memory has 256 bytes, which hold up to 64 uses. tool.stet and tally.stet give the layout.
- The memory is read until two passes agree, five times at most. A byte that the charge checks is read until two reads in a row agree, also five times at most. The memory fails after 100 ticks with no successful transfer, or three writes of one byte that don't read back.
- A tool with no uses left, or whose description is damaged or contradicts itself, is refused before any motor is powered.
- So is one whose description allows a cable too stiff to test: one that stretches under 0.75 degrees from its pretension to the proof torque, or under 0.2 from slack to its pretension.
- A disk gets a sweep forward, and then three rounds of a sweep back and a sweep forward. Three sweeps in a row have to hold (forward, back and forward), and the travel between each has to be in the tool's range. The diagnosis is that of the last round, so a cable that snaps in that round's last retreat is put down to friction.
- A cable is refused if its stretch is outside the tool's range, or its friction is over a fifth of its pretension.
- If several disks are bad, only the first to fail is named.
- Whenever the motors are powered, one that's over the tool's overload torque, or more than 10 degrees from its target, stops the tool.
- A cable that's under a quarter of its pretension stops the tool: at once while it's released from the proof torque or the use is being charged, and after 11 ticks in a row once the driver is ready. A cable that breaks elsewhere in start-up is found by its next check.
- A request is scaled back toward the straight wrist, grip included. The wrist moves to it in a straight line, with no disk faster than the tool allows.
- A driver remembers unconfirmed uses for 16 tools. Once it has 16, charging any other tool displaces the oldest, whose tool may then lose that use.
