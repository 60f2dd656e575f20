# Reviews

## 2027-01-09, at c528dce

Tried on the bench, from callers that weren't committed: README.md's examples as an imported package; a snap, a lost peg, a stuck motor, a slip and friction, each starting at every powered tick of start-up; about 26,000 drawn tools; pegs that skip up to 13 times; the largest requests; spikes beside slack and the charge's last tick; a busy memory; a full ledger; and 12,000 stays on two arms, with torn writes and the numbers 0, 4,294,967,295 and none. I found no bug in counting uses, in the targets or in spikes.

### Bugs, worst first
**1. A stiff cable with too much friction is accepted, and if it then snaps, requests are still `followed`.**

```stet
tool = Tool {
  ..forceps(),
  torques: Torques { pretension: 100, proof: 400, overload: 800 },
  min_stretch: 750,
  max_stretch: 2 * degree,
}
var specimen = Specimen(tool, [Build { cable_stiffness: 300 }; 4])
specimen.builds[0].friction = 30
var bench = Bench(Driver(1), specimen)
bench.attach()
status = bench.start_up()
for _ in 0..200 { _ = bench.tick(Pose { pitch: 30 * degree }) }
bench.disks[0].build.cable_stiffness = 0
```
- Right: start-up fails with `:disk(0, :cable_drags)`, and 10 uses are left. NOTES.md refuses a cable whose friction is over a fifth of its pretension, and this has 30%. By rule 5, a tool whose cable has snapped is stopped.
- Seen: it's ready with 9 uses, on each of 100 seeds. After the snap, 10,000 ticks of pitch 30 and 1,000 of pitch 60 were all `followed`, with no tension in the cable. It only stopped once the disk turned back. README.md's limit on friction covers a peg on a rough face, and not this.
- With `flex: 600` and no snap, a request for yaw -79 degrees ends the session. The cable is unbroken, but is said to have "lost tension, so it has broken or the peg has come out", and the use is spent.
- A friction of 35 was accepted on 68 seeds of 100. So was 24, on 12 of 100, with the forceps' own torques and `cable_stiffness: 120`. The catalog's forceps refused 22 and 23 even with stiff cables.

**2. A motor that sticks during tensioning is reported as a broken cable.** Attach `Tool { ..forceps(), max_stretch: 9 * degree }` with the default builds. In tensioning, wait for disk 1's `tension()` to fall to 100 and rise to 200, and then set its `is_motor_stuck`.
- Right: `:disk(1, :motor_stalled)`, as the catalog's forceps give. Rule 5 says which part failed, and this is the arm's motor.
- Seen: "disk 1: its cable lost tension, so it has broken or the peg has come out", with the peg in and the cable at twice its pretension. So a sound tool would be thrown away, and the bad arm kept. With a `max_stretch` of 7 degrees, 125 of tensioning's 1,012 ticks give this. No use is spent.

**3. A peg that catches late is said to hold only one way, although it held both ways.** Give the forceps' disk 0 `Build { misses: 5, hole: 200 * degree }`.
- Right: ready, or a refusal which says that the peg caught too late to be proved. Rule 5 says how a part failed, and NOTES.md's "the diagnosis is that of the last round" doesn't explain it, since both sweeps of that round held.
- Seen: "disk 0: it only holds when turned back, so its peg is slipping". The peg never came out once it had caught, and carried -222 back and then 220 forward. No use is spent.

### For the owner to decide
Each of these was seen. All but the last two are already in README.md or NOTES.md.
- **A spike can end a session.** A motor reads 0 for ten ticks. If it then reads 100, the session goes on, but if a spike hides that reading, the cable has "lost tension". The ticket's repeat of the last torque asks for this, and its "A spike never ends a session" (rule 13) rules it out.
- **An overload that starts in the charge's last tick spends a use on a session of one tick** (NOTES.md's open question). With no number and one use left, the tool is then used up.
- **A peg that comes out on a face with a friction of 25** left the forceps ready for all 10,000 ticks of a held pose.
- **A worn peg and a bump** made a tool ready with its peg out, at 14 of 360 places for the bump, with a `min_stretch` of 1.9 degrees. The forceps refused all 360.
- **A use is lost** if a tool is pulled out in its write and the driver restarts, or 16 other tools are pulled out in their charges. **A session is free** if a spent mark is misread as unused twice.
- **A smaller glitch isn't passed over.** One reading of 400 in the charge stops the forceps as "too tight", where 401 changes nothing.
- **A stuck motor can cost a use.** One that sticks in the forceps' last 25 ticks of tensioning, or in the charge, is still within 10 degrees of its target. So the tool becomes ready, with 9 uses.
- **The bench panics if `bench.driver` is replaced during a write,** with "the driver started a transfer during another". README.md tells a host with its own motors to abandon the transfer, and the bench doesn't do that by itself.
