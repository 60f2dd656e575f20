# Reviews

## 2027-01-09, at c528dce

Tried on the bench, from callers that weren't committed: README.md's examples as an imported package; a snap, a lost peg, a stuck motor, a slip and friction, each starting at every powered tick of start-up; about 26,000 drawn tools; pegs that skip up to 13 times; the largest requests; spikes beside slack and the charge's last tick; a busy memory; a full ledger; and 12,000 stays on two arms, with torn writes and the numbers 0, 4,294,967,295 and none. I found no bug in counting uses, in the targets or in spikes.

### Bugs, worst first
**1. A stiff cable with too much friction is accepted, and if it then snaps, requests are still `followed`.**

```stet
tool = Tool {
  ..forceps(),
  torques: Torques { pretension: 100, proof: 400, overload: 800 },
  min_stretch: 750,
  max_stretch: 2 * degree,
}
var specimen = Specimen(tool, [Build { cable_stiffness: 300 }; 4])
specimen.builds[0].friction = 30
var bench = Bench(Driver(1), specimen)
bench.attach()
status = bench.start_up()
for _ in 0..200 { _ = bench.tick(Pose { pitch: 30 * degree }) }
bench.disks[0].build.cable_stiffness = 0
```
- Right: start-up fails with `:disk(0, :cable_drags)`, and 10 uses are left. NOTES.md refuses a cable whose friction is over a fifth of its pretension, and this has 30%. By rule 5, a tool whose cable has snapped is stopped.
- Seen: it's ready with 9 uses, on each of 100 seeds. After the snap, 10,000 ticks of pitch 30 and 1,000 of pitch 60 were all `followed`, with no tension in the cable. It only stopped once the disk turned back. README.md's limit on friction covers a peg on a rough face, and not this.
- With `flex: 600` and no snap, a request for yaw -79 degrees ends the session. The cable is unbroken, but is said to have "lost tension, so it has broken or the peg has come out", and the use is spent.
- A friction of 35 was accepted on 68 seeds of 100. So was 24, on 12 of 100, with the forceps' own torques and `cable_stiffness: 120`. The catalog's forceps refused 22 and 23 even with stiff cables.

**2. A motor that sticks during tensioning is reported as a broken cable.** Attach `Tool { ..forceps(), max_stretch: 9 * degree }` with the default builds. In tensioning, wait for disk 1's `tension()` to fall to 100 and rise to 200, and then set its `is_motor_stuck`.
- Right: `:disk(1, :motor_stalled)`, as the catalog's forceps give. Rule 5 says which part failed, and this is the arm's motor.
- Seen: "disk 1: its cable lost tension, so it has broken or the peg has come out", with the peg in and the cable at twice its pretension. So a sound tool would be thrown away, and the bad arm kept. With a `max_stretch` of 7 degrees, 125 of tensioning's 1,012 ticks give this. No use is spent.

**3. A peg that catches late is said to hold only one way, although it held both ways.** Give the forceps' disk 0 `Build { misses: 5, hole: 200 * degree }`.
- Right: ready, or a refusal which says that the peg caught too late to be proved. Rule 5 says how a part failed, and NOTES.md's "the diagnosis is that of the last round" doesn't explain it, since both sweeps of that round held.
- Seen: "disk 0: it only holds when turned back, so its peg is slipping". The peg never came out once it had caught, and carried -222 back and then 220 forward. No use is spent.

### For the owner to decide
Each of these was seen. All but the last two are already in README.md or NOTES.md.
- **A spike can end a session.** A motor reads 0 for ten ticks. If it then reads 100, the session goes on, but if a spike hides that reading, the cable has "lost tension". The ticket's repeat of the last torque asks for this, and its "A spike never ends a session" (rule 13) rules it out.
- **An overload that starts in the charge's last tick spends a use on a session of one tick** (NOTES.md's open question). With no number and one use left, the tool is then used up.
- **A peg that comes out on a face with a friction of 25** left the forceps ready for all 10,000 ticks of a held pose.
- **A worn peg and a bump** made a tool ready with its peg out, at 14 of 360 places for the bump, with a `min_stretch` of 1.9 degrees. The forceps refused all 360.
- **A use is lost** if a tool is pulled out in its write and the driver restarts, or 16 other tools are pulled out in their charges. **A session is free** if a spent mark is misread as unused twice.
- **A smaller glitch isn't passed over.** One reading of 400 in the charge stops the forceps as "too tight", where 401 changes nothing.
- **A stuck motor can cost a use.** One that sticks in the forceps' last 25 ticks of tensioning, or in the charge, is still within 10 degrees of its target. So the tool becomes ready, with 9 uses.
- **The bench panics if `bench.driver` is replaced during a write,** with "the driver started a transfer during another". README.md tells a host with its own motors to abandon the transfer, and the bench doesn't do that by itself.

## 2027-01-09, again, at 157c8c8

The code hasn't changed since the review above, so its bugs and gaps stand. I looked elsewhere, from callers that weren't committed: about 35,000 drawn tools, each started up and then driven to its cables' limits; 150,000 forceps with a drawn mix of bumps, rough patches, worn pegs and bad cables; stiffer back stops; sensors that are noisy, offset or up to 7 ticks late; one wrong reading within the overload at every tick of engaging and tensioning; a cable with no room to pay out; numbers that change during a stay; and README.md's lengths of a charge. None of the 150,000 was wrongly accepted, late sensors did no harm, and the lengths are right.

### Bugs, worst first
**1. A request that's `followed` drives a sound tool into its back stop. The session ends, and the cable is said to have broken.**

```stet
tool = Tool { ..forceps(), torques: Torques { pretension: 600, proof: 3000, overload: 4500 } }
build = Build { slack: 60 * degree, cable_stiffness: 400 }
var bench = Bench(Driver(1), Specimen(tool, [build; 4]))
bench.attach()
status = bench.start_up()
for _ in 0..1000 { _ = bench.tick(Pose { pitch: 40 * degree, yaw: -45 * degree }) }
```
- Right: the wrist holds that pose or a scaled-back one, or else the tool is refused before it spends a use. Its travel (117 degrees) and stretch (6) are well within its description's ranges. NOTES.md refuses a description that contradicts itself, which tool.stet explains as one with which "even a sound tool would fail in use".
- Seen: it's ready with 9 uses, and 148 ticks are `followed`. Then the motors go limp, so the jaws would let go: "disk 2: its cable lost tension, so it has broken or the peg has come out". The peg is in, the cable carries 570 mN·m, and the motor reads -158, pressed against the stop. It failed on each of 100 seeds.
- The forceps' own torques give it too, on each of 100 seeds. Use `Tool { ..forceps(), min_travel: 90 * degree }` and `Build { slack: 71 * degree, cable_stiffness: 13 }`, and ask for pitch 60 and yaw -60, which is scaled back. So did about 7,000 of 16,000 drawn tools that became ready with the largest `max_pay_out` that the driver accepts. I didn't see it with the catalog's forceps.

**2. A peg that never caught is reported as a broken cable.** Give the forceps' disk 0 `Build { face: :bump(90 * degree) }`, which puts a bump over its hole.
- Right: a diagnosis about the peg or the disk's face, such as `:not_caught`. Rule 5 says which part failed, and the motor never turned the tool's disk or loaded its cable.
- Seen: "disk 0: it turns too far, so its cable is broken or loose", for a bump anywhere from 84 to 96 degrees. So a tool that needs cleaning would be scrapped. No use is spent. engagement.tests expects this answer for a bump, but neither README.md nor NOTES.md gives it.

**3. Start-up rams a back stop that README.md allows, past the tool's overload.** Use `Tool { ..forceps(), torques: Torques { pretension: 400, proof: 1000, overload: 1500 } }` and `Build { cable_stiffness: 100 }`. The bench's stops all have 60 mN·m for each degree, so give disk 0's 1,200 between `sense` and `tick`:

```stet
depth = 30 * degree - sensors.disks[0].position
if bench.disks[0].is_caught and depth > 0 { sensors.disks[0].torque -= i16(depth * 1140 / degree) }
```
- Right: ready. README.md tells a tool's maker to keep a stop under 1.5 times the proof torque, less 4 times the friction, which is 1,468 here.
- Seen: the driver's own sweep takes the motor to -1,547, and the tool is refused with "disk 0: its torque is over the tool's limit". That happened from each of 40 starting angles, and no use is spent. A stop of 1,000 is accepted. With the forceps' torques, so was each that I tried, up to 286.

### For the owner to decide
Each of these was seen with the catalog's forceps.
- **One wrong reading in tensioning can pass a bad cable.** The ticket takes readings within the overload as they are, and NOTES.md refuses both of these cables.
  - With `friction: 30`, one reading of 0 or -300 made the tool ready, at 69 of tensioning's 666 ticks. When the cable then snapped, all 10,000 ticks of a held pose were `followed`.
  - A frayed cable (`cable_stiffness: 9`, which stretches 13 degrees where 10 are allowed) became ready after one reading of 300, at 169 of 2,203 ticks.
  - It can also condemn a sound cable, as one reading of 0 did at 378 of 1,012 ticks.
- **Nothing checks the arm's torque sensors, and nothing says how good they have to be.** With one that reads 20 mN·m high, the tool became ready, and a snapped cable went unnoticed for the rest of the run, over 16,000 ticks. With a noise of 20, a sound tool's "cable has too much friction", on each of 100 seeds.
- **A session takes requests while the wrist is still in its cannula.** The bench takes it out as a session begins, which real hardware won't do. With `hold_wrist` after `start_up`, README.md's pitch of 30 ended the session in 19 ticks, as "its cable lost tension", with a use spent. The signal is ignored by design, but README.md doesn't tell a host to ask for a straight wrist until it's out.
- **Scaling back changes the grip.** A grip of 20 degrees became 15.3 when pitch 60 and yaw 60 were asked for with it, so a move past a limit could drop what the jaws hold.
- **A number that changes after a tool is attached is ignored, even while the tool waits.** A used-up tool that was attached under 7, and only held once the host had moved on to 8, resumed 7 for nothing. One that was given 7 a tick late paid a second use when it came back under 7.
- **Two tools with one serial can give a free session,** and `forceps()` gives every tool the serial 1 by default. After one was pulled out as its charge began, a used-up one became ready on that arm.

## Since those reviews
The first review's bugs 1 and 2 and the second's bug 1 are fixed. No session begins in a spike's tick now, and a sensor whose offset would hide a snap is refused. README.md says how good a sensor has to be, and warns of one wrong reading. The other findings stand.
