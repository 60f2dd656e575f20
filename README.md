# wrist

This package drives a surgical robot's wrist. A tool snaps onto four motors at unknown angles, and each of its four disks winds one cable. The driver proves that every motor has caught its disk, tensions the cables and spends one of the tool's uses. Only then does it turn the wrist's pitch, yaw and grip into motor targets. A tool that fails is stopped, and gets a diagnosis such as "disk 2: its peg never caught".

The driver does no input or output, so a *host* program connects it to the motors. It comes with a simulated bench, and has never been tried on hardware. Angles are whole millidegrees, and torques are mN·m.

## Try it
Add the package to your project with `stet add PATH/TO/THIS/FOLDER lab/wrist`. Save this as src/main.stet, and run it with `stet run src/main.stet`. It puts the catalog's forceps on the bench, and asks for a pitch of 30 degrees.

```stet
import lab/wrist { Driver, Pose, degree }
import lab/wrist/bench { Bench, Specimen }
import lab/wrist/catalog { forceps }

fn main() {
  var bench = Bench(Driver(arm: 1), Specimen(forceps()))
  bench.attach()
  for _ in 0..5000 {
    output = bench.driver.tick(bench.sense(), Pose { pitch: 30 * degree })
    bench.apply(output)
    if bench.driver.status() is :failed(diagnosis) { fail diagnosis }
  }

  Console.print("{bench.driver.status()}, with {bench.specimen.uses_left()} uses left")
}
```
It prints `ready, with 9 uses left`. For a longer tour, with faults, run `stet run demo/main.stet` in this folder.

`status()` tells you how far a tool has come. On the bench it's ready about 3 seconds after it's attached, or later if a peg is slow to catch or a cable is soft.

| Status | What the driver is doing |
|-|-|
| `no_tool` | It's waiting for a tool to be attached. |
| `reading` | It's reading the tool's description and its count of uses from the tool's memory. |
| `waiting` | It's waiting, for as long as it takes, for the wrist to be held in its cannula. |
| `engaging` | It's wiggling each disk until its peg catches, and holds the tool's *proof torque* both ways. |
| `tensioning` | It's measuring each cable, and finding its *home*, where it carries the tool's *pretension*. |
| `charging` | It's spending one of the tool's uses, or resuming its last session. This is the *charge*. |
| `ready` | It's following requests. This is a *session*, and `report()` gives its procedure, uses and stretch. |
| `failed` | It has stopped the tool until that's removed. diagnosis.stet lists the reasons. |

The stages from `reading` to `charging` are *start-up*, in which requests are refused. A session begins with the first request that's accepted, and a tool that fails after that has still been used.

## What a host must do
**Call `tick` a thousand times a second, and do what it returns.** Keep one `Driver` for each arm, each with its own number, for as long as that arm runs. Your own code takes the place of the bench's `sense` and `apply`:

- You give it `Sensors`. They say whether a tool is present and whether its wrist is held, and give any procedure's number, each motor's position and torque, and the reply to any memory transfer that has ended.
- You get an `Output`. It has four `targets`, whether the motors are to be powered, any one-byte memory `transfer` to start, and whether the request was `refused`, `followed` or `scaled_back`.

When a tool is removed or the driver is replaced, abandon its transfer. The motors go limp after a failure, so a tool that's gripping lets go.

**Set `is_wrist_held` on every tick that the wrist is in its cannula.** Start-up turns the disks through their whole travel, so it only runs there. If you leave the signal out, it's false, and a good tool waits with its motors limp. If it's false for any tick of engaging or tensioning, the tool waits again, and then starts afresh. From the charge on, it's ignored, so **ask for a straight wrist until the wrist is out.**

**Let a limp motor turn** as a bent wrist is straightened into its cannula. If your hardware doesn't, the tool can fail as overloaded as soon as it's held. Straightening a wrist against powered motors can overload them too.

**Debounce `is_tool_present`.** One false tick is a removal. It ends a session, as replacing the `Driver` does, and the next session costs another use unless it's resumed.

**Use good torque sensors.** A sensor's noise may be up to a tenth of the pretension, and its steady offset up to a tenth either way. That's 10 mN·m each for the forceps. A noisier sensor, or one that reads high, can get a sound tool refused for its friction. One that reads low hides nothing, but its cable is tightened by that much. If it's low by about half of the proof torque, the back stop can't be found, and the disk "stops short of its travel".

**Filter glitches out of the torques.** Readings within the tool's overload are taken as they are. One wrong reading in tensioning can pass a bad cable or condemn a sound one, and one in the last sweep back of engaging can misplace the back stop. You needn't do anything about spikes over the overload once the charge has started (see "When a tool is stopped").

**Give each procedure a number, if a tool should last for all of it on one use.** Set `procedure` in `Sensors` to a number from 0 to 4,294,967,295. The one that's given in the tick that a tool is attached holds until it's removed. If you leave it out, each attachment costs a use.

- **Never reuse a number, since no driver can tell.** A tool whose last session had that number would get the new procedure for nothing, even if it's worn out. So keep numbers apart across restarts, and across all the hosts that share tools.
- **Never share tools with a driver from before procedures had numbers.** It leaves a tool's record of its last number alone, so that session could still be resumed for nothing after one of its own.

A tool's first session under a number costs one use. If the tool comes back under that number, it resumes the session for nothing, on any arm or driver, and even with no uses left or after a failure:

```stet
import lab/wrist { Driver }
import lab/wrist/bench { Bench, Specimen }
import lab/wrist/catalog { forceps }

fn main() {
  var bench = Bench(Driver(arm: 1), Specimen(forceps()))
  for number in [u32(7), 7, 8] {
    bench.procedure = number
    bench.attach()
    if bench.start_up() is :failed(diagnosis) { fail diagnosis }
    if bench.driver.report() is some(report) {
      kind = if report.is_resumed { "resumed" } else { "new" }
      Console.print("{number}: {kind}, with {report.uses_left} uses left")
    }

    bench.remove()
  }
}
```
```
7: new, with 9 uses left
7: resumed, with 9 uses left
8: new, with 8 uses left
```

Only a tool's latest session can be resumed. Once a charge under another number, or none, has begun, the earlier number may cost a use again. A returning tool gets the whole start-up, including the status `charging`.

## What a tool's maker must allow for
To make a tool, fill in a `tool.Tool`, and write `tally.new_memory(tool)` to its memory. That has 256 bytes, which hold up to 64 uses, and tool.stet, receipt.stet and tally.stet give the layout. **Give each tool its own serial.**

**Keep a cable's friction, plus the larger of the sensor's noise and offset, within a sixth of the pretension.** A snapped cable still shows its friction and its sensor's offset, and a quarter of the pretension would pass for a load. So start-up slackens each cable, and averages what its motor reads. The tool is refused before the charge if the friction, with or without the offset, is over a fifth of the pretension. The driver can't tell which is to blame, so it says "its cable has too much friction, or its torque sensor is faulty".

**Leave a margin in the range of stretch.** A cable's stretch is how far its disk turns from the pretension to the proof torque, and a tool is refused if that's out of its range. Noise at both ends blurs it by up to a fifth. A description is refused if it allows a cable too stiff to test, which is one that stretches under 0.75 degrees, or under 0.2 from slack to its pretension.

**Leave 2 degrees between a disk's back stop and its cable's limit,** which is `max_pay_out` from home. Add what the stop gives under ten times the sensor's noise. That's a third of a degree on the bench, whose stops take 60 mN·m for each degree and whose noise is 2. Measure to where the disk first touches the stop. The description's travel is no guide, since it includes all that the stop gives under the proof torque.

A tool with no room is refused before the charge, because that disk "stops short of its travel", and one with less than the above may be. The driver takes a stop for a spring, and traces it back from half of the proof torque, so leave more for one that's softer at first.

**Leave room to gauge the slack cable.** However little a cable pays out, it has to be slack for 3 degrees before the stop, plus what the stop gives under the pretension. With less, the tool may be refused for its travel or its friction.

The limits below also bear on a tool's stops, its disks' faces and its `min_stretch`.

## When a tool is stopped
Whenever the motors are powered, one that's *stalled*, which is more than 10 degrees from its target, stops the tool in that tick. So does a torque over the tool's overload, unless it's a spike that's passed over. In the charge, so does any other torque that isn't from half to one and a half times the pretension. In a session, a cable that's *slack*, which is under a quarter of the pretension, stops the tool after 11 such ticks in a row. So a snap is found in its eleventh tick, or later if noise takes some readings up to a quarter.

A *spike* is a torque reading over the overload, in either direction and of any size, when none of that motor's previous 100 readings was over it. Cautery causes them. Each motor is judged on its own, by its readings since the tool was attached, including any while it was limp.

Before the charge, the disks are being driven into their stops, so even a spike stops the tool. From the start of the charge on, a spike is passed over, and isn't reported. The tick goes on as though that motor had repeated its last torque, so if its cable was slack, it's slack for one more tick. A true overload is then stopped in its second tick.

No session, new or resumed, begins in a spike's tick. The charge goes on, with the motors powered and the request refused, until the first tick whose four real readings are in its range. That's four ticks later at most, and a failure meanwhile costs what one in the charge's last tick does.

## Limits
These are all known and accepted.

**In a session**
- A session takes requests while the wrist is still in its cannula, so a host must ask for a straight wrist until it's out. On the bench, a pitch of 30 degrees there stops the forceps within 20 ticks, as a cable that has lost tension.
- A request that's too large is scaled back toward the straight wrist. That shrinks the grip too, so the jaws may drop what they hold.
- A peg that comes out on a rough face can go unnoticed until its disk turns back. Friction of a quarter of the pretension (25 mN·m for the forceps) passes for a cable's load, and requests are still `followed`. Keep a face's friction, with the sensor's noise, under that.

**In start-up**
- Start-up can't see a far stop within `max_pull`. The tool becomes ready, and is stopped as overloaded when a request drives its disk into that stop.
- A stop that's too rigid is taken for friction, and its tool is refused. A stop has to keep a quarter of the proof torque through a retreat of half a degree. So its stiffness for each degree has to be under 1.5 times the proof torque, less 4 times the disk's friction, which is about 300 mN·m for the forceps. The bench's stops have 60, which is too rigid for a proof torque of about 40.
- That bound on a stop's stiffness is too generous for a strong tool. With torques of 400, 1,000 and 1,500 it allows 1,468, but a stop of 1,200 is rammed past the overload.
- A worn peg and a bump can imitate a very stiff cable. If the peg comes out and slides onto a bump where the taut cable should be, only the stretch tells them apart. So set `min_stretch` above what any bump gives between the pretension and the proof torque. At the forceps' torques, the bench's bump gives 2 degrees. The forceps ask for 3 and refuse it, but a tool that allows 2 or less can become ready with its peg out.
- A diagnosis isn't always right. A peg that catches in the last round of engaging can be said to slip. A bump on a disk's face can be called a broken cable, or an overload.
- A wrong reading that's within the overload isn't a spike, and can stop a charge.

**In counting uses**
- A motor that sticks at the very end of tensioning, or in the charge, costs a use. It's still near its target, so it's only named once the wrist moves.
- Two tools with one serial can give a free session, and `forceps()` gives serial 1 by default.
- Two reads that agree are believed. Any one read of the memory may be wrong. But if a spent use is misread as unused twice running, the tool gets a free session. The same in its record of the last procedure can give one too, or cost a use.
- A use can be lost if a tool fails or leaves during the write. The write can't be called back once it has started, about 7 ticks before the session on the bench, or up to 70 under a number. The driver remembers that use, and the tool's next new session on it takes the use up, under any number. It's lost if the tool never comes back, the driver is replaced first, or 16 other tools displace it, even with charges that cost them nothing. Meanwhile other arms count it as spent, and refuse a tool whose last use it was.
- There's one exception to that. If the charge got as far as its last write, another driver may resume it under the same number. Once that resumption has begun to write, the use may have paid for a session, so the first driver may no longer take it up. If the resumption is cut short too, the use is lost unless the tool resumes before it's next charged.

**On the bench**
- The bench panics if its driver is replaced during a write.

## What's proved
These hold of `Driver.tick`, for any sensor readings and any requests. They're about what the sensors say, and not about the tool behind them. The claims are on `tick` itself, in proved.stet and in laws/.

A stuck motor only counts as stalled once its target is 10 degrees away, and friction can make a slack cable read as loaded (see Limits). That start-up refuses whatever would hide a snap is only tested.

**Every tick**
- It never panics, allocates or loops forever.

**Waiting** (laws/waiting.stet)
- Before the charge, no motor is powered in a tick in which the wrist isn't held. At no stage is a wrist that isn't held sent past its cables' limits.
- A tool that's waiting, engaging or tensioning waits in any tick in which the wrist isn't held, whatever its motors read. Nothing is written, and the request is refused.
- Once the wrist is held, a waiting tool starts engaging from where its motors are, or else fails as overloaded.
- From the start of the charge, and after a failure, it makes no difference whether the wrist is held.

**Starting up** (laws/starting.stet, evidence.stet)
- No request is accepted until each disk has held forward, back and forward again, in three sweeps in a row, with the tool's travel between each. To hold is to carry the tool's proof torque, and then a quarter of it at every tick of a half-degree retreat.
- Friction can't hold, however large it is. That assumes that it changes sides as the simulator's does, building up within half a degree, and that the sensor's noise is under a quarter of the proof torque.
- A bump on a disk's face can't stand in for the back stop or the cable. That assumes one bump, under 60 degrees wide, and a peg that stays in once it's caught.
- No request is accepted until each cable has then been let down to half of its pretension, pulled up to the proof torque and released to the pretension. The stretch and the home that are reported come from those readings, and the stretch is in the tool's range.
- If the wrist isn't held for a tick before the charge, nothing that the disks have shown so far counts.
- All of that holds of a resumed session too.
- A refused request changes nothing.

**Moving** (laws/moving.stet, course.stet)
- Once the driver is ready, every target is within its cable's limits, measured from its home. That those are clear of the back stop is only tested.
- A request goes through the tool's matrix, with the measured stretch allowed for. If it's too large, all four offsets are scaled by the largest fraction that fits, and the tick returns that fraction. Any other request isn't scaled.
- The targets start from home, and go to that goal in a straight line. While the goal stays the same, none is ever more than 0.011 degrees off that line, however slow the tool. The disk with the furthest to go moves at the tool's top speed, and the others in proportion, so the targets do arrive.

**Spikes** (laws/spikes.stet, symptoms.stet)
- A spike is judged by that motor's previous 100 readings, and by none from before its tool was attached.
- From the start of the charge on, a tick with spikes gives the same output, and leaves the session in the same state, as if those motors had repeated their last torques. The one exception is a tick that would then begin the session. That stays in the charge, with the motors powered and their targets unchanged, and the session begins in the first tick whose real readings are in range, with no motor stalled.
- A session goes on through a spike, unless a motor is stalled, is overloaded with no spike, or has had a slack cable for the last ten ticks. A spike after ten slack ticks counts as the eleventh, and ends the session even if the cable has just recovered.
- A motor that reads over the overload in two ticks in a row is never powered in the second. Before the charge, it's never powered in the first.

**Stopping** (laws/stopping.stet, symptoms.stet)

From the start of the charge on, these take a motor's last torque in place of a spike, except where they say otherwise.
- The motors go limp in the tick of a removal or a failure, and a failure lasts until the tool is removed.
- Whenever the motors are powered, an overloaded or stalled one stops the tool in that tick, and the diagnosis names a motor that has the fault. If the wrist has left its cannula before the charge, the tool waits instead.
- No write starts, and no session begins, unless every motor's torque is from half to one and a half times the pretension. For a session, that's the real reading, so none begins in a spike's tick. Any other torque stops the charge in that tick. A cable is then only said to have lost tension if it's under that range, or to be too tight if it's over.
- A session ends once a cable has been slack for 11 ticks in a row, and no cable is blamed for ending one sooner.
- Nothing ends a session but an overload, a stall, a slack cable or a removal.

**Counting uses** (laws/counting.stet, laws/lifetime.stet, laws/procedures.stet)

A tool's *receipt* is the number of the procedure that it was last charged for. An arm *owes* a tool a use if it spent one in a charge that was cut short, and still remembers it (see Limits).
- Each time a tool is attached, its uses fall by exactly one if a new session begins, and otherwise not at all. A use that this arm owes it counts as one of them. That holds however often it waits, and whenever it fails or is pulled out. After a new session the arm owes it nothing.
- A session is resumed just when the tool was attached under its receipt's number, to an arm that doesn't owe it that use. `report()` says so, and gives the number that it was attached under and its true count.
- A new session leaves a receipt with its own number, or no receipt if it has none. A tool that leaves before its charge is unchanged.
- One use never pays for two procedures, or for a procedure and a session with no number. Over a tool's whole life, with any number of arms, other tools and restarts, it has spent a use for each session that had no number, or another than the session before.
- Coming back under the number of its last session never costs a tool a use, however many resumptions were cut short, unless a charge under another number, or none, has begun since.
- Every use that's gone was a session or is still owed, except that one can be lost each time a driver restarts, another tool comes to a driver that already remembers 16, or a resumption of a use that another arm owes is cut short.
- A write starts only while the status is `charging`. A charge changes only the record of its own use, the receipt and, if the last session was resumed, the record of which arm charged that. A resumption changes only one flag of the receipt.
- A charge that spends a use leaves its arm's number on it. If the tool has never been given a procedure's number, nothing but that use changes in its memory.
- A tool is never powered if its description is refused, or if it has no use left, none owed by this arm and nothing to resume.

The count's proofs assume that arms have different numbers and tools different serials, and that no procedure's number is reused. They assume that a tool's memory is changed only by this package's drivers, and never by older ones, and that a restart acts as a removal. They allow a write to leave any byte at its own address, but to change no other, and a read to give any wrong byte, but not the same one twice running from one address (eeprom.stet).

## What's only tested
The tests check these on the simulated bench alone:
- That sound tools do get to be ready, with proof torques of 100 to 6,000, and that start-up ends if the wrist stays held. A driver that never became ready would meet the claims.
- On drawn tools of any strength and stiffness: that a friction of a quarter of the pretension is refused, that no friction and offset that's accepted hides a snap, that a sensor within the limits above is accepted, that no accepted request drives a disk into its back stop, and that a motor that sticks in start-up is named unless it's already about home.
- That the other faults get the right diagnosis, that a cable that snaps isn't put down to friction unless its disk has just met some, and that tension and stretch are measured well. Limits gives the diagnoses that are known to be wrong.
- That a run with spikes goes on having the same targets as one without. What's proved is about the spike's own tick.
- That the fixed-point matrix and its allowance for stretch are accurate, against a plain version in floats and on the bench.
- That a tool that's used up or unreadable is refused without waiting, and that a good one gets as far as waiting.
- That a description is decoded as tool.stet lays it out, and refused if it's damaged, contradicts itself or allows a cable too stiff to test. The proofs take the decoder's answer as given.
- That a tool with no uses left isn't refused when it can resume or is owed a use, and how many ticks a charge takes, or a spike holds a session back.
- That a tool from before there were receipts has nothing to resume, and that one that's never given a number has the same transfers as it had then.
- That it's the oldest unconfirmed use which gives way to a seventeenth.

## Working on the package
`stet prove --thorough` proves the claims, and `stet test --thorough` runs the tests. NOTES.md has the rules that must always hold, and the finer ones that this page leaves out.

| Where | What's there |
|-|-|
| wrist.stet | The `Driver`, which takes a tool from each stage to the next. |
| reader.stet, admission.stet | They read a tool's memory, and decide whether it may have a session. |
| start_up.stet | The three powered stages of start-up. engagement.stet and tension.stet do the work for each disk, and charge.stet writes the memory. |
| session.stet, motion.stet | They watch a session, and turn its requests into targets. |
| proved.stet, laws/ | The claims about whole ticks and runs. A file that says "Only proofs use this" states their terms apart from the driver. |
| bench.stet, simulation/ | The simulated bench. |
| tests/ | Tests of the whole driver on the bench, which share tests/helpers.tests. |

On the bench, `attach` puts the wrist in its cannula, and it comes out as a session begins. `free_wrist` takes it out at any other time, and `hold_wrist` puts it back. A charge there lasts 17 ticks for a tool that's never given a number, up to 98 for one that is, and up to 10 for a resumption.

A tick averages 15 to 40 ns on an x86-64 server. To time it on yours, run `stet build timing/main.stet -o tmp/timing && tmp/timing`.
