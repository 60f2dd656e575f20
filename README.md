# wrist

A driver that couples four motors to a cable-driven tool, for a surgical robot's simulated bench. It reads the tool's memory, wiggles each disk until its peg catches, tensions the cables, measures their stretch and spends one of the tool's uses. Only then does it turn wrist angles into motor targets. A tool that fails gets a diagnosis, such as "disk 2: its peg never caught".

The driver does no input or output. Call `tick` a thousand times a second with what the sensors say, and do what it returns. Angles are whole millidegrees, and torques are mN·m.

## Using it
Add it to your project with `stet add PATH/TO/THIS/FOLDER lab/wrist`. This program drives the simulated bench that comes with it:

```stet
import lab/wrist { Driver, Pose, degree }
import lab/wrist/bench { Bench, Specimen }
import lab/wrist/catalog { forceps }

fn main() {
  var bench = Bench(Driver(arm: 1), Specimen(forceps()))
  bench.attach()
  for _ in 0..5000 {
    output = bench.driver.tick(bench.sense(), Pose { pitch: 30 * degree })
    bench.apply(output)
    if bench.driver.status() is :failed(diagnosis) { fail diagnosis }
  }

  Console.print("{bench.driver.status()}, with {bench.specimen.uses_left()} uses left")
}
```
It prints `ready, with 9 uses left`. For a longer tour, with faults, run `stet run demo/main.stet`.

With your own motors, keep one `Driver` for each arm, each with its own number, and replace `sense` and `apply`:

| Each tick | |
|-|-|
| You give `Sensors` | Whether a tool is present, each motor's position and torque, and the reply to any memory transfer that has ended. When a tool is removed, abandon its transfer. |
| You get an `Output` | Four `targets`, whether the motors are to be powered, a one-byte memory `transfer` to start, and whether the request was `refused`, `followed` or `scaled_back`. |

`status()` gives the stage or the diagnosis (diagnosis.stet lists them), and `report()` a ready tool's uses and stretch. To make a tool of your own, fill in a `tool.Tool`, and write `tally.new_memory(tool)` to its memory.

On the bench, a tool is ready about 3.5 s after it's attached. A tick then averages 35 to 55 ns on an x86-64 server. To time it on yours: `stet build timing/main.stet -o tmp/timing && tmp/timing`.

## What's proved
These hold for any sensor readings and any requests.
- A tick never panics, allocates or loops forever.
- No request is accepted until each disk has held at its back stop and then, one forward sweep later, at its taut cable, with the tool's travel between them. To hold is to carry the tool's proof torque, and then a quarter of it at every tick of a half-degree retreat. A refused request changes nothing.
- Nor is one accepted until each cable has then been let down to half of its pretension, pulled up to the proof torque and released to the pretension. The stretch and the home that are reported come from those readings, and the stretch is in the tool's range.
- Friction can't hold, however large it is, provided that it changes sides as the simulator's does, builds up within half a degree, and the sensor's noise is under a quarter of the proof torque.
- Once the driver is ready, every target is within its cable's limits, measured from the home that tensioning found. The request goes through the tool's matrix, with the measured stretch allowed for. If it's too large, all four offsets are scaled by the largest fraction that fits, which is the one that the tick returns.
- The targets start from home, and go to that goal in a straight line. The disk with the furthest to go moves at the tool's top speed, and the others in proportion, so the targets do arrive.
- The motors go limp in the tick of a removal or a failure, and a failure lasts until the tool is removed.
- At every stage, an overloaded or stalled motor stops the tool in that tick, and the diagnosis names a motor that has the fault. No write starts, and no session begins, while a cable is slack. A session ends once a cable has been slack for 11 ticks in a row, and nothing ends it but these faults or a removal.
- The memory is written only while a use is being charged, and a session begins only as the mark of a spent use is read back. A charge changes one slot of the tally. Wherever it's cut off, and whatever byte a torn write leaves, a fresh slot costs one use or none, and exactly one if it's confirmed. Finishing a slot that was already spent costs nothing more. These counts assume only that the memory never gives the same wrong byte twice running from one address.

## What's only tested
- That a tool which is put back is charged to the same slot, which makes the count fall exactly once for each session. The tests pull it out at every tick of the charge, and pass tools between two arms. NOTES.md has the case in which a use can be lost.
- That sound tools do engage, that each fault gets the right diagnosis, and that tension and stretch are measured well. These were tried on the simulated bench alone, and never on hardware.
- The coupling matrix and its allowance for stretch, against a plain version in floats.
- Reading and decoding the tool's memory.
