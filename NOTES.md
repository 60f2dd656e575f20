# Notes

## Open questions
SPEC.md is a brief, so these were decided without the owner.

1. **What if a tool is pulled out as its use is written, and never comes back to that driver?** The write may have landed with nobody left to confirm it, and nothing kept on the tool alone can settle that. So the driver remembers the unconfirmed use, and the tool's next session on that driver takes it up in place of a new one. If the driver is restarted first, the tool may lose that one use. It never gets a free session.
2. **When is a session successful?** When the tool has passed every check and the driver first accepts motion. A tool that fails later has still been used.
3. **What kind of wrist is it?** One cable on each disk, and three angles: pitch, yaw and grip. A cannula is taken to hold the wrist straight until the driver is ready.
4. **What should the motors do after a failure?** They go limp, since holding would keep up an overload, or let three cables drag the wrist when the fourth has broken. A tool that's gripping lets go.

## Rules that must always hold
1. My requests move nothing until every disk has proved engagement in both directions, and every cable is tensioned.
2. Friction is never taken for engagement.
3. No cable is sent past its limits. A request that's too large is scaled back as a whole, so the wrist still goes the way that I asked.
4. A tool's use count falls exactly once for each successful session, even if I pull the tool out during the write.
5. A tool that fails is stopped at once, and I'm told which part failed and how.
6. Every tick gives me four targets, whatever the sensors or the tool's memory say.
