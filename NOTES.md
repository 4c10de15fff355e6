# Notes

## Open questions
SPEC.md is a brief, so these were decided without the owner.
- **Does the controller wait for a slow kiln?** We assume that it doesn't. It runs each step by the clock, and "fell behind" is measured against that schedule.
- **What are the controller's limits?** SPEC.md gives no numbers, so each memory file holds its own. A new one has 32 step slots and allows 1,300 °C, unless others are asked for.
- **How far off is "behind"?** More than 15 °C, unless another tolerance is asked for.
- **Should a memory that already loops, or breaks its own limits, be repairable?** For now it's refused whole, since we can't know what its programs were meant to be.

## Rules that must always hold
1. Editing my program never changes the steps that anybody else's runs.
2. After an edit, my program runs exactly the steps that I asked for. It shares an ending only if every step of that ending is the same.
3. Every program finishes. None loops, jumps to a missing step or ramps at 0 °C an hour.
4. A set of programs that needs too many steps, or gets too hot, is refused. One that fits is not.
5. An edit that's refused or interrupted leaves the file as it was, and no edit loses or alters the log.
6. A firing is compared with the steps that it was meant to follow on the day, even if the program has changed since.
7. If my firing fell behind, I'm told in which step and when. If it didn't, I'm not told that it did.
