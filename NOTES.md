# Notes

## Open questions
SPEC.md is a brief, so these were decided without the owner.
- **Can the controller write to the file while someone is editing it?** We assume that it can't, as when the file is on a card that's been taken out. An edit or a `record` replaces the whole file, so a firing is lost without warning if the controller appends it at that instant, or through a file that it opened earlier. If it can, it has to take turns with this command, or keep its log in a file of its own.
- **Does the controller wait for a slow kiln?** We assume that it doesn't. It runs each step by the clock, and "fell behind" is measured against that schedule.
- **What are the controller's limits?** SPEC.md gives no numbers, so each memory file holds its own. A new one has 32 step slots and allows 1,300 °C, unless others are asked for.
- **How far off is "behind"?** More than 15 °C, unless another tolerance is asked for.
- **Should a memory that already loops, or breaks its own limits, be repairable?** For now it's refused whole, since we can't know what its programs were meant to be. Its firings can't be shown either.
- **Should names that look the same be refused?** For now "Çini" and "Çini " are two programs. So are two spellings of one accent, if something else wrote both into the file, and then a command takes the one that's spelled as it was typed. Refusing them would stop a potter from editing the wrong one, but would also lock such a file.

## Rules that must always hold
1. Editing my program never changes the steps that anybody else's runs.
2. After an edit, my program runs exactly the steps that I asked for. It shares an ending only if every step of that ending is the same.
3. Every program finishes. None loops, jumps to a missing step or ramps at 0 °C an hour.
4. A set of programs that needs too many steps, or gets too hot, is refused. One that fits is not.
5. An edit that's refused or interrupted leaves the file as it was, and no edit loses or alters the log that it found.
6. A firing is compared with the steps that it was meant to follow on the day, even if the program has changed since.
7. If my firing fell behind, I'm told in which step and when. If it didn't, I'm not told that it did.

## Other rules
- Names differ by case, and ı isn't i. An accent matches whether it's typed as one character or two.
- A memory holds at most 255 slots and 255 programs.
- Every edit repacks the whole memory, so slot numbers may change, and slots that no program reaches are dropped.
- An edit to a shared ending needs slots of its own, so even deleting a step can be refused when the memory is full.
- A hold has no temperature of its own. It keeps the one before it, or the kiln's first reading if it comes first. So the same hold can be shared by programs that reach it at different temperatures.
- Deleting a program's last remaining step leaves it empty, and it then finishes at once.
- A firing's schedule starts from its reading at minute 0. A ramp's time is rounded up to a whole minute.
- A reading at the minute where one step ends belongs to that step. Readings after the program's end aren't judged.
- Behind means too cold while heating, or too hot while cooling, and ahead is the opposite. A hold has the direction of the last ramp that moved, or heating if there was none.
- Firings are numbered in the log's order, counting only those that can be read.
- `record` is refused if a damaged record would run into the new one and hide it. That needs its checksum to match by chance, about 1 time in 4 billion. If the controller appended the new one, it's hidden, and the reports count the rest of it as damage.
- A name may look like a step, so `add ramp:950@60 hold:10` adds a program with that name and one step.
- Readings in a CSV file are whole minutes and whole degrees, in the columns `minute` and `celsius`, with commas between. They start at minute 0 and go forward.
