# kiln

`kiln` is a command for potters who share a kiln. Its controller holds very few steps, so programs that end the same way share those steps, and changing one by hand can spoil somebody else's firing. `kiln` edits your program in the controller's memory file without changing anybody else's. It also reads the temperature log in that file, and shows where a firing fell behind its program. [FORMAT.md](FORMAT.md) describes the file.

Build it with `stet release -o out/kiln`, and put out/ on your PATH. The examples below run in order from this folder, and `kiln --help` lists every command.

## Editing programs
A program is a list of steps. The step `ramp:950@60` heats or cools to 950 °C at 60 °C an hour, and `hold:10` keeps the temperature for 10 minutes. The controller keeps each step in a slot. A new file has 32 slots and allows 1,300 °C, unless you give your own controller's limits, and an edit that would pass either limit is refused.

    $ kiln kiln.mem new --max-steps 16 --max-celsius 1100
    Slots in use: 0 of 16. Temperature limit: 1100 °C.
    $ kiln kiln.mem add Bisküvi ramp:950@60 hold:10 ramp:100@80
    Slots in use: 3 of 16. Temperature limit: 1100 °C.
    $ kiln kiln.mem add Çini ramp:600@100 ramp:900@150 hold:10 ramp:100@80
    Slots in use: 5 of 16. Temperature limit: 1100 °C.

These seven steps take five slots, because the programs share their last two. If Bisküvi's second step changes, Çini keeps its own hold:

    $ kiln kiln.mem change Bisküvi 2 hold:45
    Slots in use: 6 of 16. Temperature limit: 1100 °C.
    $ kiln kiln.mem show Çini
    Step  Does                        Slot  Shared with
       1  ramp to 600 °C at 100 °C/h     5
       2  ramp to 900 °C at 150 °C/h     4
       3  hold for 10 min                3
       4  ramp to 100 °C at 80 °C/h      0  Bisküvi

You can also `list` the programs, `insert` or `delete` a step, `replace` all of a program's steps, or `remove` the program.

A new name can't begin with `ramp:` or `hold:`, since that's a step whose name was forgotten. A program that already has such a name still works.

## Checking a firing
The controller adds each firing to the file's log. If you took the temperatures yourself, `record` adds them from a CSV file, with commas between its cells. Its first line names the columns. The column `minute` has whole minutes since the start, which begin at 0 and go up, and `celsius` has whole degrees. Other columns are ignored.

    $ head -n 4 examples/slow-firing.csv
    minute,celsius
    0,20
    180,318
    348,596
    $ kiln kiln.mem record Çini 2027-01-05 examples/slow-firing.csv
    Recorded firing 1.

The controller runs each step by the clock, and doesn't wait for a slow kiln. So from the first reading on, the program says how hot the kiln should be at each minute. A reading is off if it's further from that than the tolerance, which is 15 °C unless you give another with `--tolerance`.
- A reading is **behind** if it's too cold while heating or in any hold, or too hot while cooling or in a hold that follows cooling.
- A reading is **ahead** if it's off in any other way.

`firings` lists the firings, and `firing` shows one of them step by step. Times are hours and minutes from the start.

    $ kiln kiln.mem firings
    Firing  Date        Program  Result
         1  2027-01-05  Çini     fell behind in step 2, at 6:40
    $ kiln kiln.mem firing 1 --tolerance 25
    Firing 1: Çini on 2027-01-05, from 20 °C, with a tolerance of 25 °C
    Step  From     To  Meant to                    Result
       1  0:00   5:48  ramp to 600 °C at 100 °C/h  on track
       2  5:48   7:48  ramp to 900 °C at 150 °C/h  behind at 2 of 3 readings (7:20 to 7:48)
                                                     at worst 48 °C too cold, at 7:48
       3  7:48   7:58  hold for 10 min             on track
       4  7:58  17:58  ramp to 100 °C at 80 °C/h   on track
    Result: fell behind in step 2, at 7:20

The result names the first reading that was behind, or if none was, the first that was ahead. Readings after the program's end belong to no step. The result may end with these warnings, in this order:
- It says "the readings stop at 0:05 of 6:10" if they stop before the program ends.
- It says "no readings from 0:05 to the end at 6:10" if they go on after the end, but the last one up to the end is more than 60 minutes before it.
- It says "overheated after the end, to 1400 °C at 9:00" if a reading after the end is more than the tolerance above both the first reading and every ramp's target. It gives the hottest, and the earliest if they tie.

`record` rejects a CSV file in which a quoted cell runs over a line break, and names the line where the cell starts. Otherwise two ditto marks (") in a column of notes would swallow the rows between them.

## Making room with the shelf
A program is either loaded in the controller, or on the shelf, where it takes no slots. The shelf is in the same file, and holds up to 255 programs that would each fit in the controller alone. `shelve` moves a program there, `draft` adds a new one there, and `load` moves one into the controller. Here two programs fill a controller that has 5 slots:

    $ kiln small.mem new --max-steps 5
    Slots in use: 0 of 5. Temperature limit: 1300 °C.
    $ kiln small.mem add Bisküvi ramp:950@60 hold:10 ramp:100@80
    Slots in use: 3 of 5. Temperature limit: 1300 °C.
    $ kiln small.mem add Çini ramp:600@100 ramp:900@150 hold:10 ramp:100@80
    Slots in use: 5 of 5. Temperature limit: 1300 °C.
    $ kiln small.mem add Sır ramp:1040@60 hold:15 ramp:100@80
    kiln: refused: the programs need 7 step slots, and the controller has 5
    To make room, shelve: Çini
    $ kiln small.mem shelve Çini
    Çini is on the shelf.
    Slots in use: 3 of 5. Temperature limit: 1300 °C.
    $ kiln small.mem shelf
    Program  Steps  Needs
    Çini         4      2
    Slots in use: 3 of 5. Temperature limit: 1300 °C.

The Needs column says how many more slots `load` would take. A refusal spares the programs that were fired most recently, and names others even if the shelf is full. Nothing is shelved unless you ask. `list` shows only loaded programs, but `show`, `record`, `remove` and the edits work on a shelved one too, and don't load it.

## Cleaning the log
A power cut can leave part of a firing's record in the log. `firings` and `firing` skip it and warn, until you remove it with `clean`. The readable firings stay as they are. The first line here imitates a power cut, so don't try it on your real file:

    $ printf FIRE >> kiln.mem
    $ kiln kiln.mem firings
    Firing  Date        Program  Result
         1  2027-01-05  Çini     fell behind in step 2, at 6:40
    kiln: skipped 4 damaged bytes in the log, so a firing may be missing
    $ kiln kiln.mem clean
    Removed 4 damaged bytes from the log.

If some of the damage may be a shelf, `shelf` warns of it and `clean` is refused, since it may be the only copy of somebody's steps. Damage may be a shelf if it has the shelf's marker in it. So may the damage that begins the log, unless it starts with `FIRE`, as a firing's record does, or is just `F`, `FI` or `FIR`. So a first firing with a damaged start can't be cleaned either.

## What to watch out for
- **Take the card out of the controller before you change the file.** Several people can edit at once, but a firing that the controller logs during an edit, a `record` or a `clean` can be lost.
- **`record` uses today's steps, whatever date you give.** So record a firing before you edit its program.
- **`record` can't be undone.** A firing that's recorded twice, or with a wrong date, stays in the log. Edits have no undo either, so check a step's number with `show` first.
- **A wrong first reading shifts the whole schedule,** because the steps are timed from that temperature.
- **Each ramp's time is rounded up to a whole minute.** If your controller doesn't round too, a good firing with fast ramps can seem to be off.
- **`clean` removes a whole firing for one wrong bit, and keeps no copy.** It also removes one with an impossible date, or with two readings in one minute. Copy the file first if you may want them.
- **Damage to the program memory makes the whole file unreadable,** with its shelf and its firings, and `clean` can't help. So keep a copy of the file.
- **One wrong bit in the shelf makes all of its programs unreadable,** and there's no repair. The other commands still work, but `clean` is refused from then on, so the warnings stay.

## Exit codes
| Code | Meaning |
|-|-|
| 0 | The command succeeded, even if a firing fell behind. |
| 1 | The request was refused. |
| 2 | The command line is wrong, or a file can't be read or saved. |
| 3 | Some output was lost. |
| 4 | The report skipped a damaged part of the log, or damage that may be a shelf. |
| 141 | The output went to a pipe that was closed. |

After 3 or 141, an edit or a firing has still been saved, so don't repeat it.

## What's proved, and what's only tested
What's proved holds for every input, in any run that finishes. What's only tested has been tried on examples. In short, the rules for editing programs, judging a firing and cleaning the log are proved. Reading what you type, most of the printing, and saving to the disk are only tested. `stet prove --list-claims` lists all of the claims exactly.

### Editing
These rules are proved:
- An edit does just what you asked to your program, and never changes or moves anybody else's.
- An edit is accepted if it makes sense, and there's any way to fit the outcome within the limits.
- Each loaded program runs exactly its steps and then stops. The limits on slots and temperature are kept, and packing uses as few slots as any layout could.
- An edit or a `record` finds a program however its accents were typed, and no new program gets a step for its name.

It's only tested that `list` and `show` say rightly who shares a step, and that `show` and `firing` match accents too.

### The shelf
These rules are proved:
- Moving a program keeps its steps, no name is both loaded and shelved, and the shelf keeps its limits.
- Once you've shelved the programs that a refusal chooses, your request is accepted. If you shelve only some of them, it isn't. The choice never includes your own program.
- The figure for Needs is a program's steps, less the longest ending that a loaded program has too.

It's only tested that a refusal always reaches a choice, spares the programs that were fired most recently, and prints the names.

### Firings
These rules are proved:
- If the log is undamaged, a firing of any program can be recorded. It reads back with its date, its readings and the program's present steps, and the earlier firings are unchanged.
- Each step takes over where the one before ended, and lasts as long as its rate or its hold says. A reading during a step counts as behind or ahead exactly when it's further from that schedule than the tolerance.
- The result says "fell behind" exactly when some reading was behind, with the step and time of the earliest. If none was, the same goes for "ran ahead". It says "on track" exactly when some reading was judged and none was off.
- Each of the three warnings is added exactly when it applies.
- The figures for the warnings, and for a step that was off, are worked out correctly.

If the log is damaged, every `record` checks that the new firing and the earlier ones read back, and otherwise saves nothing. It's only tested that every row of a CSV file gives its reading, and that those figures are put into the right words and rows.

### The file and `clean`
These rules are proved:
- Programs and firings read back as they were written. However damaged a log is, no firing is made up or altered.
- A file's new contents can always be read, and every command but `clean` keeps every byte of the log. Commands that only show something never save.
- `clean` removes just the bytes that the reports skipped, and leaves the programs and the readable firings as they were.
- On a file that can be read, `clean` is refused exactly when some damage may be a shelf, by the rule above.

It's only tested that the checksums notice damage, that every whole firing in a damaged log is found, and that the rule covers what's left of a shelf. The rule misses a shelf whose start has been overwritten with `FIRE` and whose last marker is damaged too.

### Every command
These are only tested:
- The command line is read as you meant it, and the messages and exit codes are right.
- The contents that were worked out are the ones that are saved, in the layout that FORMAT.md gives.
- A crash, a full disk or two people at once leave a whole file, and lose nothing that was reported as saved.
- No command panics or runs out of memory. That's been tried with 255 slots, 255 loaded and 255 shelved programs, a firing of a million readings, and 100,000 torn records.
