# Notes

## Rules that must always hold
1. Editing, shelving or loading my program never changes anybody else's.
2. After an edit, my program runs exactly the steps that I asked for. It shares an ending only if every step of that ending is the same.
3. Every program finishes. None loops, jumps to a missing step or ramps at 0 °C an hour.
4. A set of programs that needs too many steps, or gets too hot, is refused. One that fits is not. The shelf holds at most 255 programs, and the controller could hold each of them alone.
5. A name belongs to one program, which is either loaded or shelved. Moving it never loses it, doubles it or changes its steps. The controller's memory holds only the loaded programs, and an empty shelf takes no bytes.
6. If I shelve the programs that a refusal names, and the shelf has room for them, my request then succeeds. If I leave any one of them loaded, it doesn't.
7. A command that's refused, or interrupted before it has saved all of its change, leaves the file as it was.
8. Every command but `clean` keeps every byte of the log that it found, so nothing is cleaned unasked.
9. `clean` never changes a program or the controller's limits. Afterwards I can read exactly the firings that I could before, each under the same number and with the same report.
10. Damage to the shelf never yields wrong steps. No save, not even `clean`, discards damage that may be a shelf, and `shelf` warns me of it.
11. `record` logs a reading for every row of my file, or logs nothing. A blank line, or a row of only empty cells, isn't a row, and `record` skips it.
12. A firing is compared with the steps that it was meant to follow on the day, as the log has them, even if the program has changed since.
13. If my firing fell behind, I'm told in which step and when. If it didn't, I'm not told that it did. If my kiln was too cold in a hold, or overheated after its program, the result is never just "on track" or "ran ahead".

## Other rules
- A file is refused whole, with its firings, if its memory loops or breaks its own limits. So is one whose shelf is undamaged but breaks rule 4 or 5, and one with two undamaged shelves in a row.
- Names differ by case, and ı isn't i. An accent matches whether it's typed as one character or two, in the log too.
- Names that only look alike, such as "Çini" and "Çini ", are different programs. So are two spellings of one accent, if something else wrote both into the file, and then a command takes the one that's spelled as it was typed.
- A memory holds at most 255 slots and 255 programs.
- Every edit of a loaded program repacks the whole memory, as do `add`, `shelve` and `load`. So slot numbers may change, and slots that no program reaches are dropped. `draft` and the edits of a shelved program leave the memory as it is.
- `shelve` and `draft` put a program at the end of the shelf, and `load` at the end of `list`. An edit leaves it where it is.
- `shelve`, `draft`, `show`, `replace`, `insert`, `change` and `delete` first print "NAME is on the shelf." if that's where the program ends up, with the name as the file spells it.
- To choose what to shelve, a refusal starts with the requested program as it would be afterwards. It takes the other loaded programs by the latest date among their readable firings: latest first, never fired last, and ties in `list`'s order. It keeps each that fits with those kept so far, in slots and in the number of programs, and names the rest in `list`'s order.
- A copy of this command from before the shelf mustn't be used. It would let you `add` a name that's shelved, and this version would then refuse the file.
- A damaged shelf counts as damage in the log, for `firings` and `firing` too. Its names are free again, and `shelve` and `draft` start a new shelf.
- A large count of damaged bytes has commas, as in "1,200 damaged bytes".
- A record that lacks only the end of its checksum is readable if the next record's `FIRE` happens to supply it. The two then share those bytes, and `clean` leaves them so.
- An edit to a shared ending needs slots of its own, so even deleting a step can be refused when the memory is full.
- A hold has no temperature of its own. It keeps the one before it, or the kiln's first reading if it comes first. So the same hold can be shared by programs that reach it at different temperatures.
- Deleting a program's last remaining step leaves it empty, and it then finishes at once.
- A reading at the minute where one step ends belongs to that step. A program with no steps ends at minute 0.
- A hold follows cooling if the last ramp that moved was cooling. Its readings that were too hot and too cold are then counted together.
- Firings are numbered in the log's order, counting only those that can be read.
- `record` is refused if a damaged record would run into the new one and hide it. That needs its checksum to match by chance, about 1 time in 4 billion. If the controller appended the new one, it's hidden, and the reports count the rest of it as damage.
- A lone CR in a quoted cell of a CSV file counts as a line break.
