# Reviews

## 2027-01-08, after `clean` was added
**No bug was found.** These were tried on the built program:
- 6,000 random logs against a separate model of `clean`, comparing the bytes, the count, the exit codes and the reports before and after. They had torn records, flipped bits, blank sectors, repeated firings, checksums completed by the next `FIRE`, and names such as "BISQUE FIRE".
- Ten rounds of 60 `clean`s, `record`s and `draft`s at once, some through a symbolic link.
- 150 signals during `clean`, a limit on the file's size, and replacing the file during 100 runs.
- A pipe, a folder, a dangling link and a missing file as FILE, and the memory file as its own CSV.
- Odd names, dates, numbers and CSV files, including a byte-order mark, semicolons and `1.040` for a temperature.
- Logs of 40 to 111 MB, one with a million firings and a million torn records, and a refusal in a full memory. None took over 1.5 s.

### For the owner to decide
Each of these was seen and could hurt a user, though it follows from a rule or a gap that the project already names. The worst come first.

1. **`clean` can erase a shelf whose steps are nearly all still there.** Take a shelf of three programs, flip a bit of its first byte, and cut its last 11 bytes. Only one byte of one step is missing. `shelf` says "The shelf is empty." and exits with 0, and `clean` then says "Removed 57 damaged bytes from the log." NOTES.md asks about this, but its rule 12 still says that no save discards such bytes.
2. **One wrong bit in the shelf makes the warning permanent.** All of its programs are unreadable, and `clean` refuses from then on, even for a firing that's torn later. That's the warning which the ticket wanted to be rid of. Meanwhile `load Karo` says only that there's no such program.
3. **A shelf can vanish without a word from `shelf`.** With one bit flipped in each marker, or the file cut five bytes into the shelf, it says "The shelf is empty." and exits with 0, although `clean` refuses the same file for its damaged shelf. If the file is cut just where the program memory ends, no command warns that the shelf and the log are gone.
4. **`record` uses today's steps for an earlier date.** Fire `ramp:600@100`, with 20 °C at minute 0 and 120 °C at minute 60. Change it to `ramp:600@200`, and then record that firing. It "fell behind in step 1", though it was exactly on track. Rule 6 holds only from the time of recording.
5. **A mistaken `record` can't be taken back.** The same one twice gives two firings. With 2072 typed for 2027, that program counts as the latest fired, and a refusal names one that was fired today.
6. **A kiln that goes cold in a hold can be said to have run ahead.** With `ramp:1020@1000 ramp:920@100 hold:60`, 600 °C at the end of the hold gives "ran ahead in step 3", since the last ramp cooled.
7. **A kiln that goes on heating after its program is "on track at every reading".** That was `ramp:600@100 hold:10`, with 600 °C at its end and 1,400 °C 42 minutes later. The report doesn't mention the later reading.
8. **`clean` loses what the controller writes meanwhile,** as an edit can. Of 100 firings appended during a `clean`, 2 were lost with no warning. So was one that was half written through an open file. This needs the card to be in the controller, against the owner's rule.
9. **`clean` removes a whole firing for one wrong bit,** and keeps no copy. One wrong bit in the program memory makes the shelf and all firings unreadable, and `clean` can't help.
10. **A refusal can name a program to shelve when the shelf is full,** and `shelve` is then refused.

Not counted, since no kiln could log it: a whole firing whose readings spell the shelf's marker (-173 °C, and then minute 1,212,958,463) makes `shelf` warn of a damaged shelf if any other record is torn.

## 2027-01-08, a second review, mostly of editing and the reports
**No bug was found.** These were tried on the built program:
- 4,000 memories laid out as another writer might, with shuffled, repeated and unused slots, empty programs and decomposed accents. The 648 with a loop, a bad link or a broken limit were refused. On the rest, a separate model agreed with `list`, `shelf`, `show` and 16,760 requests to edit or move a program, including 1,500 choices of what to shelve.
- 6,000 firings, from a CSV file through `record` to each cell of both reports, against a separate model. They had readings at the edges of steps and of the tolerance, steps that take no time, and the largest numbers.
- `clean` with the log's first firing cut at every byte, from either end, and with 2,401 pairs of torn firings at the log's start.
- Twenty rounds of 20 `new`s at once, and of 20 `add`s and `load`s competing for three slots. An edit was suspended while saving, with another waiting, and was then resumed or killed.
- Names that look like options or commands, extra arguments, step numbers out of range, closed output, output appended to the memory file, and file names that are 255 bytes long or aren't UTF-8.
- CSV files from a pipe, and with stray quotes, repeated headers and columns, blank cells and other line endings.
- `firings` on ten years of daily firings, each with 255 steps and 1,440 readings, took 0.9 s. A refusal among 510 of the longest names and 3,650 logged ones took 2.8 s.

### For the owner to decide
These add to the ten above. Each was seen and could hurt a user, but follows from a rule in NOTES.md or from how CSV and files usually work. The worst come first. Karo is `ramp:620@100 hold:10`, which takes 6:10 from 20 °C.

11. **A late reading hides that nearly all of a firing went unmeasured.** Record Karo with `0,20` and `5,28`, and the result adds "the readings stop at 0:05 of 6:10". Add `371,30`, a cold kiln one minute after it should have been at 620 °C, and `firings` says only "on track at every reading".
12. **Ditto marks in a CSV file's notes drop readings without a warning.** Under `minute,celsius,note`, give Karo the rows `0,20,shut`, `60,120,"`, `120,150,"` and `370,620,end`. CSV takes the two marks as quotes around one note, so the reading that was 70 °C behind is never logged, and the result is "on track at every reading". Without the marks it "fell behind in step 1, at 2:00".
13. **A high first reading swaps behind and ahead.** Start `ramp:80@60 hold:120 ramp:600@100` in a kiln that's still at 85 °C, and let it fall to 35 °C in the hold. It "ran ahead in step 2". If a faulty sensor gives 1,372 °C at minute 0, a Karo that never passes 70 °C "ran ahead in step 1". This is case 6, in programs that weren't written to cool.
14. **Rounding each ramp up to a minute can blame a perfect kiln,** unless the controller rounds too. Follow `ramp:600@140 ramp:1040@130 hold:15 ramp:800@999` exactly from 20 °C, with no such rounding and a reading each minute. It "fell behind in step 3, at 7:48", by 23 °C. In a program of 11 steps, mostly fast ramps, the error grew to 56 °C.
15. **`clean` erases a whole firing whose checksum is right,** if it's dated 0000-00-00, as an unset clock might give, or has two readings in one minute. The reports call it damaged bytes, just as they do a torn record.
16. **`clean` can refuse for a shelf that never existed.** Begin the log with a firing of Karo on 2027-01-01 that has lost its first byte. `clean` says that the damage includes "what's left of a shelf", so the warning can't be cleared. No firing that had only lost its end did this.
17. **A step's number means whichever step is there now.** If two people each send `delete` for step 2 of a three-step program, two steps go. Neither is told which step was deleted, and there's no undo.
18. **A comma in a name makes a refusal ambiguous.** With programs named "Karo", "mavi" and "Karo, mavi", the line "To make room, shelve: Karo, mavi" meant just the third.
19. **An edit doesn't reach a hard link to the file.** The other name keeps the old programs, with no warning.

Not counted, since nobody would choose the name: a program called ş 86 times over can't be found with its accents typed as two characters each, because that's over 255 bytes.
