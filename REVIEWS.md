# Reviews

## 2027-01-08, after `clean` was added
**No bug was found.** These were tried on the built program:
- 6,000 random logs against a separate model of `clean`, comparing the bytes, the count, the exit codes and the reports before and after. They had torn records, flipped bits, blank sectors, repeated firings, checksums completed by the next `FIRE`, and names such as "BISQUE FIRE".
- Ten rounds of 60 `clean`s, `record`s and `draft`s at once, some through a symbolic link.
- 150 signals during `clean`, a limit on the file's size, and replacing the file during 100 runs.
- A pipe, a folder, a dangling link and a missing file as FILE, and the memory file as its own CSV.
- Odd names, dates, numbers and CSV files, including a byte-order mark, semicolons and `1.040` for a temperature.
- Logs of 40 to 111 MB, one with a million firings and a million torn records, and a refusal in a full memory. None took over 1.5 s.

### For the owner to decide
Each of these was seen and could hurt a user, though it follows from a rule or a gap that the project already names. The worst come first.

1. **`clean` can erase a shelf whose steps are nearly all still there.** Take a shelf of three programs, flip a bit of its first byte, and cut its last 11 bytes. Only one byte of one step is missing. `shelf` says "The shelf is empty." and exits with 0, and `clean` then says "Removed 57 damaged bytes from the log." NOTES.md asks about this, but its rule 12 still says that no save discards such bytes.
2. **One wrong bit in the shelf makes the warning permanent.** All of its programs are unreadable, and `clean` refuses from then on, even for a firing that's torn later. That's the warning which the ticket wanted to be rid of. Meanwhile `load Karo` says only that there's no such program.
3. **A shelf can vanish without a word from `shelf`.** With one bit flipped in each marker, or the file cut five bytes into the shelf, it says "The shelf is empty." and exits with 0, although `clean` refuses the same file for its damaged shelf. If the file is cut just where the program memory ends, no command warns that the shelf and the log are gone.
4. **`record` uses today's steps for an earlier date.** Fire `ramp:600@100`, with 20 °C at minute 0 and 120 °C at minute 60. Change it to `ramp:600@200`, and then record that firing. It "fell behind in step 1", though it was exactly on track. Rule 6 holds only from the time of recording.
5. **A mistaken `record` can't be taken back.** The same one twice gives two firings. With 2072 typed for 2027, that program counts as the latest fired, and a refusal names one that was fired today.
6. **A kiln that goes cold in a hold can be said to have run ahead.** With `ramp:1020@1000 ramp:920@100 hold:60`, 600 °C at the end of the hold gives "ran ahead in step 3", since the last ramp cooled.
7. **A kiln that goes on heating after its program is "on track at every reading".** That was `ramp:600@100 hold:10`, with 600 °C at its end and 1,400 °C 42 minutes later. The report doesn't mention the later reading.
8. **`clean` loses what the controller writes meanwhile,** as an edit can. Of 100 firings appended during a `clean`, 2 were lost with no warning. So was one that was half written through an open file. This needs the card to be in the controller, against the owner's rule.
9. **`clean` removes a whole firing for one wrong bit,** and keeps no copy. One wrong bit in the program memory makes the shelf and all firings unreadable, and `clean` can't help.
10. **A refusal can name a program to shelve when the shelf is full,** and `shelve` is then refused.

Not counted, since no kiln could log it: a whole firing whose readings spell the shelf's marker (-173 °C, and then minute 1,212,958,463) makes `shelf` warn of a damaged shelf if any other record is torn.
