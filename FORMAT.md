# The memory file
The format is invented. A file is the program memory, then the shelf, and then the log. The shelf and the log may be empty. Numbers are big-endian, and unsigned unless they're said to be signed. A checksum is zip's CRC-32.

## Fields
A **step** takes 5 bytes, and is one of these:

| 1 byte | 2 bytes | 2 bytes |
|-|-|-|
| `R`, a ramp | target in °C | rate in °C an hour, at least 1 |
| `H`, a hold | minutes | 0 |

A **name** is a byte that gives its size, and then 1 to 255 bytes of printable UTF-8.

A **link** is one byte: the position of a slot, counted from 0, or 255 for the end of the program.

## Program memory
| Bytes | Holds |
|-|-|
| 4 | `KILN` |
| 1 | the format's version, which is 1 |
| 1 | the most slots that the controller holds, at least 1 |
| 2 | the highest temperature that it allows, in °C |
| 1 | the number of slots that follow |
| 6 each | a slot: a step, and a link to the slot that runs next |
| 1 | the number of programs that follow |
| varies | a program: a name that no other has, and a link to its first slot |
| 4 | the checksum of all of the above |

Programs share an ending by linking to the same slot. Links may point forward or backward.

## Shelf
The program memory holds only the loaded programs, and the rest are here. The controller doesn't use this part. An empty shelf takes no bytes at all, so such a file is just as it was before there was a shelf.

| Bytes | Holds |
|-|-|
| 6 | the marker: the byte 255, `SHLF`, and 255 again |
| 1 | the number of programs that follow, at least 1 |
| varies | a program: a name that no other has, loaded or shelved, then 1 byte for its number of steps, and then those steps |
| 4 | the checksum of the shelf so far |
| 6 | the marker again |

The programs are in the shelf's order, and share nothing. None is hotter than the controller allows, or has more steps than it has slots.

If what follows the program memory isn't a whole shelf, the shelf is empty and all of those bytes are the log's. So a damaged shelf gives no steps and hides no firing, and stays in the log, where even `clean` won't remove it. README.md says which damage may be a shelf. A new shelf goes in front of it. A file with two whole shelves in a row is refused.

## Log
The controller appends one record after each firing. It holds its own copy of the steps, so it still says what was meant to happen after the program has been edited or removed.

| Bytes | Holds |
|-|-|
| 4 | `FIRE` |
| 4 | the date: 2 bytes for the year, 1 for the month and 1 for the day |
| varies | the program's name |
| 1 | the number of steps that follow |
| 5 each | a step |
| 4 | the number of readings that follow, at least 1 |
| 6 each | a reading: 4 bytes for the minutes since the start, and 2 for the temperature in °C, which is signed |
| 4 | the checksum of the rest of this record |

The first reading is at minute 0, and each is later than the one before. A power cut may leave part of a record, with later ones after it. A reader skips to the next `FIRE` that begins a whole record. That may be in the checksum of the record before, if it happens to supply the bytes which that one lost.
