# The memory file
The format is invented. A file is the program memory, followed by the log, which may be empty. Numbers are big-endian, and unsigned unless they're said to be signed. A checksum is zip's CRC-32.

## Fields
A **step** takes 5 bytes, and is one of these:

| 1 byte | 2 bytes | 2 bytes |
|-|-|-|
| `R`, a ramp | target in °C | rate in °C an hour, at least 1 |
| `H`, a hold | minutes | 0 |

A **name** is a byte that gives its size, and then 1 to 255 bytes of printable UTF-8.

A **link** is one byte: the position of a slot, counted from 0, or 255 for the end of the program.

## Program memory
| Bytes | Holds |
|-|-|
| 4 | `KILN` |
| 1 | the format's version, which is 1 |
| 1 | the most slots that the controller holds, at least 1 |
| 2 | the highest temperature that it allows, in °C |
| 1 | the number of slots that follow |
| 6 each | a slot: a step, and a link to the slot that runs next |
| 1 | the number of programs that follow |
| varies | a program: a name that no other has, and a link to its first slot |
| 4 | the checksum of all of the above |

Programs share an ending by linking to the same slot. Links may point forward or backward.
