# The stem file

One file is one export from one harvester. Numbers are unsigned and little-endian. A *varint* is
LEB128, and a *signed varint* is a zigzag LEB128, which counts 0, -1, 1, -2 and so on. A *time* is a
u32 of seconds since 1970 began, in UTC. A *name* is a u8 size from 1 to 255, and that much UTF-8.

| File | |
|-|-|
| 4 bytes | `STEM` |
| u8 | The version, which is 1 |
| u32 | The machine's number |
| time | When the file was saved |
| records | Any number of calibrations and sites, in any order |
| u32 | The CRC-32, as in gzip, of all the bytes before it |

| Calibration | |
|-|-|
| u8 | `C` |
| time | When it was made |
| u16 | The true size of a diameter that's measured as 1000, from 500 to 1500 |
| u16 | The same for a length |

A machine should repeat the calibration that was in force when a file's first tree was measured, so
that the file can be read by itself.

| Site | |
|-|-|
| u8 | `S` |
| name | The site |
| name | The landing that its logs are taken to |
| varint | The number of trees, which follow |

| Tree | |
|-|-|
| u32 | Its number, which the machine never uses for another tree |
| time | When it was measured |
| u8 | 0 pine, 1 spruce, 2 birch, 3 aspen, 4 other |
| u16 | The number of diameters, from 1 to 1001. They're 10 cm apart, starting at the butt |
| signed varints | Each diameter less the one before it, or less 0 for the first. A diameter is 1 to 4000 mm |
| u8 | The number of logs, which follow |

| Log | |
|-|-|
| u16 | Where it starts, in cm from the butt |
| u16 | Where it ends |

Diameters and positions are stored as they were measured, with no calibration applied.

## An example

    53 54 45 4d 01  07 00 00 00  e8 03 00 00   machine 7, saved at 1000
    43  64 00 00 00  fc 03  e8 03              calibrated at 100: diameters 1020, lengths 1000
    53  01 41  01 4c  01                       site A, landing L, one tree
    05 00 00 00  c8 00 00 00  01               tree 5, measured at 200, a spruce
    03 00  d8 04  03  02                       three diameters: 300, 298 and 299 mm
    01  00 00  14 00                           one log, from 0 to 20 cm
    ff b6 64 2b                                the checksum
