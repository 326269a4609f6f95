# Floppy Interleave Tuner

A slow computer that's still processing one sector misses the next, and waits a whole revolution for
it. `interleave` formats a simulated floppy disk so that each file's next sector arrives just as the
computer is ready, on the same track or another, and puts the directory on the track that makes the
loads quickest. It saves the disk image, draws every track, and counts each load in exact ticks.

## Using it

    stet build -o tmp/interleave
    cd tmp
    seq 1 1200 > game.bas
    seq 1 700 > font.bin
    ./interleave format demo.img --tracks 6 --rpm 300 --step 6ms -f game.bas 45ms -f font.bin 8ms

Each `-f` gives a file, and the time that the computer takes to process one of its sectors.

    Disk       6 tracks of 16 sectors of 256 bytes, with 48 free for files
    Drive      300 rpm, and 6ms to step one track
    Ticks      of 1us: 12500 for a sector, 200000 for a revolution, 6000 for a step
    Directory  on track 3, and 5ms to search a sector

    A2 is file A's second sector, # the directory, * the label and . a free sector
    Track |   0   1   2   3   4   5   6   7   8   9  10  11  12  13  14  15
        0 |   *   .   .   .   .   .   .   .   .   .   .   .   .   .   .   .
        1 |   .   . A20 A17   .   .   .   . A18   .   .   .   . A19   .   .
        2 |  A7  A4  A1 A14 A11  A8  A5  A2 A15 A12  A9  A6  A3 A16 A13 A10
        3 |  #1   .   .   .   .   .   .   .   .   .   .   .   .   .   .   .
        4 |  B8   .  B1  B9  B2 B10  B3 B11  B4   .  B5   .  B6   .  B7   .
        5 |   .   .   .   .   .   .   .   .   .   .   .   .   .   .   .   .

    Load times in ticks and in seconds, and the seconds that consecutive sectors would take
       File      Bytes  Sectors  Delay  Gap  Offset  Predicted  Simulated  Seconds  Untuned
    A  game.bas   4893       20   45ms    4       5    1282500    1282500    1.283    4.295
    B  font.bin   2692       11    8ms    1       2     308000     308000    0.308    2.196
       Total      7585       31                        1590500    1590500    1.591    6.491

A file's *gap* is the sectors that go by during its delay, and its *offset* is the same with one step
of the head added. Those are its spacings along a track and from track to track, wherever the sector
is free. A load runs from the first sector of the directory until the file's last has been processed.

    ./interleave show demo.img                           # prints the same report, from the image
    ./interleave read demo.img game.bas | cmp - game.bas # follows the file's chain
    ./interleave format --help                           # lists the options and their defaults

It exits with 1 if the files can't go on the disk, or a disk is damaged or lacks the file, and with 2
for a wrong command line or a file that can't be read or written. The image's format is at the top of
src/image.stet, and NOTES.md has the limits and the finer rules.

## What's proved
These hold for every drive and list of files, whenever a format finishes.
- No sector is in two files or twice in one, and no file has the label or any of the directory's track.
- Each sector of a file arrives no later than any other that was still free for files, counting the
  delay, the stepping and the rotation. Turning the delay into ticks, and finding which sector of the
  directory comes before a file's first, are only tested.
- The predicted time of a load equals the simulated drive's. Both are given the same list of sectors
  to read, and making that list is only tested.
- No other directory track, from track 1 on, gives these files a smaller predicted total when they're
  laid out in the same way. That doesn't make it the best of all possible layouts.
- A sector's time and a step's time in ticks are exact, with no rounding.

It's also proved that no image, however damaged, can crash or hang the code that follows its chains.

## What's checked on every format
Before a disk is saved, it's read back by its links, and has to give exactly the same files, bytes and
layout. That this check never fails is only tested.

## What's only tested
- The layouts, their tie-breaks, the directory's own spacing and the times agree with a slow model.
- Files that fit are accepted, up to the last sector and the last entry of the largest disk (16 MB,
  which takes under a second).
- Each kind of damage is reported, and a crash or a failing disk leaves the old image or the new one.
- The command line, the image's bytes, the diagram, the table and its untuned times.
