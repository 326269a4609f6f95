# Floppy Interleave Tuner

`interleave` is a command for builders of hobby computers, whose files load slowly from a floppy disk.
A slow computer that's still processing one sector misses the next, and waits a whole revolution for it.

The command formats a simulated disk so that each file's next sector arrives just as the computer is
ready, on the same track or another, and puts the directory on the track that makes the loads quickest.
It saves the disk image, draws every track, and counts each load in exact ticks.

## Formatting a disk
Run these from the top of the project. They build the command, make two files and put them on a disk.

    stet build -o tmp/interleave
    cd tmp
    seq 1 1200 > game.bas
    seq 1 700 > font.bin
    ./interleave format demo.img --tracks 6 --rpm 300 --step 6ms -f game.bas 45ms -f font.bin 8ms

Each `-f` gives a file, and its *delay*, which is the time that the computer takes to process one of its
sectors. `--step` is the time to move the head by one track. The command saves demo.img, and prints this:

    Disk       6 tracks of 16 sectors of 256 bytes, with 48 free for files
    Drive      300 rpm, and 6ms to step one track
    Ticks      of 1us: 12500 for a sector, 200000 for a revolution, 6000 for a step
    Directory  on track 3, and 5ms to search a sector

    A2 is file A's second sector, # the directory, - kept for it, * the label and . free
    Track |   0   1   2   3   4   5   6   7   8   9  10  11  12  13  14  15
        0 |   *   .   .   .   .   .   .   .   .   .   .   .   .   .   .   .
        1 |   .   . A20 A17   .   .   .   . A18   .   .   .   . A19   .   .
        2 |  A7  A4  A1 A14 A11  A8  A5  A2 A15 A12  A9  A6  A3 A16 A13 A10
        3 |  #1   -   -   -   -   -   -   -   -   -   -   -   -   -   -   -
        4 |  B8   .  B1  B9  B2 B10  B3 B11  B4   .  B5   .  B6   .  B7   .
        5 |   .   .   .   .   .   .   .   .   .   .   .   .   .   .   .   .

    Load times in ticks and in seconds, and the seconds that consecutive sectors would take
       File      Bytes  Sectors  Delay  Gap  Offset  Predicted  Simulated  Seconds  Untuned
    A  game.bas   4893       20   45ms    4       5    1282500    1282500    1.283    4.295
    B  font.bin   2692       11    8ms    1       2     308000     308000    0.308    2.196
       Total      7585       31                        1590500    1590500    1.591    6.491

A file's *gap* is the sectors that go by during its delay, and its *offset* is the same with one step
of the head added. Those are its spacings along a track and from track to track, wherever the sector
is free. A load runs from the first sector of the directory until the file's last has been processed.
*Predicted* is its time by a formula, and *Simulated* is its time on a simulated drive.

**List the most urgent file first.** Files are laid out in the order given, so earlier files get the
better places. Here a one-sector file loads in 0.105 s if it's first, and in 0.445 s after a long one:

    head -c 254 game.bas > boot
    seq 1 20000 | head -c 98552 > big
    ./interleave format order.img --sectors 10 --step 20ms -f boot 25ms -f big 5ms  # boot: 0.105 s
    ./interleave format order.img --sectors 10 --step 20ms -f big 5ms -f boot 25ms  # boot: 0.445 s

You can look at a disk again later, and read its files back.

    ./interleave show demo.img                           # prints the same report, from the image
    ./interleave read demo.img game.bas | cmp - game.bas # follows the file's chain
    ./interleave format --help                           # lists the options and their defaults

If the disk's or the map's path leads to an ordinary file, `format` replaces it only if it's empty or of
the same kind. A disk begins with `FLOPCRC1` or `FLOPTUN1`, and a map with `file,number,track,sector`
and a line feed. `--force` skips that check.

The command exits with 1 if the files can't go on the disk, the file to be replaced has to be kept, or
a disk lacks the file or is damaged. It exits with 2 for a file that can't be read or written, or a wrong
command line, such as a tolerance beyond the limits or a name that's given to `time` twice. The image's
format is at the top of src/image.stet, and NOTES.md has the limits and the finer rules.

## Tuning for a real machine
A *machine* is a drive's speed and step, together with a computer's delays for the directory and for
each file. A disk that's tuned exactly for one has no time to spare. `time` times a disk, as it's laid
out, on another machine. This file loads in 2.513 s at 300 rpm, but not on a drive that turns 2% fast:

    seq 1 4000 | head -c 16384 > level.dat
    ./interleave format exact.img -f level.dat 25ms
    ./interleave time exact.img --rpm 306

    Drive      306 rpm, and 6ms to step one track
    Ticks      of 1/51 us: 625000 for a sector, 10000000 for a revolution, 306000 for a step
    Directory  on track 20, and 5ms to search a sector

       File       Delay  Predicted  Simulated  Seconds  Lost
    A  level.dat   25ms  725650000  725650000   14.228    60
       Total             725650000  725650000   14.228    60

**Choose a tolerance.** `--drift` is how many rpm slower or faster the drive may turn, so 2% of 300 is
6. `--slack` is how many percent longer the step, the directory delay and each file's delay may be, up
to 100. The disk is then laid out for the *hardest machine*, which has the fastest speed and all the
longest times, each rounded up to a microsecond.

    ./interleave format real.img --drift 6 --slack 5 -f level.dat 25ms

The report gains a line and a column:

    Tolerance  294 to 306 rpm, and times up to 5% longer

       File       Bytes  Sectors  Delay  Gap  Offset  Predicted  Simulated  Seconds  Untuned  Promised
    A  level.dat  16384       65   25ms    3       3    3262500    3262500    3.263   13.838     3.330

The load now takes 3.263 s on the machine as given, and at most the *promised* 3.330 s on any machine
within the tolerance. The gap and the offset are the hardest machine's.

**Check it,** at both ends of the range and beyond. Whatever is left out is as the disk stores it.

    longest='--step 6300us --directory-delay 5250us -f level.dat 26250us'
    ./interleave time real.img --rpm 306 $longest  # 3.200 s, and 0 lost
    ./interleave time real.img --rpm 294 $longest  # 3.330 s, and 0 lost
    ./interleave time real.img -f level.dat 40ms   # 16.078 s, and 64 lost

*Lost* counts, for each sector of a load, the revolutions that pass before it beyond those on the
hardest machine. Fewer counts as 0. Without a tolerance, the hardest machine is the stored one.

## A map for your loader
`--map FILE` also writes each file's sectors as CSV, for a build script to read.

    ./interleave format demo.img --tracks 6 --map demo.csv -f game.bas 45ms -f font.bin 8ms
    head -n 4 demo.csv

    file,number,track,sector
    game.bas,1,2,2
    game.bas,2,2,7
    game.bas,3,2,12

The files come in the order given, and their sectors in the order of the chain, numbered as in the
diagram. An empty file has no line, and a disk with no files has just the heading. A name that has a
comma or a double quote is put in double quotes, with its own doubled. Each line ends with a line feed.

- **An old map is replaced,** so the script needs no `--force` to run again. A map never overwrites an
  input file or its own disk.
- **Check the exit code.** The disk is saved first, then the map, and then the report is printed. If the
  map can't be written, `format` exits with 2 and prints no report, and the new disk stays. After that
  or a crash, an old map that's still there doesn't match the disk.
- **Run one format of a disk at a time.** Two at once can leave the disk of one with the map of the other.

## Descriptors, pipes and devices
The disk's or the map's path may name an open descriptor, such as /dev/fd/3 or /dev/stdout.

- **If that leads to an ordinary file, the file has to be empty.** Otherwise the job is refused with 1
  before anything is saved, even with `--force`, so give the file's own name. The exception is that with
  `--force`, a map is appended to a *log*, which is any file on standard output or standard error that
  isn't seen to be a disk.
- **A pipe,** such as `>(gzip > demo.img.gz)`, gets the whole image or map, and needs no `--force`.
- **A link to standard output** is written by the same rules.
- **A named pipe** is refused with 2, unless you open it as a descriptor: `--map /dev/fd/3 3> fifo`.
- **There's no report** if the disk or the map goes where standard output goes, by whatever name.
  Sending both there is refused with 2.
- **A failure can leave a part** of the disk or the map in such an empty file or at the end of a log, as
  it can in a pipe or a device.

## Damaged disks
Every image that `format` writes begins with `FLOPCRC1`, and has a CRC-32 of the whole image. `show`,
`read` and `time` refuse it if the checksum is wrong, even for damage in a free sector, or if it has a
tolerance that `format` would refuse. There are two limits:
- An old image, which begins with `FLOPTUN1`, has no checksum and no tolerance. It's still read, and
  only damage that breaks its format is noticed. A changed byte of a file, or another speed or delay,
  isn't.
- Several changes may happen to leave the checksum right, as about one in four billion random ones do.
  Changes that turn `FLOPCRC1` into `FLOPTUN1` make it an old image.

## What's proved
These hold for every disk, drive, tolerance and list of files within the limits in NOTES.md, given
enough memory.

**Formatting**
- Every file that was listed is passed on to be laid out, in order, with its bytes and its own delay.
- They're laid out exactly when their names differ and the disk has room for their bytes and their
  entries. Laying them out can't crash or hang.
- What's written is what the reader finds: the same drive, tolerance, names, delays, bytes and chains.
  Each format still reads its disk back before saving it, and that check is proved never to fail.
- The layout is the one that the hardest machine would get with no tolerance. Wherever a rule in this
  list compares times, they're that machine's.
- No sector is in two files or twice in one, and no file has the label or any of the directory's track.
- Each sector of a file arrives no later than any other that was still free for files, counting the
  delay, the stepping and the rotation. The first follows the directory's sector that has its entry.
- The directory begins at sector 0 and stays on its track. Its sectors are distinct, just enough for
  the entries, and each the soonest that was left on that track.
- No other directory track, from track 1 on, loads these files sooner in total when they're laid out in
  the same way. That doesn't make it the best of all possible layouts. A tie goes to the track nearest
  the middle (half the number of tracks, rounded down), and then to the lower.

**Times**
- A sector's time, a step and a delay are turned into ticks exactly. So in real time too, the computer
  is never late for a sector, and couldn't have caught it a revolution earlier.
- A load reads the directory as far as the file's entry, and then the file's chain, each with its own
  delay. Its predicted time equals the simulated drive's, on every machine.
- On any machine whose speed is within a disk's range, and whose times are no longer than the hardest
  machine's, no load loses a revolution or takes longer than promised. That holds for every disk that
  the reader accepts.
- A promised time is exactly that of the hardest machine's sectors at the slowest speed, plus the
  longest delay of the last one.
- A load's Lost is 0 exactly when none of its sectors is kept waiting for more revolutions than on the
  hardest machine.
- `time` uses each file's delay that it's given, and the stored one for any other file.
- No count of ticks or revolutions overflows 64 bits, including the totals and the untuned and promised
  times.

**Reading and saving**
- No image, however damaged, can crash or hang the reader or either report, and none is accepted that
  gives a sector two uses, or whose tolerance takes a speed or a time beyond the limits.
- An image that's accepted has just what the reader reports in its label's fields, its directory and
  its chains, with only zeros after the end of each name and chain. Unless it's an old image, its
  checksum is right.
- Every new image begins with `FLOPCRC1` and has the right checksum. If any one of its bytes is
  changed, to any other value, the reader refuses it.
- An old image that holds a sound disk is read as that disk, whatever is where the checksum and the
  tolerance would be.
- A `read` that succeeds has printed exactly the bytes that the disk has for the file of that name.
- `format` saves only the whole image at the disk's path, and then any map at its own. `show`, `read`
  and `time` write no file.
- Before each save, `format` checks that the path isn't an input file, and that the map's isn't the disk.
- Without `--force`, it also checks that any ordinary file there is empty, or is of the same kind as
  what's being saved: a disk for a disk, or a map for a map.

**The map**
- A format that succeeds with `--map` has saved, byte for byte, the heading and a line for each sector of
  each file's chain in the image that it saved, in order.
- No map is saved until the disk has been, and no report is printed until both have been.
- A format that succeeds gives the same image with `--map` as without it, and the same report if it
  prints one. It does so exactly when neither path was found to lead to standard output.

**Where the proofs stop**
- They begin once the command line has been turned into a drive, a tolerance and a list of files. They
  end at the layouts and counts of ticks that the report is made from.
- They cover one run. Another program, or another format, can change a file between its check and its
  save, or afterwards.
- That a save is all or nothing is up to Stet's library. A descriptor, a pipe or a device is written
  directly, and telling those from other paths is only tested.
- They rely on the claims of Stet's libraries.

`stet prove --list-claims` lists this program's claims, and the lemmas are in src/proofs/.

## What's only tested
The rest has tests, but no proof.

**The command line**
- Tests cover parsing it, turning its options into a drive and a tolerance, naming a file after its
  path, and refusing a file or an image that's too large to be worth reading.
- `read` and `time` find a name that's on the disk.
- `format` refuses a tolerance only if it's beyond the limits, and names the option at fault.

**Saving**
- `format` does replace an empty file, one of the same kind, or with `--force` any other. Tests also
  cover what it does with links, folders, pipes and devices.
- A descriptor whose file has something in it is refused, and a log is only added to.
- The paths that lead to standard output are recognized, and it then gets nothing but the disk or the map.
- A map at a protected path refuses the job before the disk is saved, and one that can't be written
  still leaves the new disk.
- A crash or a failing disk leaves the old image or the new one, and likewise the map.

**Layouts and reports**
- Which of two sectors that arrive together is taken agrees with a slow model, as do the layouts and the
  times. They're compared on small disks, on disks and drives drawn from the whole range, and on six full
  disks of up to 616 sectors, among which are every sector size, 255 tracks, and 64 sectors to a track.
- Tests check the diagram, the messages and the exit codes. Each cell of the tables is compared with the
  slow model's, including the gaps, the seconds, the untuned times, the rounding of Promised and how many
  revolutions are lost.
- The largest disk (16 MB, which takes under a second) is filled to its last sector and its last entry,
  and a full one with the widest tolerance is timed at both ends of its range. Each one's map is compared
  with its diagram.

**Images**
- The bytes are where the top of src/image.stet says. The proofs use that file's own definition of the
  format, and a test has an image that's worked out by hand.
- The old format is what earlier versions wrote. A test shows and reads an image from one of them.
- Each kind of damage is reported with its own message.

To check all of this, run `stet prove --thorough`, and then `stet test --thorough --scripts`.
