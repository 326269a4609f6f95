# Notes

## Open questions about the spec
There are none.

## Rules that must always hold
1. Each sector belongs to at most one file, and no file is put on the label or the directory track.
2. Every file reads back exactly, by following its chain.
3. A file's next sector is the free one reachable soonest after its processing delay, on the disk's
   hardest machine. That has the fastest speed and all the longest times that the tolerance allows.
4. The predicted load times equal those of the simulated drive, to the tick, on every machine.
5. The directory is never on track 0, and no other track that it may have would take less time in total
   to load each file once, on the hardest machine.
6. Files that fit are never refused. A format that fails leaves a disk or map that was already in an
   ordinary file, other than a log, wholly old or wholly new, however its path is given. A log is any
   file on standard output or standard error that isn't seen to be a disk, even one that begins with a map.
7. A damaged disk is reported, within the limits in README.md, and no damage crashes or hangs the
   program. If any one byte of a newly formatted disk is changed, `show` and `read` report damage.
8. No count of ticks is rounded, or overflows 64 bits.
9. Without `--force`, a file with something in it is only replaced by its own kind: a disk by a disk, or
   a map by a map. `format` never overwrites one of its input files, even with `--force`.
10. Every disk that `format` wrote before images had a checksum, or a tolerance, still shows and reads
    as it did.
11. On any machine whose speed is within a disk's range, and whose times are no longer than the hardest
    machine's, no load loses a revolution or takes longer than promised.
12. After a format that succeeds, the disk's destination has received exactly the image, and the map's
    exactly the sectors of each file's chain in that image, in order. A job that's refused writes no map.
13. A format that succeeds gives the same image and the same report with `--map` as without it, except
    that there's no report when the disk or the map goes where standard output goes.

## Other rules

### Limits
- The format allows 2 to 255 tracks, and 1 to 64 sectors of 128, 256, 512 or 1,024 bytes on each.
- Times are whole microseconds, and a finer one is refused. A drive turns at 1 to 3,600 rpm, a step
  takes at most 1 s and a delay at most 60 s.
- A tolerance has to keep the speed and every time within those limits, even an empty file's delay.
  Otherwise `format` refuses it before it reads any file, and names the option. It names `--drift` if
  both numbers are wrong, even if the slack is over 100.
- A file is named by the last part of its path, which has to be 1 to 20 printable ASCII characters,
  and different from the others. Case matters.
- An empty file has an entry and no sectors.

### Layouts and times
- A tick is the longest time that divides both a microsecond and the passing of one sector. At 300 rpm
  with 16 sectors that's 1 us, and at 360 rpm with 26 it's 1/39 us. So ticks of different drives can't
  be compared.
- A load begins with the head on the directory track and sector 0 just arriving. Searching each of the
  directory's sectors takes `--directory-delay`, which also spaces the directory's own chain.
- The link to the next sector is in the sector just read, so the computer processes first, then steps,
  and then waits. A sector that begins at the very tick when the head is ready is caught.
- "Reachable soonest" looks at the whole disk, so a file may leave a track that still has room. Of free
  sectors that arrive together, the one that takes the fewest steps wins, and then the one on the lower
  track.

### Reports
- With a tolerance, every column but Gap, Offset and Promised is that of the machine as given. The
  Tolerance line has one form, even for "300 to 300 rpm" or "0%".
- Promised is rounded up to a millisecond, and its total rounds up the exact sum. For an empty file, it
  ends with the search of the directory. Seconds and Untuned are rounded to the nearest millisecond.
- The untuned times keep the same directory track, with its sectors consecutive, and put the files in
  consecutive sectors from the next track on.
- A revolution that's lost in the directory counts in every load that meets it.
- `time` refuses a name that's given twice before it reads the disk. Of several names that aren't on the
  disk, it reports the first.

### Where the disk and the map go
- A fault in the job is reported first, then one in what's at the disk's path, and then one at the map's,
  all before anything is saved. So a read-only file that isn't a disk is reported as not a disk, and
  without `--force`, a descriptor that leads to the wrong kind of file is reported as that.
- A map's path that leads to an input file refuses the job with 1, and one that leads to the disk itself
  with 2, even with `--force`. One that can't be looked at counts as one that can't be written. The path
  is looked at again once the disk is saved. If it only then turns out to be the disk, or a file that has
  to be kept, `format` exits with 2 and the new disk stays.
- If the report can't be written, `format` fails with the new disk and map in place.
- The disk and the map are each saved through links, and never to a folder. A device, a named pipe or a
  new file in /dev is written directly.
- The end of a pipe that's for reading, as with `<(…)` or standard input's pipe, can't be written. That
  exits with 2, as does a pipe that's closed before it has taken the whole disk or map.
- An ordinary file counts as named by a descriptor if its path is in /dev, other than /dev/shm, as
  /dev/fd/3/a.img is. So does one behind a link that a save won't follow, such as /proc/self/fd/3, a
  link to /dev/stdout, or another user's link in /tmp.
- /dev/tty counts as standard output whenever that's a terminal.
- Messages always go to standard error, even if that's the file which was refused.

### Damage
- Any damage makes the whole disk unreadable, even if it's only a byte of padding that isn't zero. In
  an old image, free sectors, the directory's spare ones and the rest of the label's may hold anything.
- A wrong checksum is reported only if the label's fields, the directory and the chains are in order.
  Otherwise the message says what's wrong with those. A stored tolerance that `format` would refuse is
  reported as a number in the label that's out of range.
