# Notes

## Open questions about the spec
- What counts as a log, which a map may be appended to with `--force`? For now it's any file on standard
  output or standard error that isn't seen to be a disk. That includes one that begins with a map, as a
  log of maps does. A failure there keeps all that it had, but can leave a part of the new map after
  that, so rule 6 makes an exception for it.

## Rules that must always hold
1. Each sector belongs to at most one file, and no file is put on the label or the directory track.
2. Every file reads back exactly, by following its chain.
3. A file's next sector is the free one reachable soonest after its processing delay, on the disk's
   hardest machine. That has the fastest speed and all the longest times that the tolerance allows.
4. The predicted load times equal those of the simulated drive, to the tick, on every machine.
5. No other directory track would load the files sooner in total, on the hardest machine.
6. Files that fit are never refused. A format that fails leaves a disk or map that was already in an
   ordinary file, other than a log, wholly old or wholly new, however its path is given.
7. A damaged disk is reported, within the limits in README.md, and no damage crashes or hangs the
   program. If any one byte of a newly formatted disk is changed, `show` and `read` report damage.
8. No count of ticks is rounded, or overflows 64 bits.
9. Without `--force`, a file with something in it is only replaced by its own kind: a disk by a disk, or
   a map by a map. `format` never overwrites one of its input files, even with `--force`.
10. Every disk that `format` wrote before images had a checksum, or a tolerance, still shows and reads
    as it did. With no tolerance, every image and report is what it was before there were tolerances.
11. On any machine whose speed is within a disk's range, and whose times are no longer than the hardest
    machine's, no load loses a revolution or takes longer than promised.
12. After a format that succeeds, the map lists exactly the sectors of each file's chain on that disk,
    in order. A job that's refused writes no map.
13. A format that succeeds gives the same image and the same report with `--map` as without it, except
    that there's no report when the disk or the map goes where standard output goes.
14. After a format that succeeds, the disk's destination has received exactly the image, and the map's
    exactly the map.

## Other rules
- A tick is the longest time that divides both a microsecond and the passing of one sector. At 300 rpm
  with 16 sectors that's 1 us, and at 360 rpm with 26 it's 1/39 us. So ticks of different drives can't
  be compared, and each report gives the tick's length.
- The head doesn't step while the computer is processing. The link to the next sector is in the sector
  just read, so the computer processes first, then steps, and then waits for the sector.
- A load begins with the head on the directory track and sector 0 just arriving, includes the search
  of the directory, and ends when the file's last sector has been processed.
- The best directory track is the one with the least total time to load each file once.
- "Reachable soonest" looks at the whole disk. A file leaves a track that still has room if another
  track's sector arrives sooner.
- Files may not use the rest of the directory's track, which is drawn as `-`.
- The directory may not go on track 0.
- A sector that begins at the very tick when the head is ready is caught.
- Of free sectors that arrive together, the one that takes the fewest steps wins, and then the one on
  the lower track.
- Of directory tracks that are equally good, the one nearest the middle wins, and then the lower.
- Files are laid out in the order given, so the earlier ones get the better places.
- A file's first sector is the soonest after the directory sector that has its entry has been
  searched. That search takes `--directory-delay`, which also spaces the directory's own chain.
- The format allows 2 to 255 tracks, and 1 to 64 sectors of 128, 256, 512 or 1,024 bytes on each.
- Times are whole microseconds, and a finer one is refused. A drive turns at 1 to 3,600 rpm, a step
  takes at most 1 s and a delay at most 60 s.
- `--drift` lets the speed be that many rpm slower or faster. `--slack`, at most 100, lets each time be
  that many percent longer, rounded up to a microsecond. The whole layout is the hardest machine's.
- A tolerance has to keep the speed and every time within those limits, even an empty file's delay.
  Otherwise `format` exits with 2 before it reads any file, and names the option. It names `--drift` if
  both numbers are wrong, even if the slack is over 100.
- A stored tolerance that `format` would refuse is damage, and is reported as a number in the label
  that's out of range. An old image has no tolerance, whatever its label holds.
- With a tolerance, Gap and Offset are the hardest machine's, and the other columns but Promised are
  those of the machine as given. The Tolerance line has one form, even for "300 to 300 rpm" or "0%".
- Promised is the time, at the slowest speed, of the sectors that pass on the hardest machine until the
  load's last has been read, plus that sector's longest delay. An empty file's last is the directory's.
  It's rounded up to a millisecond, and the total rounds up the exact sum.
- `time` takes whatever it isn't given from the machine as stored, and may go beyond the tolerance.
  Lost adds up, for each sector of a load, the revolutions that pass before it beyond those on the
  hardest machine. Fewer counts as 0. A loss in the directory counts in every load that meets it.
- `time` refuses a name that's given twice with 2, before it reads the disk. Of several names that
  aren't on the disk, it reports the first.
- A file is named by the last part of its path, which has to be 1 to 20 printable ASCII characters,
  and different from the others. Case matters.
- An empty file has an entry and no sectors, and a disk may have no files.
- `format` looks at what's at the disk's path once the job has been accepted, and before it tries to
  save. So a fault in the job is reported first, and a read-only file that isn't a disk is reported
  as not a disk.
- A folder is refused as the disk, and a device or a named pipe in /dev is written directly.
- The end of a pipe that's for reading, as with `<(…)` or standard input's pipe, can't be written. That
  exits with 2, as does a pipe that's closed before it has taken the whole disk or map.
- An ordinary file counts as named by a descriptor if its path is in /dev, other than /dev/shm, as
  /dev/fd/3/a.img is. So does one behind a link that a save won't follow, such as /proc/self/fd/3, a
  link to /dev/stdout, or another user's link in /tmp. A new file in /dev is written directly.
- Without `--force`, a descriptor that leads to the wrong kind of file is reported as that.
- /dev/tty counts as standard output whenever that's a terminal.
- Messages always go to standard error, even if that's the file which was refused.
- `format` saves the disk, then any map, and then prints. If the map or the report can't be written, it
  fails with the new disk in place.
- The map's path is looked at after the disk's, and before anything is saved. If it leads to an input
  file, or without `--force` to a file that rule 9 protects, the job is refused with 1. If it leads to
  the disk itself, `format` exits with 2, even with `--force`. Where that only shows once the disk
  exists, the new disk stays.
- A map's path that can't be looked at counts as one that can't be written, so the disk is still saved.
  So does one where a protected file appears while the disk is being saved.
- The disk and its map are two saves, with no lock. Rule 12 is about the disk that the same run saved.
- The map is saved as the disk is: through links, and not to a folder.
- Any damage makes the whole disk unreadable, even if it's only a byte of padding that isn't zero. In
  an old image, free sectors, the directory's spare ones and the rest of the label's may hold anything.
- A wrong checksum is reported only if the label's fields, the directory and the chains are in order.
  Otherwise the message says what's wrong with those.
- The untuned times keep the same directory track, with its sectors consecutive, and put the files in
  consecutive sectors from the next track on. Seconds and Untuned are rounded to the nearest
  millisecond.
