# Reviews

## 2027-01-08, after `--map` was added (7e77fd9)
One small bug was found. It's a refusal with a message, and loses nothing. No wrong layout, time or
map was found, and no crash. The commands below use `seq 1 1200 > game.bas`, in bash on Linux.

### Bug: a pipe that's named as /dev/fd/N is refused, as the map or as the disk

    interleave format a.img --map >(cat > table.csv) -f game.bas 45ms
    interleave format a.img --map /dev/fd/1 -f game.bas 45ms | cat
    interleave format >(cat > b.img) -f game.bas 45ms

- **The right answer:** each writes to its pipe, and exits with 0. NOTES.md says that "a device or a
  pipe in /dev is written directly", and that the map is saved as the disk is. Bash passes `>(…)` as
  /dev/fd/63, and that's a usual way for a build script to hand a table to another program.
- **What it did:** each exits with 2, and writes nothing to the pipe. The first two save the disk and
  say "access is denied", even for root. The third says "it's a pipe, a socket or a device that can't
  be used here". The second works if the same pipe is named /dev/stdout, and /dev/fd/3 works if it
  leads to an ordinary file.

### For the owner to decide
Each was seen, and each is allowed by README.md or NOTES.md, but could hurt a user.
1. **A build script fails on its second run.** `format a.img --map a.csv …` then exits with 1, since
   a.csv isn't a disk. The message suggests `--force`, which also stops protecting the disk's path.
   This is the open question in NOTES.md.
2. **A map replaces another disk without `--force`.** If keep.img is a disk and there's no keep.csv, the
   swapped paths in `format keep.csv --map keep.img …` exit with 0, and the old disk is lost.
3. **Two formats of one disk at once can leave the wrong map.** With `--force` and different files,
   the map was the other run's in 52 of 100 tries.
4. **The report follows a disk or a map that's sent to /dev/stdout.** So `format /dev/stdout … > a.img`
   exits with 0, and leaves an image that `show` refuses for its size. With `--map /dev/stdout`, the
   CSV runs straight into the report.
5. **An old image can give wrong bytes with no warning.** With the signature `FLOPTUN1` and one byte
   of a file changed, `read` prints the changed file and exits with 0.

### What was tried
- 500 random small jobs against a separate model in exact fractions, over the whole range of speeds,
  times and tolerances. The directory's track, the chains, Predicted, Simulated, Promised, Lost and
  the map's bytes all agreed, and `--map` changed neither the image nor the report. Names had commas,
  quotes, spaces and leading dashes, and files were empty or ended at a sector's edge.
- Each of those images cut short, lengthened and with a byte changed. All were refused. A change to
  each byte of an old image crashed neither `show` nor `time`.
- The map's path as the disk, an input or another file, by hard and soft links, `..`, a trailing slash
  and open descriptors. No protected file was changed. Also folders, devices, and long or non-UTF-8 names.
- A save that meets a file size limit, which kept the old disk and map, a full or closed standard output,
  and inputs and images from pipes.
- Delays at and beyond the limits, and in odd spellings. The largest disk with a map took 0.1 s.
- Not tried: permissions, since this ran as root, and a file system that ignores case.
