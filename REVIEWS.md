# Reviews

## 2027-01-08, after `--map` was added (7e77fd9)
One small bug was found. It's a refusal with a message, and loses nothing. No wrong layout, time or
map was found, and no crash. The commands below use `seq 1 1200 > game.bas`, in bash on Linux.

### Bug: a pipe that's named as /dev/fd/N is refused, as the map or as the disk

    interleave format a.img --map >(cat > table.csv) -f game.bas 45ms
    interleave format a.img --map /dev/fd/1 -f game.bas 45ms | cat
    interleave format >(cat > b.img) -f game.bas 45ms

- **The right answer:** each writes to its pipe, and exits with 0. NOTES.md says that "a device or a
  pipe in /dev is written directly", and that the map is saved as the disk is. Bash passes `>(…)` as
  /dev/fd/63, and that's a usual way for a build script to hand a table to another program.
- **What it did:** each exits with 2, and writes nothing to the pipe. The first two save the disk and
  say "access is denied", even for root. The third says "it's a pipe, a socket or a device that can't
  be used here". The second works if the same pipe is named /dev/stdout, and /dev/fd/3 works if it
  leads to an ordinary file.

### For the owner to decide
Each was seen, and each is allowed by README.md or NOTES.md, but could hurt a user.
1. **A build script fails on its second run.** `format a.img --map a.csv …` then exits with 1, since
   a.csv isn't a disk. The message suggests `--force`, which also stops protecting the disk's path.
   This is the open question in NOTES.md.
2. **A map replaces another disk without `--force`.** If keep.img is a disk and there's no keep.csv, the
   swapped paths in `format keep.csv --map keep.img …` exit with 0, and the old disk is lost.
3. **Two formats of one disk at once can leave the wrong map.** With `--force` and different files,
   the map was the other run's in 52 of 100 tries.
4. **The report follows a disk or a map that's sent to /dev/stdout.** So `format /dev/stdout … > a.img`
   exits with 0, and leaves an image that `show` refuses for its size. With `--map /dev/stdout`, the
   CSV runs straight into the report.
5. **An old image can give wrong bytes with no warning.** With the signature `FLOPTUN1` and one byte
   of a file changed, `read` prints the changed file and exits with 0.

### What was tried
- 500 random small jobs against a separate model in exact fractions, over the whole range of speeds,
  times and tolerances. The directory's track, the chains, Predicted, Simulated, Promised, Lost and
  the map's bytes all agreed, and `--map` changed neither the image nor the report. Names had commas,
  quotes, spaces and leading dashes, and files were empty or ended at a sector's edge.
- Each of those images cut short, lengthened and with a byte changed. All were refused. A change to
  each byte of an old image crashed neither `show` nor `time`.
- The map's path as the disk, an input or another file, by hard and soft links, `..`, a trailing slash
  and open descriptors. No protected file was changed. Also folders, devices, and long or non-UTF-8 names.
- A save that meets a file size limit, which kept the old disk and map, a full or closed standard output,
  and inputs and images from pipes.
- Delays at and beyond the limits, and in odd spellings. The largest disk with a map took 0.1 s.
- Not tried: permissions, since this ran as root, and a file system that ignores case.

## 2027-01-08, a second look at the same program (f66c06a)
No new bug was found. This review looked where the one above didn't, and that one's bug and five gaps
are still open. The commands use the same game.bas.

### For the owner to decide
Each was seen. README.md or NOTES.md allows it or leaves it open, but it could hurt a user.

6. **A disk can be new while its map is still the old one,** and nothing in either file shows that. A
   loader that's built from that map loads the wrong sectors. With `--force --map a.csv`, it happened
   after Ctrl-C, a kill or a full disk between the two saves. It also happened when the last sync of the
   disk's own save failed. That exits with 2 and says "a.img: the system reported an error", as a failure
   that keeps the old disk does. None of these exits with 0, so a script that checks the code is safe.
7. **An ordinary file that's named as /dev/fd/N can be left half written.** With a good disk in a.img,
   `(trap '' XFSZ; ulimit -f 8; interleave format /dev/fd/3 -f game.bas 9ms 3<> a.img)` exits with 2,
   and leaves 8,192 of its 163,840 bytes. Also, `--force --map /dev/fd/3 3>> log` empties the log first,
   with exit 0, though `--force --map /dev/stderr 2>> log` appends. NOTES.md allows a part of an image
   at a path in /dev, but its rule 6 has no such exception.
8. **A link to /dev/stdout is refused, as the map or as the disk.** After `ln -s /dev/stdout a.csv`,
   `--map a.csv` exits with 2, though /dev/stdout itself and a link to /dev/null both work. NOTES.md says
   that saves go through links. The message says what to do, and nothing is lost. It may be worth
   settling along with the bug above.
9. **A later file can load more slowly than it would untuned,** since earlier files get the better
   places. With `big` of 98,552 bytes and `boot` of 254, `--sectors 10 --step 20ms -f big 5ms -f boot 25ms`
   loads boot in 0.445 s, against 0.225 s untuned, and 0.105 s if it's listed first. Some file was slower
   than untuned on 206 of 2,500 common disks that were at least half full, but the total never was.
   Only NOTES.md says that the order matters.

### What was tried
- Five earlier versions, built from the history, on 250 random jobs each. Today's program shows, reads
  and times their images as it does its own. Their reports match too, except for two versions from
  before the directory's spare sectors were drawn as `-`. Each new checksum agreed with zlib's.
- 800 formats with a map, each with an error, a kill or Ctrl-C injected at one system call. The disk and
  the map were each wholly old or wholly new, the map was never ahead of the disk, and exit 0 always
  meant that both were new. A kill can leave a hidden `.saving~` file, which the next save removes.
- Permissions, as root without its right to override them: read-only and write-only files, and folders
  that can't be written, listed or entered. No protected file was changed.
- The check of rule 9 lets a path through if looking at it fails as invalid. An injected error of that
  kind did lose a file, but no real path did: paths near and over 4,096 bytes, chains of up to 60 links,
  and `..` after a missing name or a file were all refused.
- 600 reads of a disk while it was being formatted again and again. Each gave one whole version. A file
  that appeared at the disk's path while an input was still being read was kept.
- A disk inside a disk, read back through pipes, and a disk piped into its own next format. Also slow and
  non-blocking pipes, named pipes as inputs, and a terminal or a socket for the map.
- Names such as `-`, `--`, `--help` and a single space, through `format`, `read` and `time`. Options in
  other orders, repeated (the last wins), and at the ends of 64 bits.
- The largest disk on one core, with steps and delays chosen to slow the search, took at most 0.25 s.
  A job of 100 such files used 1.6 GB before it was refused, since every input is read first.
- README.md's examples print what it shows.
- Not tried: a file system that ignores case, a real block device, and files of another user.
