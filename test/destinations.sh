#!/usr/bin/env bash
# Sends the disk and the map to links, devices, descriptors and pipes, on a real machine.
source "$(dirname "$0")/helpers.sh"
set -o pipefail

## Links, folders and devices

# An input isn't overwritten under another name.
every_byte > binary
ln -s binary link.img
expect_exit 1 'interleave format link.img --file binary 2ms'
expect_text err 'the disk would overwrite this file'
expect_size binary 260

# A file that isn't a disk is kept, however its path leads to it, until the format is forced.
for path in binary link.img /dev/fd/3; do
  expect_exit 1 "interleave format $path 3>> binary"
  expect_text err "$path: it isn't a disk"
  expect_size binary 260
done
expect_exit 0 'interleave format --force link.img'
expect_exit 0 'interleave show binary'

# A damaged disk can be formatted again, even if it has grown larger than any disk.
head -c 17000000 /dev/zero >> binary
expect_exit 0 'interleave format link.img'
expect_size binary 163840

# What isn't an ordinary file is written or refused by the save, without being read.
mkdir folder
mkfifo pipe
ln -s new.img dangling
ln -s loop loop
for path in /dev/null /dev/zero dangling; do expect_exit 0 "interleave format $path"; done
expect_exit 2 'interleave format folder'
expect_text err "folder: it's a folder"
expect_exit 2 'interleave format pipe'
expect_text err "pipe: it's a pipe"
expect_exit 2 'interleave format loop'
expect_text err 'loop: access is denied'

# A map overwrites neither an input nor its disk under another name, even one that led nowhere until
# the disk was saved.
seq 1 2000 > numbers
ln numbers hard.csv
ln -s numbers soft.csv
for path in hard.csv soft.csv; do
  expect_exit 1 "interleave format mapped.img --force --map $path --file numbers 1ms"
  expect_text err 'numbers: the map would overwrite this file'
done
ln -s mapped.img early.csv
expect_exit 2 'interleave format mapped.img --force --map early.csv --file numbers 1ms'
expect_text err 'early.csv: the map would overwrite the disk'
expect_exit 0 'interleave read mapped.img numbers'
seq 1 2000 | cmp - out

# A map that can't be written leaves the new disk, and no report.
for path in folder pipe loop /dev/full; do
  rm mapped.img
  expect_exit 2 "interleave format mapped.img --map $path"
  expect_text err "$path: "
  test ! -s out
  expect_exit 0 'interleave show mapped.img'
done

# A file that appears at the map's path while the disk is being saved is kept. This disk is far more
# than a pipe holds, so its save can't end before the file is there.
expect_exit 2 'interleave format /dev/stdout --sectors 64 --sector-size 1024 --map late.csv |
  { head -c 1 > /dev/null; echo mine > late.csv; cat > /dev/null; }'
test "$(cat late.csv)" = mine
expect_text err 'late.csv: '

## Descriptors and standard output

format() { interleave format -f game.bas 45ms "$@"; }

seq 1 1200 > game.bas
expect_exit 0 'format old.disk --map old.map --rpm 200'
expect_exit 0 'format new.disk --map new.map'
mv out new.report
seq 1 100 > old.log
ln -s found link
ln -s /dev/fd/3 link-to-3
ln -s /dev/stdout link-to-stdout
ln -s /dev/fd descriptors

# A format that can't finish doesn't ruin the disk, and a map doesn't erase a log.
cp old.disk a.img
expect_exit 1 "trap '' XFSZ; ulimit -f 8; format /dev/fd/3 3<> a.img"
cmp a.img old.disk
cp old.log log
expect_exit 1 'format a.img --force --map /dev/fd/3 3>> log'
cmp log old.log
cmp a.img old.disk

# The report doesn't follow a disk or a map on standard output.
expect_exit 0 'format /dev/stdout > b.img'
cmp b.img new.disk

mkdir small
for line in $(seq 1 24); do echo "${line}0 PRINT $line"; done > small/game.bas
for line in $(seq 1 12); do echo 0123456789; done > small/font.bin
format_small() { interleave format b.img --tracks 4 --sectors 8 --sector-size 128 "$@"; }
expect_map() { printf '%s\n' file,number,track,sector "$@" | cmp out -; }

expect_exit 0 'format_small --map /dev/stdout -f small/game.bas 25ms -f small/font.bin 60ms | cat'
expect_map game.bas,1,1,2 game.bas,2,1,4 game.bas,3,1,6 font.bin,1,3,2 font.bin,2,3,6

# That holds under each of its names, and the report is still printed if they go anywhere else.
for path in /dev/{stdout,fd/1} /proc/self/fd/1 link-to-stdout '/dev/stderr 2>&1' '/dev/fd/3 3>&1'; do
  expect_exit 0 "format $path --map b.csv | cat"
  cmp out new.disk
  expect_exit 0 "format b.img --map $path | cat"
  cmp out new.map
  expect_exit 2 "format /dev/stdout --map $path | cat"
  test "$(cat out err)" = "interleave: ${path%% *}: the map would overwrite the disk"
done
expect_exit 0 'format /dev/null --map /dev/stderr'
cmp out new.report
cmp err new.map
for path in /dev/null link-to-stdout; do expect_exit 0 "format $path > /dev/null"; done

# A terminal has a second name.
if command -v script > /dev/null; then
  export -f interleave format
  on_terminal() { SHELL=$BASH script -qec "$*" /dev/null < /dev/null | tr -d '\r'; }
  for path in /dev/tty /dev/stdout link-to-stdout; do
    expect_exit 0 "on_terminal format b.img --map $path"
    cmp out new.map
  done
  expect_exit 2 'on_terminal format /dev/stdout --map /dev/tty'
fi

## Pipes

# A pipe gets the whole map or image.
expect_exit 0 'format b.img --map >(cat > table.csv) && wait $!'
cmp table.csv new.map
expect_exit 0 'format >(cat > c.img) && wait $!'
cmp c.img new.disk
expect_exit 0 'format_small --map /dev/fd/1 -f small/font.bin 60ms | cat'
expect_map font.bin,1,1,2 font.bin,2,1,6

# So does a pipe on any descriptor, by any name, but never both. The image is more than a pipe holds.
for path in /dev/fd/3 /proc/self/fd/3 link-to-3 descriptors/3; do
  for force in '' --force; do
    expect_exit 0 "format $path --map b.csv $force 3>&1 > report | cat"
    cmp out new.disk
    cmp report new.report
    expect_exit 0 "format b.img --map $path $force 3>&1 > report | cat"
    cmp out new.map
    cmp report new.report
    expect_exit 0 "{ format $path --map /dev/fd/4 $force 3>&1 > report | cat > c.img; } 4>&1 | cat"
    cmp c.img new.disk
    cmp out new.map
    expect_exit 2 "format $path --map /dev/fd/4 $force 3>&1 4>&1 > report | cat"
    test "$(cat out report err)" = 'interleave: /dev/fd/4: the map would overwrite the disk'
  done
done

mkfifo fifo
expect_exit 0 'cat fifo & format b.img --map /dev/fd/3 3> fifo > report && wait $!'
cmp out new.map

# It's a failure if the reader leaves early, or if the path is the end that's for reading.
expect_exit 2 'format >(head -c 1 > /dev/null)'
expect_exit 2 'format /dev/stdout | head -c 1'
expect_exit 2 'format b.img --map <(true)'
expect_exit 2 'true | format b.img --map /dev/stdin'

## Every way to name an ordinary file

# A file that has been removed has no path either, and is checked like any other.
expect_exit 0 'exec 3<> gone; rm gone; format b.img --map /dev/fd/3 > report; cat <&3'
cmp out new.map
expect_exit 1 'exec 3<> log; rm log; format unsaved.img --force --map /dev/fd/3'
test ! -e unsaved.img

# The ways to lead to the file named found: by a name, a descriptor or a standard stream. Each has a
# path, and any redirections.
routes=(
  'name found'
  'name found 3< found'
  'name found >> found'
  'name link'
  'name /dev/..$PWD/found'
  'descriptor /dev/fd/3 3<> found'
  'descriptor /dev/fd/3 3>> found'
  'descriptor //dev/./fd/3 3<> found'
  'descriptor /dev/../dev/fd/3 3<> found'
  'descriptor /proc/self/fd/3 3<> found'
  'descriptor link-to-3 3<> found'
  'descriptor descriptors/3 3<> found'
  'descriptor /dev/fd/3/found 3< .'
  'descriptor /dev/stdin <> found'
  'stdout /dev/stdout >> found'
  'stdout /dev/stdout 1<> found'
  'stdout /dev/fd/1 >> found'
  'stdout /dev/fd/3 >> found 3>&1'
  'stdout /dev/fd/3 >> found 3<> found'
  'stdout /proc/self/fd/1 >> found'
  'stdout link-to-stdout >> found'
  'stderr /dev/stderr 2>> found'
  'stderr /dev/fd/2 2>> found'
)

# Prints what should become of the file.
outcome() {
  case $way,$output,$contents,$force in
    *,empty,* | name,disk,disk,* | name,map,map,* | name,*,--force) echo replaced ;;
    std*,map,log,--force | std*,map,map,--force) echo appended ;;
    *) echo kept ;;
  esac
}

# Calls a function with each output, route and kind of file, with and without --force.
for_each_case() {
  for route in "${routes[@]}"; do
    read -r way path redirections <<< "$route"
    for choice in {disk,map},{empty,disk,map,log},{,--force}; do
      IFS=, read -r output contents force <<< "$choice"
      cp old.$contents found
      rm -f other
      $1
    done
  done
}

# Prints the command for the case, given a path for the other output.
job() {
  case $output in
    disk) echo "format $path --map $1 $force $redirections # over old.$contents" ;;
    map) echo "format $1 --map $path $force $redirections # over old.$contents" ;;
  esac
}

check_outcome() {
  case $(outcome) in
    replaced) expect_exit 0 "$(job other)"; cmp found new.$output ;;
    appended) expect_exit 0 "$(job other)"; cat old.$contents new.map | cmp found - ;;
    kept)
      expect_exit 1 "$(job other)"
      test ! -e other
      if [ $way = stderr ]; then
        tail -c +$(($(wc -c < old.$contents) + 1)) found > err
        cat old.$contents err | cmp found -
      else
        cmp found old.$contents
      fi
      [[ $(wc -l < err) -eq 1 && $(< err) = "interleave: "*"${path##*/}: "* ]]
      ;;
  esac
}

check_failed_write() {
  if [ $contents = empty ] || [ "$(outcome)" != replaced ]; then return 0; fi
  expect_exit 2 "trap '' XFSZ; ulimit -f 1; $(job /dev/null)"
  cmp found old.$contents
}

: > old.empty
for_each_case check_outcome

# Whatever may be replaced is still whole after a write that stops part of the way. This file makes
# the map longer than the limit too.
seq 1 9000 > game.bas
for_each_case check_failed_write
