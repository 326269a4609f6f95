#!/bin/sh
# Tests the output and exit codes of the built program, $PROGRAM. It runs in an empty folder.
set -eu

# Runs a command, saves what it prints in the files out and err, and checks its exit code.
expect_exit() {
  expected_code=$1
  shift
  code=0
  "$@" > out 2> err || code=$?
  if [ "$code" != "$expected_code" ]; then
    echo "$*: expected exit code $expected_code, but got $code: $(cat err)"
    exit 1
  fi
}

expect_text() {
  grep -qF -- "$2" "$1" || { echo "expected '$2' in $1, but got: $(cat "$1")"; exit 1; }
}

seq 1 2000 > numbers
expect_exit 0 "$PROGRAM" format disk.img --file numbers 30ms
expect_text out 'Load times'
test "$(wc -c < disk.img)" -eq 163840

mv out formatted
expect_exit 0 "$PROGRAM" show disk.img
cmp out formatted
expect_exit 0 "$PROGRAM" read disk.img numbers
cmp out numbers

# Every value of a byte comes back, including those that pad a sector or end a chain.
for value in $(seq 0 255) 255 255 0 0; do printf "\\$(printf %03o "$value")"; done > binary
test "$(wc -c < binary)" -eq 260
expect_exit 0 "$PROGRAM" format disk.img --file numbers 1ms --file binary 2ms
expect_exit 0 "$PROGRAM" read disk.img binary
cmp out binary

# An input isn't overwritten under another name.
ln -s binary link.img
expect_exit 1 "$PROGRAM" format link.img --file binary 2ms
expect_text err 'the disk would overwrite this file'
test "$(wc -c < binary)" -eq 260

# A file that isn't a disk is kept, however its path leads to it, until the format is forced.
for path in binary link.img /dev/fd/3; do
  expect_exit 1 "$PROGRAM" format $path 3>> binary
  expect_text err "$path: it isn't a disk"
  test "$(wc -c < binary)" -eq 260
done
expect_exit 0 "$PROGRAM" format --force link.img
expect_exit 0 "$PROGRAM" show binary

# A damaged disk can be formatted again, even if it has grown larger than any disk.
head -c 17000000 /dev/zero >> binary
expect_exit 0 "$PROGRAM" format link.img
test "$(wc -c < binary)" -eq 163840

# What isn't an ordinary file is written or refused by the save, without being read.
mkdir folder
mkfifo pipe
ln -s new.img dangling
ln -s loop loop
for path in /dev/null /dev/zero dangling; do expect_exit 0 "$PROGRAM" format $path; done
expect_exit 2 "$PROGRAM" format folder
expect_text err "folder: it's a folder"
expect_exit 2 "$PROGRAM" format pipe
expect_text err "pipe: it's a pipe"
expect_exit 2 "$PROGRAM" format loop
expect_text err 'loop: access is denied'

# A map overwrites neither an input nor its disk under another name, even one that led nowhere until
# the disk was saved.
ln numbers hard.csv
ln -s numbers soft.csv
for path in hard.csv soft.csv; do
  expect_exit 1 "$PROGRAM" format mapped.img --force --map $path --file numbers 1ms
  expect_text err 'numbers: the map would overwrite this file'
done
ln -s mapped.img early.csv
expect_exit 2 "$PROGRAM" format mapped.img --force --map early.csv --file numbers 1ms
expect_text err 'early.csv: the map would overwrite the disk'
expect_exit 0 "$PROGRAM" read mapped.img numbers
seq 1 2000 | cmp - out

for path in folder pipe loop /dev/full; do
  rm mapped.img
  expect_exit 2 "$PROGRAM" format mapped.img --map $path
  expect_text err "$path: "
  test ! -s out
  expect_exit 0 "$PROGRAM" show mapped.img
done

# A file that appears at the map's path while the disk is being saved is kept. This disk is far more
# than a pipe holds, so its save can't end before the file is there.
{ "$PROGRAM" format /dev/stdout --sectors 64 --sector-size 1024 --map late.csv 2> err || echo $? > code; } |
  { head -c 1 > /dev/null; echo mine > late.csv; cat > /dev/null; }
test "$(cat code)" = 2
test "$(cat late.csv)" = mine
expect_text err 'late.csv: '

expect_exit 1 "$PROGRAM" show /dev/zero
expect_text err 'larger than any disk'

expect_exit 2 "$PROGRAM" format disk.img --file missing 30ms
expect_text err 'no such file or folder'

expect_exit 0 "$PROGRAM" --help
expect_text out usage
