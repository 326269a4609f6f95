#!/usr/bin/env bash
# Sends the disk and the map to open descriptors, which the simulated machine doesn't have.
set -eEu -o pipefail
trap 'echo "line $LINENO failed, after: $command"; cat err' ERR

format() { "$PROGRAM" format -f game.bas 45ms "$@"; }

# Runs a line of shell, saves what it prints in the files out and err, and checks its exit code.
expect_exit() {
  command=$2
  code=0
  (eval "$command") > out 2> err || code=$?
  test $code = "$1" || { echo "expected exit code $1, but got $code"; false; }
}

seq 1 1200 > game.bas
expect_exit 0 'format old.disk --map old.map --rpm 200'
expect_exit 0 'format new.disk --map new.map'
seq 1 100 > old.log

# A format that can't finish doesn't ruin the disk, and a map doesn't erase a log.
cp old.disk a.img
expect_exit 1 "trap '' XFSZ; ulimit -f 8; format /dev/fd/3 3<> a.img"
cmp a.img old.disk
cp old.log log
expect_exit 1 'format a.img --force --map /dev/fd/3 3>> log'
cmp log old.log
cmp a.img old.disk
