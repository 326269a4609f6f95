#!/bin/sh
# Fills the largest disk that the format allows, at the limits of each time, and reads it back.
set -e

# Formats a disk of 255 tracks with sectors of 1,024 bytes, and checks that it came out full.
format_full() {
  "$PROGRAM" format disk.img --tracks 255 --sector-size 1024 "$@" > report
  grep -q 'with 0 free for files' report
  "$PROGRAM" show disk.img | cmp - report
}

# One file has all 16,255 sectors.
seq 1 3000000 | head -c $((16255 * 1022)) > whole
for drive in '--step 0s -f whole 30ms' '--rpm 3599 --step 1s --directory-delay 60s -f whole 60s'; do
  format_full --sectors 64 $drive
  "$PROGRAM" read disk.img whole | cmp - whole
done

# The directory's 2,176 entries are all used: 2,175 files of 7 sectors, and one of the rest.
head -c $((2175 * 7 * 1022)) whole | split -b $((7 * 1022)) -a 4 -d - part
tail -c $((1030 * 1022)) whole > rest
files=$(ls part* | awk '{ print "-f", $1, NR * 37 "us" }')
for drive in '--step 1us' '--step 6ms' '--rpm 3599 --step 1s --directory-delay 60s'; do
  format_full --sectors 64 $drive $files -f rest 60s
  for name in part0000 part2174 rest; do
    "$PROGRAM" read disk.img $name | cmp - $name
  done
done

# The counts of ticks are greatest at 3,599 rpm with 61 sectors, where a tick is 1/219,539 us.
files=$(ls part* | head -n 2073 | awk '{ print "-f", $1, "60s" }')
head -c $((982 * 1022)) whole > rest
format_full --sectors 61 --rpm 3599 --step 1s --directory-delay 60s $files -f rest 60s
grep -q '1/219539 us' report

# The checksum reaches the last byte of a disk this large.
printf '\377' | dd of=disk.img bs=1 seek=$((255 * 61 * 1024 - 1)) conv=notrunc 2> /dev/null
code=0
"$PROGRAM" show disk.img > report 2> message || code=$?
test $code = 1
test ! -s report
grep -q 'its checksum is wrong' message
