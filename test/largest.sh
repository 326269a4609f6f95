#!/usr/bin/env bash
# Fills the largest disk that the format allows, at the limits of each time, and reads it back.
source "$(dirname "$0")/helpers.sh"

# Copies a map from the report's diagram, for files that have plain names.
map_from_report() {
  awk '
    BEGIN { print "file,number,track,sector" }
    $2 == "|" { for (column = 3; column <= NF; column++) place[$column] = $1 "," column - 3 }
    ($1 1) in place && $1 ~ /^[A-Z]+$/ {
      for (number = 1; number <= $4; number++) print $2 "," number "," place[$1 number]
    }
  ' report
}

# Formats a disk of 255 tracks with sectors of 1,024 bytes, and checks that it came out full, and
# that its map agrees with its diagram.
format_full() {
  interleave format disk.img --tracks 255 --sector-size 1024 --map map.csv "$@" > report
  map_from_report | cmp - map.csv
  expect_text report 'with 0 free for files'
  interleave show disk.img | cmp - report
}

# The speed that has the shortest ticks, and the longest step and search.
extreme='--rpm 3599 --step 1s --directory-delay 60s'

# One file has all 16,255 sectors.
seq 1 3000000 | head -c $((16255 * 1022)) > whole
for drive in '--step 0s -f whole 30ms' "$extreme -f whole 60s"; do
  format_full --sectors 64 $drive
  interleave read disk.img whole | cmp - whole
done

# The image and its map also go through pipes whole.
job="--sectors 64 $extreme -f whole 60s"
format_full $job
{ interleave format /dev/stdout --tracks 255 --sector-size 1024 $job --map /dev/fd/3 |
  cat > piped.img; } 3>&1 | cmp - map.csv
cmp piped.img disk.img

# The directory's 2,176 entries are all used: 2,175 files of 7 sectors, and one of the rest.
head -c $((2175 * 7 * 1022)) whole | split -b $((7 * 1022)) -a 4 -d - part
tail -c $((1030 * 1022)) whole > rest
files=$(ls part* | awk '{ print "-f", $1, NR * 37 "us" }')
for drive in '--step 1us' '--step 6ms' "$extreme"; do
  format_full --sectors 64 $drive $files -f rest 60s
  for name in part0000 part2174 rest; do
    interleave read disk.img $name | cmp - $name
  done
done

# The counts of ticks are greatest at 3,599 rpm with 61 sectors, where a tick is 1/219,539 us.
files=$(ls part* | head -n 2073 | awk '{ print "-f", $1, "60s" }')
head -c $((982 * 1022)) whole > rest
format_full --sectors 61 $extreme $files -f rest 60s
expect_text report '1/219539 us'

# Prints a column of the Total row, counting back from the last.
total() { awk -v back=$1 '$1 == "Total" { print $(NF - back) }' $2; }

# The widest tolerance has that drive as its hardest machine, and makes its promise at 1 rpm.
halved=$(echo "$files" | sed 's/60s/30s/')
format_full --sectors 61 --rpm 1800 --drift 1799 --slack 100 --step 500ms --directory-delay 30s \
  $halved -f rest 30s
for rpm in 1 3599; do
  interleave time disk.img --rpm $rpm --step 1s --directory-delay 60s $files -f rest 60s > times
  test "$(total 0 times)" = 0
  test "$(total 3 times)" = "$(total 2 times)"
  test "$(total 1 times | tr -d .)" -le "$(total 0 report | tr -d .)"
done

# A disk that's tuned for a machine that takes no time loses the most on that one.
instant=$(echo "$files" | sed 's/60s/0s/')
format_full --sectors 61 --rpm 1 --step 0s --directory-delay 0s $instant -f rest 0s
interleave time disk.img $extreme $files -f rest 60s > times
test "$(total 0 times)" -gt 0
test "$(total 3 times)" = "$(total 2 times)"

# The checksum reaches the last byte of a disk this large.
printf '\377' | dd of=disk.img bs=1 seek=$((255 * 61 * 1024 - 1)) conv=notrunc 2> /dev/null
expect_exit 1 'interleave show disk.img'
test ! -s out
expect_text err 'its checksum is wrong'
