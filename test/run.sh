#!/usr/bin/env bash
# Tests the output and exit codes of the built program.
source "$(dirname "$0")/helpers.sh"

seq 1 2000 > numbers
expect_exit 0 'interleave format disk.img --file numbers 30ms'
expect_text out 'Load times'
expect_size disk.img 163840

mv out formatted
expect_exit 0 'interleave show disk.img'
cmp out formatted
expect_exit 0 'interleave read disk.img numbers'
cmp out numbers

# Every value of a byte comes back.
every_byte > binary
expect_size binary 260
expect_exit 0 'interleave format disk.img --file numbers 1ms --file binary 2ms'
expect_exit 0 'interleave read disk.img binary'
cmp out binary

expect_exit 1 'interleave show /dev/zero'
expect_text err 'larger than any disk'

expect_exit 2 'interleave format disk.img --file missing 30ms'
expect_text err 'no such file or folder'

expect_exit 0 'interleave --help'
expect_text out usage
