#!/bin/sh
# Tests run vector code a lane at a time, on one thread. This runs the real instructions, on all
# cores, over the whole back list. The checksum counts rules by their numbers, so it changes if the
# sample style gains a rule.
set -eu

for flag in "" --no-avx512; do
  stet build bench/backlist.stet $flag -o tmp/backlist
  printed=$(tmp/backlist)
  echo "$printed"
  [ "${printed##* }" = 99009767375190 ]
done
