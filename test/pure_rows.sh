#!/bin/sh
# Checks that the place of the pure elements' rows doesn't slow a tie.
set -eu

# Two even series, with the alloy in the middle of the second. This takes under a second.
for place in 0 101 202; do
  awk -v place=$place 'BEGIN {
    print "phase,energy_per_atom,brittle,A,B,C,D"
    for (p = 0; p <= 202; p++) {
      i = p % 101
      if (p == place) print "A,0,no,1,,,\nB,0,no,,1,,\nC,0,no,,,1,\nD,0,no,,,,1"
      if (p < 101) print "P" i ",0,no," 300 - 2 * i "," 200 - 2 * i "," 200 - i ",100"
      else if (p < 202) print "Q" i ",0,no," 100 - i ",100," 3 * i "," 200 + i
    }
  }' > series.csv
  (ulimit -t 10; "$PROGRAM" series.csv A=1 B=2 C=3 D=5 > out) ||
    { echo "failed or took 10 s of CPU time, with the pure elements after $place rows"; exit 1; }
  grep -q '^7753 mixtures tie exactly' out || { echo "expected 7753 ties"; exit 1; }
done
