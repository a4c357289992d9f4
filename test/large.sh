#!/bin/sh
# Runs the built program on large tables whose answers are known.
set -eu

expect_count() {
  count=$(grep -c -- "$2" out)
  [ "$count" = "$1" ] || { echo "expected $1 lines with '$2', but got $count"; exit 1; }
}

# The energies form a bowl, so every phase is stable, and an addition passes through each in turn.
awk 'BEGIN {
  print "phase,energy_per_atom,brittle,A,B"
  for (b = 0; b <= 500; b++) print "P" b "," b * b "e-40," (b == 100 ? "yes" : "no") "," 500 - b "," b
}' > line.csv
"$PROGRAM" line.csv A=1 --add B > out
expect_count 501 '^  At B '
printf '%s\n' 'Free of brittle phases:' '  0% <= B <= 19.8%' '  20.2% <= B <= 100%' > expected
tail -n 3 out | diff expected -

# By weight, with the longest numbers. B is four times as heavy as A, so 20% of the atoms weigh half.
awk 'BEGIN {
  for (i = 0; i < 5000; i++) { a = a "1"; b = b "4" }
  print "element,mass\nA," a "e5000\nB," b "e5000"
}' > masses.csv
"$PROGRAM" line.csv A=bal --add B --by-weight masses.csv --melt 10 > out
expect_count 499 '^  To reach B '
expect_count 1 '^  To reach B 50%, add 10$'
expect_count 1 '^  0% <= B <= 396/797 (~49.69%)$'

# The first limit is below the start, so the addition is followed twice. The range ends at 49.686...%.
"$PROGRAM" line.csv A=bal B=0.04 --add B --by-weight masses.csv --decimals 1 > out
printf '%s\n' '  B 0.0% to 49.6%' '  B 50.4% to 100.0%' > expected
tail -n 2 out | diff expected -

# A bowl of four elements in steps of 5%, and one phase that's barely too high.
awk 'BEGIN {
  print "phase,energy_per_atom,brittle,A,B,C,D"
  for (a = 0; a <= 20; a++) for (b = 0; a + b <= 20; b++) for (c = 0; a + b + c <= 20; c++) {
    d = 20 - a - b - c
    print "P" a "_" b "_" c "," a * a + b * b + c * c + d * d ",no," a "," b "," c "," d
  }
  print "high,100.000000000000000000000000000001,yes,1,1,1,1"
}' > grid.csv
"$PROGRAM" grid.csv A=1 B=1 C=1 --add D --stability > out
expect_count 1771 ': stable$'
expect_count 1 'unstable, 0.000000000000000000000000000001 per atom above'
expect_count 1 '^  0% <= D <= 100%$'

# With equal energies, any of the 50 phases on one side pairs with any of the 50 on the other.
awk 'BEGIN {
  print "phase,energy_per_atom,brittle,A,B"
  for (b = 0; b <= 100; b++) print "P" b ",-1/3,no," 100 - b "," b
}' > level.csv
"$PROGRAM" level.csv A=1 B=1 > out
expect_count 2500 ' + '
expect_count 1 '^  P50 100%$'
