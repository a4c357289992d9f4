#!/bin/sh
# Checks that the place of the pure elements' rows doesn't slow a tie.
set -eu

# Puts the pure elements after so many of a file's rows, and settles an alloy into the file out.
settle_quickly() {
  rows=$1 before=$2
  shift 2
  {
    echo phase,energy_per_atom,brittle,A,B,C,D
    awk "NR <= $before" "$rows"
    printf '%s\n' A,0,no,1,,, B,0,no,,1,, C,0,no,,,1, D,0,no,,,,1
    awk "NR > $before" "$rows"
  } > table.csv
  (ulimit -t 10; "$PROGRAM" table.csv "$@" > out) || {
    echo "$rows: failed or took 10 s of CPU time, with the pure elements after $before rows"
    exit 1
  }
}

# Every one of these ties needs pure A. They take about a second.
awk 'BEGIN {
  for (p = 0; p < 160; p++)
    print "P" p ",0,no,1," 1 + int(p / 64) "," 1 + int(p / 8) % 8 "," 1 + p % 8
}' > corner
for place in 0 80 160; do
  settle_quickly corner $place A=97 B=1 C=1 D=1
  [ "$(grep -c ' + ' out)" = 38073 ] || { echo "expected 38073 ties"; exit 1; }
done

# Two even series, with the alloy in the middle of the second. This takes under a second.
awk 'BEGIN {
  for (i = 0; i <= 100; i++) print "P" i ",0,no," 300 - 2 * i "," 200 - 2 * i "," 200 - i ",100"
  for (i = 0; i <= 100; i++) print "Q" i ",0,no," 100 - i ",100," 3 * i "," 200 + i
}' > series
for place in 0 101 202; do
  settle_quickly series $place A=1 B=2 C=3 D=5
  grep -q '^7753 mixtures tie exactly' out || { echo "expected 7753 ties"; exit 1; }
done

# Writes two or three even series to first.csv, among.csv and last.csv, which differ only in the
# place of the pure elements. It prints the alloy, which is in the middle of one series. For an odd
# seed the energies are level. For an even one they form a valley along that series, so more than
# one plane fits under the alloy.
draw_tables() {
  awk -v seed="$1" '
    function below(n) { state = state * 16807 % 2147483647; return int(state / 7) % n }
    function slope_at(counts,  e, sum) {
      for (e = 0; e < 4; e++) sum += slope[e] * counts[e]
      return sum
    }
    function row(name, counts,  energy) {
      energy = slope_at(counts) > 0 ? slope_at(counts) : 0
      return name "," energy ",no," counts[0] "," counts[1] "," counts[2] "," counts[3]
    }
    function draw_end(counts,  e, atoms) {
      do {
        atoms = 0
        for (e = 0; e < 4; e++) { counts[e] = below(4); atoms += counts[e] }
      } while (atoms == 0 || (series == own && slope_at(counts) != 0))
    }
    BEGIN {
      state = seed * 7919
      series_count = 2 + below(2); own = below(series_count); steps = 72 / series_count
      if (seed % 2 == 0) {
        steps *= 2
        for (e = 0; e < 4; e++) slope[e] = (e % 2 ? -1 : 1) * (1 + below(2))
      }
      for (series = 0; series < series_count; series++) {
        draw_end(from); draw_end(to)
        for (i = 0; i <= steps; i++) {
          for (e = 0; e < 4; e++) counts[e] = from[e] * (steps - i) + to[e] * i
          rows[size++] = row("S" series "_" i, counts)
        }
        if (series != own) continue
        for (e = 0; e < 4; e++) print substr("ABCD", e + 1, 1) "=" from[e] + to[e]
      }

      for (e = 0; e < 4; e++) {
        for (other = 0; other < 4; other++) counts[other] = other == e
        pure[e] = row(substr("ABCD", e + 1, 1), counts)
        places["first", e] = 0; places["among", e] = below(size); places["last", e] = size
      }
      split("first among last", kinds)
      for (k in kinds) {
        file = kinds[k] ".csv"
        print "phase,energy_per_formula,brittle,A,B,C,D" > file
        for (r = 0; r <= size; r++) {
          for (e = 0; e < 4; e++) if (places[kinds[k], e] == r) print pure[e] > file
          if (r < size) print rows[r] > file
        }
      }
    }'
}

# Settles the alloy with one of those tables, and prints the milliseconds of CPU time that it took.
time_of() {
  ("$PROGRAM" "$1.csv" $alloy > "$1.out" && times > used) || exit 1
  awk -F '[ms ]' 'NR == 2 { print int(1000 * (60 * $1 + $2)) }' used
}

failed=0
for seed in $(seq 1 40); do
  alloy=$(draw_tables "$seed")
  first=$(time_of first)
  for place in among last; do
    time=$(time_of $place)
    [ "$(wc -c < first.out)" = "$(wc -c < $place.out)" ] ||
      { echo "seed $seed: the reports differ by more than their order"; exit 1; }
    if [ "$time" -gt $((4 * first + 300)) ] || [ "$first" -gt $((4 * time + 300)) ]; then
      echo "seed $seed: $first ms with the pure elements first, but $time ms with them $place"
      failed=1
    fi
  done
done
exit $failed
