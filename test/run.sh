#!/bin/sh
# Tests the output and exit codes of the built program, $PROGRAM. It runs in an empty folder.
set -eu

# Runs a command, saves what it prints in the files out and err, and checks its exit code.
expect_exit() {
  expected_code=$1
  shift
  code=0
  "$@" > out 2> err || code=$?
  if [ "$code" != "$expected_code" ]; then
    echo "$*: expected exit code $expected_code, but got $code: $(cat err)"
    exit 1
  fi
}

expect_text() {
  grep -qF -- "$2" "$1" || { echo "expected '$2' in $1, but got: $(cat "$1")"; exit 1; }
}

cat > phases.csv <<END
phase,energy_per_atom,brittle,Fe,Ni
Fe,0,no,1,
FeNi3,-0.09,no,1,3
END

expect_exit 0 "$PROGRAM" phases.csv Fe=1 Ni=1
expect_text out 'Fe 1/3 (~33.33%) + FeNi3 2/3 (~66.67%)'

printf 'element,mass\nFe,56\nNi,56/3\n' > masses.csv
expect_exit 0 "$PROGRAM" phases.csv Fe=bal Ni=10 --by-weight masses.csv --melt 50
expect_text out 'Fe 80% + FeNi3 20%'
expect_text out 'Fe 45, Ni 5'

expect_exit 1 "$PROGRAM" phases.csv Ni=1
expect_text out 'No mixture'

expect_exit 2 "$PROGRAM" missing Fe=1
expect_text err 'no such file or folder'

expect_exit 0 "$PROGRAM" --help
expect_text out usage
