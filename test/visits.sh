#!/bin/sh
# The owner's own cases of named columns and channels, in visits/, with exactly what they print.
set -eu

cp -R "$(dirname "$0")/visits/." .
chmod -R u+w .

# Takes the file that has the expected output, and then the arguments.
expect_output() {
  expected=$1
  shift
  "$PROGRAM" "$@" > output
  diff "$expected" output
}

expect_output named/update.txt named update --minutes-left 120

expect_output detector/update.txt detector update --minutes-left 120
expect_output detector/channels.txt detector channels p
expect_output detector/curve.txt detector curve p

expect_output too_few/update.txt too_few update --minutes-left 60
cp too_few/skipping.json too_few/beamtime.json
cp too_few/scans/p_0001.xdi too_few/scans/z_copy.xdi
expect_output too_few/skipping.txt too_few update --minutes-left 60

expect_output damage/update.txt damage update --minutes-left 60

cp -R damage/scans half_rates/
status=0
"$PROGRAM" half_rates update --minutes-left 60 > output 2> errors || status=$?
[ "$status" = 1 ]
[ ! -s output ]
grep -F columns errors
