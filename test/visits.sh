#!/bin/sh
# The owner's own cases from the tickets, in visits/, with exactly what they print.
set -eu

cp -R "$(dirname "$0")/visits/." .
chmod -R u+w .

# Takes the file that has the expected output, and then the arguments.
expect_output() {
  expected=$1
  shift
  "$PROGRAM" "$@" > output
  diff "$expected" output
}

# Takes the exit code, a word that the error has to have, and then the arguments.
expect_refusal() {
  code=$1
  word=$2
  shift 2
  status=0
  "$PROGRAM" "$@" > output 2> errors || status=$?
  [ "$status" = "$code" ]
  [ ! -s output ]
  grep -F "$word" errors
}

expect_output named/update.txt named update --minutes-left 120

expect_output detector/update.txt detector update --minutes-left 120
expect_output detector/channels.txt detector channels p
expect_output detector/curve.txt detector curve p

expect_output too_few/update.txt too_few update --minutes-left 60
cp too_few/skipping.json too_few/beamtime.json
cp too_few/scans/p_0001.xdi too_few/scans/z_copy.xdi
expect_output too_few/skipping.txt too_few update --minutes-left 60

expect_output damage/update.txt damage update --minutes-left 60

cp -R damage/scans half_rates/
expect_refusal 1 columns half_rates update --minutes-left 60

expect_output dropped/update.txt dropped update --minutes-left 120
expect_output dropped/scans.txt dropped scans
cp dropped/changed.json dropped/beamtime.json
expect_output dropped/changed.txt dropped update --minutes-left 120

expect_output outvoted/update.txt outvoted update --minutes-left 120
"$PROGRAM" outvoted channels p > channels
cp outvoted/dropping.json outvoted/beamtime.json
expect_output outvoted/dropping.txt outvoted update --minutes-left 120
expect_output channels outvoted channels p

expect_output held/update.txt held update --minutes-left 120
expect_refusal 1 averaged held curve q

expect_refusal 1 drop_scans not_a_list update --minutes-left 120

expect_output overlap/update.txt overlap update --minutes-left 120
cp overlap/later/* overlap/scans/
expect_output overlap/moved.txt overlap update --minutes-left 110
expect_output overlap/scans.txt overlap scans
cp overlap/dropping.json overlap/beamtime.json
expect_output overlap/dropping.txt overlap update --minutes-left 110

expect_output spike/update.txt spike update --minutes-left 60
expect_output counting/update.txt counting update --minutes-left 60

expect_output late/update.txt late update --minutes-left 120
cp late/later/* late/scans/
expect_output late/later.txt late update --minutes-left 120

expect_output unusable/update.txt unusable update --minutes-left 60
cp unusable/later/* unusable/scans/
expect_output unusable/later.txt unusable update --minutes-left 60

expect_output two_damaged/update.txt two_damaged update --minutes-left 90 --mounted q
cp two_damaged/tolerant.json two_damaged/beamtime.json
expect_output two_damaged/tolerant.txt two_damaged update --minutes-left 90 --mounted p
cp two_damaged/other_edge.json two_damaged/beamtime.json
expect_refusal 1 edge_ev two_damaged update --minutes-left 90

expect_output shifted/update.txt shifted update --minutes-left 20
expect_output shifted/scans.txt shifted scans
expect_refusal 2 2880 shifted update --minutes-left 2881
