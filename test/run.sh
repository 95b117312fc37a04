#!/bin/sh
# Runs the built program, $PROGRAM, on the visit that README.md shows. It starts in an empty folder.
set -eu

expect_text() {
  grep -qF -- "$2" "$1" || { echo "expected '$2' in $1, but got: $(cat "$1")"; exit 1; }
}

python3 "$(dirname "$0")/../demo/simulate.py" visit

# The scans are often on the beamline's own disk, among things that aren't scans.
mv visit/scans beamline
ln -s ../beamline visit/scans
mkfifo beamline/pipe
cksum beamline/*.xdi > before

"$PROGRAM" visit update --minutes-left 240 > report
expect_text report 'Took in 11 new scans.'
expect_text report 'hematite: 4 scans averaged'
expect_text report '(target 0.002, met)'
expect_text report '003-hematite.xdi: the beam was lost'
expect_text report '005-hematite.xdi: it departs from the other scans'
expect_text report "013-ferritin.xdi: it's unfinished"
expect_text report "pipe: it isn't a regular file"
expect_text report 'Beam damage at spot A'
expect_text report 'Next: move to a fresh spot on ferritin.'
cksum beamline/*.xdi | diff before -

# Each file is listed once, below the heading.
"$PROGRAM" visit scans > listed
ls beamline | sort > files
tail -n +2 listed | cut -d ' ' -f 1 | sort | diff files -

# Four runs at once, from nothing, take each scan once between them.
"$PROGRAM" visit curve hematite > curve
rm -r visit/saved
for run in 1 2 3 4; do "$PROGRAM" visit update -m 240 > "report$run" & done
wait
[ "$(cat report[1-4] | grep -c 'Took in 11 new')" = 1 ]
[ "$(cat report[1-4] | grep -c 'Took in 0 new')" = 3 ]

# The averages outlive the scan files.
rm beamline/*
"$PROGRAM" visit update -m 240 > report
"$PROGRAM" visit curve hematite | diff curve -
