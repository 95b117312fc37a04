#!/bin/sh
# The largest detector: 100 channels, each with its rates, in scans of 1,000 points.
set -eu

python3 "$(dirname "$0")/../demo/simulate.py" visit --channels
"$PROGRAM" visit update --minutes-left 60 > report
grep -F 'ferritin: 20 scans averaged' report
printf '  Channel %s is left out of 20 averaged scans.\n' 3 7 > expected
grep -F Channel report | diff expected -

summed="0 1 2 5 6 $(seq -s ' ' 8 99)"
"$PROGRAM" visit channels ferritin > listed
[ "$(grep -c "xdi: summed $summed; skipped 4; dead 3; departing 7\$" listed)" = 20 ]
