#!/bin/sh
# The largest visit: two days of one-minute scans of 1,000 points, with two more days to plan.
set -eu

python3 "$(dirname "$0")/../demo/simulate.py" visit --full
"$PROGRAM" visit update --minutes-left 2880 > report
grep -F 'Took in 2,880 new scans.' report
grep -F 'Plan for 2880 of the 2880 minutes left' report

# There's nothing but noise and drift in these scans, so none may be rejected.
[ "$("$PROGRAM" visit scans | grep -c ' averaged$')" = 2880 ]

# The noise of 2,440 scans of 0.02 is 0.000405.
"$PROGRAM" visit curve sample0 | grep -E '^# sample0: 2,440 scans averaged, noise 0.000(39|40|41|42)'
