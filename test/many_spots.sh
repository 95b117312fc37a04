#!/bin/sh
# The most damage: two days of one-minute scans, at 720 spots. Every tenth is damaged from the start.
set -eu

python3 "$(dirname "$0")/../demo/simulate.py" visit --spots
"$PROGRAM" visit update --minutes-left 2880 > report
grep -F 'ferritin: 1,296 scans averaged' report
[ "$(grep -c ': the beam had damaged its spot$' report)" = 1296 ]
[ "$(grep -c ': it looks like the damaged scans at spot S0$' report)" = 288 ]
