#!/bin/sh
# The largest visit: two days of one-minute scans of 1,000 points, with two more days to plan.
set -eu

python3 "$(dirname "$0")/../demo/simulate.py" visit --full
"$PROGRAM" visit update --minutes-left 2880 > report
grep -F 'Took in 2,880 new scans.' report
grep -F 'Plan for 2880 of the 2880 minutes left' report

# There's nothing but noise and drift in these scans, so none may be rejected.
[ "$("$PROGRAM" visit scans | grep -c ' averaged$')" = 2880 ]

# The noise of 2,440 scans of 0.02 is 0.000405.
"$PROGRAM" visit curve sample0 | grep -E '^# sample0: 2,440 scans averaged, noise 0.000(39|40|41|42)'

# Every other scan is dropped, by a list with as many names again that no scan has.
python3 - <<'END'
import json, os
names = sorted(os.listdir("visit/scans"), key=lambda name: int(name.split("-")[0]))[::2]
with open("visit/beamtime.json") as file:
    settings = json.load(file)
settings["drop_scans"] = names + ["night/" + name for name in names]
with open("visit/beamtime.json", "w") as file:
    json.dump(settings, file)
END

"$PROGRAM" visit update --minutes-left 2880 > report
grep -F 'sample0: 1,220 scans averaged' report
[ "$(grep -c "^No measured scan is named night/" report)" = 1440 ]
[ "$(grep -c ": it's in drop_scans$" report)" = 1440 ]
