# Enough Scans of This Sample

`enough` folds repeated X-ray absorption scans into a running average for each sample. It aligns
them by a reference foil, sets aside glitches and watches for beam damage. Then it draws the
averages, plans the minutes that are left, and says whether to continue, move to a fresh spot or
change samples.

## Try it

    stet release -o out/enough                 # builds it
    python3 demo/simulate.py tmp/visit         # makes up a morning's scans
    out/enough tmp/visit update --minutes-left 240

The report ends like this:

    Plan for 108 of the 240 minutes left:
        77 min  stay on ferritin: 14 scans (up to 2 a spot at 7 fresh spots), for noise near 0.0022
        31 min  mount soil: 3 scans, as a trial
      ferritin is left 4 scans short, for lack of fresh spots.

    Next: move to a fresh spot on ferritin.

Run `update` again whenever scans finish. It takes the sample of the latest scan to be in the beam,
unless you say `--mounted SAMPLE`.

A sample that hasn't met its target is **on hold** while its three latest finished scans are all
rejected, none of them for beam damage. The plan shares all the minutes among the others, and if the
held sample is in the beam, you're asked to check it. A later scan that's averaged lifts the hold.

    Plan for 25 of the 460 minutes left:
        25 min  mount soil: 3 scans, as a trial
      ferritin is on hold, as its last 3 scans were rejected. One good scan lifts the hold.

    Next: check ferritin, or else change samples, to soil.

Two more commands print what the last update saved:

    out/enough tmp/visit curve hematite        # the average, as columns of numbers
    out/enough tmp/visit scans                 # every scan, and what became of it

It exits with 1 if it can't use the folder or find a sample, 2 for a wrong command line, and 3 if its
output was lost. A rejected scan isn't an error.

## A visit's folder

**beamtime.json** lists the samples. Noise and damage are shares of the edge step, the height of the
jump in absorption.

    {
      "sample_change_seconds": 600,
      "spot_move_seconds": 60,
      "samples": [
        {"name": "ferritin", "edge_ev": 7112, "scan_seconds": 300, "target_noise": 0.002}
      ]
    }

A sample may also have:

| Field | Meaning | Default |
|-|-|-|
| `mode` | `transmission`, which is ln(i0/itrans), or `fluorescence`, which is ifluor/i0 | `transmission` |
| `damage_tolerance` | how much the curve may change before it counts as damage | 0.02 |
| `spots` | how many spots there's room for in all | no limit |

**scans/** holds a file for each scan, and may be a link or have subfolders. Each file has this
header, and then a row of numbers for each energy. The reference is ln(itrans/irefer), and only
fluorescence needs an `ifluor` column. A scan is finished once it has all its points and a final newline.

    # Sample.name: ferritin
    # Sample.spot: A
    # Scan.start_time: 2027-01-09T08:24:00
    # Scan.points: 400
    # Column.1: energy eV
    # Column.2: i0
    # Column.3: itrans
    # Column.4: irefer

**saved/** is the program's own, and the only place where it can write. Remove it to start over from
the files in scans/. NOTES.md has the finer rules.

## How sure it is

Proved:
- A sample never has two scans with the same start time. After each review of its scans, its average
  is worked out from just those that weren't rejected.
- No scan that started at or after a spot's recorded damage is among those. That record is never
  removed, or moved to a later time. Detecting the damage is only tested.
- The plan's scans, moves and sample changes fit in the minutes left.
- The plan has no scans of a sample whose estimated noise meets its target.
- The advice is never to keep scanning when the sample's latest spot has recorded damage.
- Going by the scans on record, a sample is on hold exactly when the rule above says so, and the plan
  has no scans of it then.
- The advice is that every target is met exactly when each sample's estimated noise meets its target.

Only tested:
- Reading files, telling which are unfinished, spotting copies, and listing each file once with its
  reason.
- Alignment, glitches, damage, and the arithmetic of averages and noise. The tests use made-up scans
  whose true curve is known. It hasn't been tried on a real beamline's data.
- Which sample and spot are in the beam, that no other plan does better, and the printed text.
- Saving through crashes, a failing disk and several runs at once.

Two days of one-minute scans, with 1,000 points each, take about 3 seconds to fold in at once, and a
later update takes under a second.
