# Enough Scans of This Sample

`enough` is a command for scientists who measure X-ray absorption at a synchrotron. One scan is noisy,
so you repeat it, but your time is short and the beam may slowly damage the sample. Each time that you
run `enough`, it adds the newly finished scans to a running average for each sample. It lines them up
by a reference foil, sets aside glitches and watches for beam damage. Then it draws the averages, plans
the minutes that are left, and says whether to continue, move to a fresh spot or change samples.

It's proved that a rerun or an exact copy of a file never counts a scan twice, that a scan taken at a
spot after damage was detected there is never averaged, and that the plan fits in your time. Aligning
the scans, finding glitches and damage, and the arithmetic of the averages are only tested.
[A later section](#what-is-proved-and-what-is-only-tested) says exactly where the proofs stop.

## Try it

Run these commands from the top of this project. The first builds the program, the second makes up a
morning's scans in a new folder, and the third takes them in, with four hours of beam time left.

    stet release -o out/enough
    python3 demo/simulate.py tmp/visit
    out/enough tmp/visit update --minutes-left 240

The report gives each sample's noise and a plot of its average, and then lists the scans that were
rejected, each with its reason. It ends with a plan and the next thing to do:

    Plan for 108 of the 240 minutes left:
        77 min  stay on ferritin: 14 scans (up to 2 a spot at 7 fresh spots), for noise near 0.0022
        31 min  mount soil: 3 scans, as a trial
      ferritin is left 4 scans short, for lack of fresh spots.

    Next: move to a fresh spot on ferritin.

Here hematite has met its target, so it gets no more time. The beam damaged ferritin after two scans, so
the plan moves to a fresh spot that often. Soil hasn't been scanned yet, so it gets a trial.

## A visit's folder

For your own visit, make a folder that has a file named beamtime.json and a folder named scans/.

**beamtime.json** lists the samples, and says how long it takes to change samples and to move to a
fresh spot. Each sample has the energy of its absorption edge, the time that one scan takes, and the
noise that you want to get down to.

    {
      "sample_change_seconds": 600,
      "spot_move_seconds": 60,
      "samples": [
        {"name": "ferritin", "edge_ev": 7112, "scan_seconds": 300, "target_noise": 0.002}
      ]
    }

Noise and damage are shares of the edge step, which is the height of the jump in absorption. "Near the
edge" means from 20 eV below `edge_ev` to 40 eV above it. A sample may also have these fields:

| Field | Meaning | Default |
|-|-|-|
| `mode` | `transmission`, which is ln(i0/itrans), or `fluorescence`, which is ifluor/i0 | `transmission` |
| `damage_tolerance` | how much the curve may change before it counts as damage | 0.02 |
| `spots` | how many spots there's room for in all | no limit |

**scans/** holds a file for each scan, and may be a link or have subfolders. Each file begins with a
header like this one, and then has a row of numbers for each energy. Only the first two rows are shown.

    # Sample.name: ferritin
    # Sample.spot: A
    # Scan.start_time: 2027-01-09T08:24:00
    # Scan.points: 400
    # Column.1: energy eV
    # Column.2: i0
    # Column.3: itrans
    # Column.4: irefer
    6992.000 1006000.0 433972.3 319256.4
    6997.000 1005750.0 435426.2 321689.6

The spot is your own name for the place on the sample that the beam hit. The columns are the beam's
strength before the sample, after it, and after the reference foil, so the reference is
ln(itrans/irefer). Only fluorescence needs an `ifluor` column too. A scan is finished once it has all
its points and a final newline. Files are in UTF-8, but a `#` line may be in Latin-1. After a `# ///`
line, `#` lines are only comments.

**saved/** is made by the program, and is the only place where it can write. Remove it to start over from
the files in scans/.

## During the visit

Run `update` again whenever scans finish, with the minutes that are then left. It takes the sample of
the latest scan to be in the beam, unless you say `--mounted SAMPLE`. When it says to continue, it names
the spot of that sample's latest scan, as in `continue scanning ferritin at spot B`. Make sure that's
where you are.

A target is **met** when the noise meets it and at least three scans are averaged. With low enough
noise but fewer scans it's **unconfirmed**, and the sample wants enough scans to make three.

Three more commands print what the last update saved. `curve` prints a sample's average as columns of
numbers, `scans` lists every scan and what became of it, and `channels` says what became of each scan's
detector channels.

    out/enough tmp/visit curve hematite
    out/enough tmp/visit scans
    out/enough tmp/visit channels ferritin

The program exits with 1 if it can't use the folder or find a sample, 2 for a wrong command line, and 3
if its output was lost. A rejected scan isn't an error.

Two days of one-minute scans, with 1,000 points each, take about 4 seconds to fold in at once, and a
later update takes about a second. With 100 channels and their rates, such a scan takes about 30 ms
to fold in, and a later update takes about a second for each 800 that are in scans/.

That's all that most visits need. The next sections cover special cases, and NOTES.md has the finer
rules.

## When scans go wrong

### Holds

A sample that hasn't met its target is **on hold** while its three latest finished scans are all
rejected, none of them for beam damage. The plan shares all the minutes among the others, and if the
held sample is in the beam, you're asked to check it. A later scan that's averaged lifts the hold.

    Plan for 25 of the 460 minutes left:
        25 min  mount soil: 3 scans, as a trial
      ferritin is on hold, as its last 3 scans were rejected. One good scan lifts the hold.

    Next: check ferritin, or else change samples, to soil.

### A name or a spot to check

If the latest finished scan was rejected because its sample isn't in beamtime.json, the advice begins
with `check the name P, or else`.

If a spot's first scan was rejected for departing from the others while later ones there are averaged,
the scans can't settle which to believe. The average and the advice go by the later ones, and the report
warns you:

      Check spot A: its first scan, p_0001.xdi, departs from the later ones, so they may be damaged.

### Scans that look like damaged ones

If the move from a damaged spot was too short, the next one may be damaged already. So a later scan at
another spot is compared with the sample's good scans from before the damage. It's rejected if, near the
edge, it differs from their average beyond both the tolerance and the noise, and is nearer to one of the
damaged scans. It outvotes no other scan, counts toward a hold, and is judged again in each run. If
several spots fit, the one that was damaged first is named:

      p_0006.xdi: it looks like the damaged scans at spot A

### Dropping a scan

If you know that a scan is bad, list its file in beamtime.json, exactly as `scans` prints it:

    "drop_scans": ["p_0002.xdi", "night/p_0003.xdi"]

At the next update, every measured scan with one of those names is dropped, new or old, if its sample
is in beamtime.json. It leaves the average, and is rejected with this reason in place of any other:

      p_0002.xdi: it's in drop_scans

The sample's other scans are judged again without it, so one that it outvoted may come back. "Check
spot" and holds pass over it. It still counts in "Took in", keeps its place and numbers in `scans` and
`channels`, and uses up its spot. Take its name off the list, and it's judged like any other again,
even if its file has gone.

A file that couldn't be measured keeps its own reason. The report points out each name that no
measured scan has:

    No measured scan is named p_9.xdi, so it isn't dropped.

## Columns and channels

beamtime.json may give your beamline's names for the columns, and channels to skip. All are optional,
and the first five default to `energy`, `i0`, `itrans`, `irefer` and `ifluor`. Case is ignored, and
energies whose unit is `keV` are converted.

    "columns": {"energy": "mono", "i0": "I0", "itrans": "It", "irefer": "Iref",
                "ifluor": "roi#", "icr": "icr#", "ocr": "ocr#"},
    "skip_channels": [4]

A `#` in `ifluor` stands for a channel's number, so roi7 and roi07 are channel 7. A scan has whichever
channels its header names, each once. Transmission samples ignore them. `icr` and `ocr` correct each
count for dead time, by its channel's icr/ocr at that point. They go together, and then all three
names need one `#`. No other name may have one.

Each scan's channels are judged once, when it's taken:

| A channel is | if |
|-|-|
| skipped | it's in `skip_channels`. Nothing in its columns matters |
| dead | its raw counts are stuck, it has too many impossible readings (such as an ocr of 0), or it shows no edge while most of the other live ones do |
| departing | at least three are left, and its scaled curve stands far from theirs. Another gain, a straight background, plain noise or a lone spike doesn't count |
| summed | it's none of those |

The scan is measured from the sum. At least one channel has to be in it, and at least half of those
that aren't skipped. Otherwise the scan is rejected, counts toward a hold, and is tried again in each
run. You may change `columns` and `skip_channels` at any time. Scans that were measured stay as they
are, and a copy of one is still a repeat.

The report has a line for each channel that was dead or departing in an averaged scan, and `channels`
has one for each measured scan:

      Channel 2 is left out of 2 averaged scans.

    p_0002.xdi: summed 1 3 8 9; skipped 4; dead 2; departing 10

## Limits

The program can go wrong in these cases.

- **Coarse steps across the edge.** With steps of 2 eV or more from 20 eV below the edge to 40 above,
  a drift of about 1 eV can pass for damage. So can a change of step size at one spot, and now and then
  uneven counting time. Keep those steps at 1 eV or less, and unchanged.
- **Peaks under three steps wide** at half their height. The top of one may be taken for a spike, and
  drift can then pass for damage. Use finer steps.
- **A spike on a sharp feature,** one that's only a few steps wide. If it's small beside the feature, or
  is in the reference, it may cost its scan. So may two spiked points in a row on the edge. In a spot's
  first scan, two such points can pass for damage, and so can one on a sharp feature if the scans also
  drift by 0.1 eV or so, or rarely if they don't. A sudden change that's just one point wide may be
  taken for a spike.
- **Coarse steps above the edge.** With steps of 5 to 10 eV there, the curve's ripples count as noise,
  so too many scans are planned.
- **A glitch in every scan.** If it's at the same energies each time, it can hide damage there.
- **Spots that disagree.** If they have equally many scans, they're averaged with no warning.
- **A sudden, small change.** One that's a little under the tolerance can count as damage.
- **Damage too quick for the noise.** If it's over in a scan or two of noisy data, or is largest away
  from the edge, it can be missed, and the damaged scans are averaged. You're only told to check the
  spot if its first scan is rejected.
- **A faulty first scan.** A spot's other scans are compared with its first. A fault in that one can
  look like damage, and then it alone is averaged. Sound scans at other spots are then rejected too, as
  they look like the "damaged" ones, until you drop it. To get its own spot's scans back as well, drop it
  and remove saved/.
- **What a drop doesn't undo.** If a dropped scan set its sample's energies or scale, or the reference
  that its edge's scans are aligned to, it still does. So later scans can be rejected for not matching
  it. To be rid of that, remove its file and saved/. Damage that was detected stays too, even if a
  dropped scan showed it, until you remove saved/.
- **A mistaken drop.** Dropping a spot's first scan by mistake can record damage that putting it back
  doesn't undo.
- **A copy of a dropped scan.** After saved/ is removed, the copy can be averaged in its place.
- **Wrong start times.** They're believed. A scan dated next year stays the latest, so its sample and
  spot are taken to be in the beam, and no later slip in a name is pointed out.
- **A noisy reference.** If it's ten times as noisy as the signal, the scans are lined up less well.
  Some are then rejected for departing, and faint damage takes longer to show or is missed. That only
  affects the scans that have it. But if it's the first at its edge, its sample's energies may be up to
  about 0.3 eV from the other samples'.
- **Scans that an earlier release measured** keep their shifts, their glitches and how sure it was of
  them. So they can still show false damage or hide real damage, until you remove saved/.
- **Noise that neighboring points share,** as after smoothing or with a slow amplifier. Noise is measured
  from point to point, so this kind is underrated, and can pass for damage. Give the program unsmoothed
  readings, or raise `damage_tolerance` to about five times the true noise.
- **Departures that can't be outvoted.** They're missed with two channels, or when most share them,
  or just half do. Those channels are summed, and one that doesn't share the departure may be left
  out in their place. Skip the channels that you know are bad.
- **Faint or narrow peaks in a channel.** One that's under about ten times the channel's noise, or
  no more than three points wide, may be missed and summed.

## What is proved, and what is only tested

The proofs are about what the program works out and saves. Reading your files, beamtime.json among
them, and printing the answers are only tested.

These things are proved about scans:
- Each file that an update finds becomes one new scan or one rejected file, unless it has already
  given a scan. Finding the files, and noticing that one has changed since, are only tested.
- A scan is kept under the sample, spot and start time that were read from its file, and a sample
  never has two with the same start time. So a rerun or a copy never counts a scan twice. Spotting a
  copy whose header was changed is only tested.
- No update loses or changes a measured scan. A scan that couldn't be measured stays listed when its
  file is removed or overwritten, until it's measured or mended. That's only so if its sample, spot and
  start time could be read.
- After an update, each sample in beamtime.json has an average of just its scans that weren't
  rejected, and other samples are as they were. A scan may have points left out as spikes, and which
  those are is only tested. A rejected or dropped scan may still have set the energies, scale or
  reference that the others go by.
- The list of rejections has as many lines as there are scans and files left out.
- After an update, a measured scan of a sample in beamtime.json is dropped exactly if its name is in
  `drop_scans`. It's then in no average, but is still saved. That it has no say in judging the others
  is only tested.
- Once damage is detected, neither the scan that showed it nor any later one at that spot is averaged.
  Damage is never forgotten, or moved to a later time. Detecting it is only tested.
- A scan is only said to look like a spot's damaged ones if that spot's damage dates from before it.
  It's then in no average. Which scans look so, and that they outvote none, are only tested.
- An update locks saved/ before it reads it, keeps every measured scan and all damage when it saves,
  and advises from what it saved. No other command changes a file. That the lock is held until the
  save is only tested.

These things are proved about channels:
- When a scan's channels are summed, each is listed once, and as skipped exactly if it's in
  `skip_channels`. The sum has each summed channel once, and nothing of the others. Correcting for
  dead time, and carrying the sum on to the average, are only tested.
- No sum is made of no channels, or of fewer than half of those that aren't skipped.

The advice believes the start times, and the times in beamtime.json. It takes no account of a file
whose sample, spot or start time can't be read, so such files never put a sample on hold.

These things are proved about the advice:
- The plan's scans, moves and sample changes fit in the minutes left. Each visit's minutes are its
  time rounded up, and their sum, which heads the printed plan, fits too.
- The plan allows time to mount every sample but the one in the beam, which is the one that you named
  or else that of the latest scan. No sample is visited twice.
- The plan puts no scan on a damaged spot, and no more on any spot than the sample's worst damaged
  one gave. It has no more moves than that takes, or than there are fresh spots. Counting the scans
  that a damaged spot gave is only tested.
- The next step is the plan's first. It's to a fresh spot exactly when that sample's latest spot is
  damaged or used up, whether or not the sample has to be mounted.
- The advice to continue has the spot of the sample's latest scan, if it has one, and that's never a
  spot where damage was detected.
- A sample has met its target exactly when its estimated noise meets it with at least three scans
  averaged. The plan then has no scans of it. Until then, it wants at least enough to make three.
- A sample is on hold exactly when it's short of its target and its three latest finished scans, apart
  from dropped ones, were rejected, none for damage. The plan then has no scans of it. You're asked to
  check it exactly when it's also in the beam.
- The advice is that every target is met exactly when each sample has met its target.
- You're asked to check a name exactly when the latest finished scan was rejected because that name
  isn't in beamtime.json. Telling such a rejection from others, and breaking a tie, are only tested.

These things are only tested:
- A sound scan is accepted, and the plan isn't empty. The proofs would allow rejecting every scan and
  planning nothing, and they don't show that no other plan does better.
- The right files are called unfinished, and each rejection is given the right reason.
- Scans are aligned, glitches and damage are found, and averages and noise are worked out rightly. The
  tests use made-up scans whose true curve is known, and the program hasn't been tried on a real
  beamline's data. Damage can be missed, or reported where there's none, as Limits says.
- Drift of up to 9.5 eV isn't taken for damage, with steps of 1 eV or less across the edge and up to
  10 eV outside it. That's with peaks at least three steps wide, and up to ten edge steps high.
- One spike, uneven counting time, or a noisy reference in another sample neither passes for damage nor
  hides it, within the limits above.
- The right channels are called dead or departing. Losing some, among channels that differ only in gain,
  straight background and noise, neither passes for damage nor hides it. The sum is noisier for it, so
  faint damage may take more scans to show.
- You're told to check the right spots.
- saved/ reads back as it was saved, through crashes, a failing disk and several runs at once. What
  earlier releases saved still opens.

Two things are checked as the program runs. It can't write outside saved/, and it refuses saved data
that has been damaged, or whose scans are repeated or out of order. The proofs are about runs that
finish, and don't rule out a crash.
