# Notes

## Rules that must always hold
1. Each scan counts once in its sample's average, or is listed as rejected with a reason. Running the command again or copying a file never counts it twice.
2. A scan taken at a spot after damage was detected there never enters the average, in whatever order the files arrive. Damage is never forgotten.
3. The plan fits in the minutes that I have left, counting sample changes and moves to fresh spots.
4. The plan adds nothing for a sample that has met its target.
5. I'm never told to keep scanning a damaged spot, and a spot that the advice names is never a damaged one.
6. A crash, a full disk or two runs at once never lose or spoil the saved averages, and my scan files are never changed.
7. I'm never advised to spend time on a sample that's on hold.
8. I'm told that every target is met only when that's so.
9. Drift that the reference shows isn't taken for damage, with unchanged steps of 1 eV or less across the edge, and peaks at least three steps wide.
10. No target is called met on fewer than three averaged scans.
11. Each channel of a measured scan is summed once, or is listed as left out and adds nothing to the average.
12. Among channels that differ only in gain, straight background and noise, losing some neither passes for beam damage nor hides it.
13. A dropped scan is in no average, and is listed once with its reason.
14. Dropping a scan never loses it.
15. Scans that look like a spot's damaged ones never outvote the good ones that I took before.
16. One spike, or uneven counting time, doesn't pass for damage, and real damage is still found. The one accepted gap is the limit that README.md gives as "A spike on a sharp feature".

## Other rules
These are the ones that neither SPEC.md nor README.md gives.

### Files
- Files whose names begin with a dot are ignored. Every other file in scans/ is read whole in each update, so large images belong elsewhere. A file or a subfolder that can't be read is listed as rejected, and so is a link inside scans/.
- Sample and spot names are compared exactly. A start time with no offset is taken as UTC.
- The line that ends a header's fields holds just three or more slashes. Each `#` line is read as UTF-8 or Latin-1 by itself, and any other line that isn't UTF-8 gets the file rejected.
- A column's name is the first word of its header line, and its unit is the second, in any case.
- A scan is a repeat if its readings, or its sample and start time, were already taken, so editing a file that was taken only gets it listed as a repeat. A copy is one even if today's `columns` can't read it, or it differs in skipped channels or, in transmission, in any channels.
- A file that couldn't be measured is tried again in each run, and counts as mended if it's overwritten by a scan with the same start time. Until then, a rejected scan whose header was readable stays listed and counts toward a hold, even if its file is removed, overwritten or cut short.
- A sample's `edge_ev` and `mode` can't change once it has a scan. Its other settings can.
- A saved logbook with any byte changed is refused. One from a release before that check is only refused if its parts don't fit together.

### Measuring
- A scan needs 5 points below the stretch near the edge, 20 in it and 20 above, with no step of over 100 eV.
- Scans are shifted, by under 10 eV, to match the reference of the first good scan at their `edge_ev`, whichever sample that was. Energies aren't calibrated to a table.
- If that reference has noise of over about 0.005, the first that's twice as quiet takes its place, for that scan's sample and for samples that are yet to be scanned. The scale of energies stays, as far as the noisy one can tell it: in a new sample, a shift of under three standard errors counts as none.
- A sample's first good scan sets its energies. A later scan is rejected if either end is over 15 eV from that one's, so a longer or shorter kind of scan needs a sample name of its own.
- Curves are scaled to 0 below the edge and 1 above, with each side's straight-line background removed. A sample's first good scan is scaled by its own points. Each later one is scaled to match the earliest, over the energies that both measured.
- A glitch, which is a spike, a dip in the beam or an impossible reading, only costs that point. But a scan is rejected for over 3 in a row, for over 5% of its points, or for a sudden tenfold change in the beam. A spike near the edge that only shows beside the scans before and after it takes three scans to find, is judged again in each run, and isn't counted as a glitch, here or in `scans`.
- A scan is rejected for a stuck detector if `itrans`, `irefer` or, in fluorescence, `ifluor` reads the same for 10 points in a row. Zeros that end within 20 eV above `edge_ev` are allowed.
- Once there are three scans to compare, one that stands far from the rest is rejected. That's judged again in each run, so it may come back. Near the edge, a scan that has drifted is let off what reading between its points could explain.
- Scans that are quieter above the edge count for more. An average's noise is the typical error of its points above the edge, going by the noise within its scans or by their disagreement, whichever is larger.

### Channels
- A channel's number is one or more digits, and may be 0. `skip_channels` may list channels that a scan doesn't have, and does nothing unless `ifluor` has a `#`.
- A scan is rejected if its header names a channel twice, even a skipped one. It's also rejected if a channel that isn't skipped lacks a number in some cell, or one `icr` and one `ocr` column where those are named. A missing column is called `icr3`, or `icr#` if the header has none at all.
- Faults in the beam or the reference come before every fault of the channels, including those in their header lines.
- A channel is dead if it has more impossible readings and dips in the beam than a scan may have glitches. Short of that, each costs the sum its whole point, so many channels that each lose a different point can together get a scan rejected.
- The live channels are those that aren't skipped, stuck or dead for their readings, and "most" is over half. One with no edge takes no part in finding departures.
- A channel departs if its worst ten points stand from the channels' median by over four times its noise, and three times what's usual at those energies. At least half of that has to remain after the gain and straight backgrounds that fit best. Near the edge it has to be over the sample's `damage_tolerance` too. Those that remain are compared again. A channel with too many spikes for a scan also departs, if at least two others have an edge.
- `channels` prints nothing for a listed sample that has no measured scans.

### Dropping
- A scan goes by the name that its file had when it was measured, so naming a copy or a renamed file drops nothing. A name with control characters may be given as `scans` prints it, or as it really is.
- A name that's listed twice gets one "No measured scan" line. A name gets none if its scan was measured, even if that sample has left beamtime.json.
- Besides what README.md lists, a drop leaves these alone: the scan can still be the latest, which says what's in the beam; the count of scans that its spot gave isn't lowered; and the scans that followed the detection of damage still can't outvote the earlier ones.

### Damage
- Damage is a trend in some 5 eV band near the edge, over one spot's scans, that's beyond both the tolerance and five standard errors. It takes three scans, since the next scan has to confirm it. The scans that had already changed by more than the tolerance leave the average too.
- Those standard errors go by a scan's noise near the edge and below it, where that's over one and a half times its noise above the edge. They're also larger where glitches were bridged, in the signal or the reference, and where drift has moved an outer band onto the coarse steps outside the stretch near the edge.
- A spot's first sound scan is what the others are compared with. It counts as no more certain than the next two, apart from any more noise that they have.
- A scan takes no part in finding damage if it departs from its spot's others most away from the edge, or if it jumps there from most of them by over ten times its noise. Scans that follow damage have no say in that, as long as the damage itself changed the curve most near the edge.
- "Check spot" lines go by a spot's earliest measured scan. They follow the sample's damage lines, in the order that those first scans were started.
- After damage, every spot on that sample is planned for only as many scans as its worst spot gave. That count rises when good scans arrive late or come off `drop_scans`. Rejected and unfinished scans use up a spot too, and the plan never goes back to an earlier spot.

### Scans that look like damaged ones
- They're compared by the 5 eV bands that damage is found in. "Beyond the noise" is five standard errors in some band, and "nearer" goes by all the bands together.
- The good scans from before a spot's damage are those at any spot that aren't dropped, damaged, faulty at their own spot or like earlier damage. If there are three or more, any that differs from their median near the edge is left out too. If a spot's damaged scans are all dropped, no scan looks like them.
- A later scan that's nearer to a damaged one, but within the tolerance or the noise of the good ones' average, may be averaged. It has no vote on the scans from before that damage.
- A scan that's rejected for its looks still takes part in finding damage at its own spot, and gets no "Check spot" line.

### Planning
- A sample's progress is its signal-to-noise ratio as a share of its target's, up to 100%. The plan makes the sum of those as large as it can, so all samples count equally.
- More than 2,880 minutes left is refused.
- A sample with no average gets three trial scans. The plan values the scans that make up three like any others.
- `unconfirmed` stands in place of `met` in `curve`'s heading too.
- The mounted sample comes first, and then the others by how much they gain in a minute. With no scans yet, nothing is mounted.
- A sample's latest scan, whose spot the advice to continue names, may be a rejected or unfinished one. The advice says "at this spot" only for a sample with no scan on record.
- `check the name` comes before any other check, and in a tie it names the first such scan under "Rejected". It goes on after the scan's file is removed, but not once its name is listed. Repeats are passed over.

### Holds
- A sample's latest scans go by start time, at whatever spots. Files with the same sample and start time count as one scan, and if one of them was measured, what became of that one decides. Rejected scans with the same readings but different start times count separately, since a dead detector gives the same readings every time.
- A file with no readable `Scan.points` is unfinished until it has a row. After that it counts as a rejected scan.
- With an empty plan and a held sample, the advice is to stop, as no useful scan fits.
