# Notes

## Open questions
- **Is one gap in rule 16 acceptable?** A spike on a feature that's only a few steps wide can't be told from the feature in one scan, nor from drift in several. So in a spot's first scan it can pass for damage, mostly if the scans also drift. Ignoring such changes hid real damage that was sudden and narrow, which seemed worse. README.md has the limit.

## Rules that must always hold
1. Each scan counts once in its sample's average, or is listed as rejected with a reason. Running the command again or copying a file never counts it twice.
2. A scan taken at a spot after damage was detected there never enters the average, in whatever order the files arrive. Damage is never forgotten.
3. The plan fits in the minutes that I have left, counting sample changes and moves to fresh spots.
4. The plan adds nothing for a sample that has met its target.
5. I'm never told to keep scanning a damaged spot, and a spot that the advice names is never a damaged one.
6. A crash, a full disk or two runs at once never lose or spoil the saved averages, and my scan files are never changed.
7. I'm never advised to spend time on a sample that's on hold.
8. I'm told that every target is met only when that's so.
9. Drift that the reference shows isn't taken for damage, with unchanged steps of 1 eV or less across the edge, and peaks at least three steps wide.
10. No target is called met on fewer than three averaged scans.
11. Each channel of a measured scan is summed once, or is listed as left out and adds nothing to the average.
12. Among channels that differ only in gain, straight background and noise, losing some neither passes for beam damage nor hides it.
13. A dropped scan is in no average, and is listed once with its reason.
14. Dropping a scan never loses it.
15. Scans that look like a spot's damaged ones never outvote the good ones that I took before.
16. One spike, or uneven counting time, doesn't pass for damage, and real damage is still found.

## Other rules
Files
- Files whose names begin with a dot are ignored. Every other file in scans/ is read whole in each update, so large images belong elsewhere. Sample and spot names are compared exactly. A start time with no offset is taken as UTC.
- A `#` line that isn't UTF-8 is read as Latin-1, each line by itself. Such bytes on any other line get the file rejected.
- The header's fields end at a `#` line that holds just three or more slashes.
- A scan is a repeat if its readings, or its sample and start time, were already taken. So editing a file that was taken only gets it listed as a repeat, until saved/ is removed.
- That holds whatever `columns` and `skip_channels` have become, even if the copy can't be read by the new names. A copy is also a repeat if it differs only in skipped channels or, in transmission, in any channels.
- A column's name is the first word of its header line, and its unit is the second. Case is ignored in `keV` too.
- A file that couldn't be measured is tried again in each run. If its header was readable, it stays on the list when the file is removed, or is overwritten by a scan with another start time. With the same start time, the file counts as mended.
- A file or a subfolder that can't be read is listed as rejected. So is a link inside scans/.
- A sample's `edge_ev` and `mode` can't change once it has a scan. Its other settings can. A sample that leaves beamtime.json keeps its saved scans.
- A saved logbook with any byte changed is refused. One from a release before that check is only refused if its parts don't fit together.

Measuring
- "Near the edge" is from 20 eV below `edge_ev` to 40 eV above. A scan needs 5 points below that, 20 in it and 20 above, with no step of over 100 eV.
- Scans are shifted, by under 10 eV, to match the reference of the first good scan at their `edge_ev`, whichever sample that was. Energies aren't calibrated to a table.
- If that reference has noise of over about 0.005, the first that's twice as quiet takes its place, for that scan's sample and for samples that are yet to be scanned. The scale of energies stays, as far as the noisy one can tell it: in a new sample, a shift of under three standard errors counts as none.
- A sample's first good scan sets its energies. A later scan is rejected if either end is over 15 eV from that one's, so a longer or shorter kind of scan needs a sample name of its own.
- Curves are scaled to 0 below the edge and 1 above, with each side's straight-line background removed. A sample's first good scan is scaled by its own points. Each later one is scaled to match the earliest, over the energies that both measured.
- A spike, a dip in the beam or an impossible reading only costs that point. A real peak that's just one or two points wide may be taken for a spike.
- Near the edge, a spike may only show beside the scans before and after it. That takes three scans, and is judged again in each run. The point then leaves the average, but `scans` doesn't count it as a glitch.
- A scan is rejected for over 3 such points in a row, for over 5% of them, or for a sudden tenfold change in the beam.
- A scan is rejected for a stuck detector if `itrans`, `irefer` or, in fluorescence, `ifluor` reads the same for 10 points in a row. Zeros that end within 20 eV above `edge_ev` are allowed.
- Once there are three scans to compare, one that stands far from the rest is rejected. That's judged again in each run, so it may come back. Near the edge, a scan that has drifted is let off what reading between its points could explain.
- Quieter scans count for more. An average's noise is the typical error of its points above the edge, going by the noise within its scans or by their disagreement, whichever is larger.

Channels
- A channel's number is one or more digits, and may be 0. `skip_channels` may list channels that a scan doesn't have, and does nothing unless `ifluor` has a `#`.
- A scan whose header names a channel twice is rejected, even if that channel is skipped.
- One summed channel's impossible reading costs the whole point. So many channels that each lose a different point can together get a scan rejected for glitches.
- A channel that isn't skipped needs a number in each of its cells, or the scan is rejected for that line. It also needs one `icr` and one `ocr` column, if those are named. A missing one is called `icr3`, or `icr#` if the header has none at all.
- Faults in the beam or the reference come before every fault of the channels, including those in their header lines.
- A channel has too many impossible readings at over 3 in a row or over 5%, counting dips in the beam. The live channels are those that aren't skipped, stuck or dead for that, and "most" is over half.
- A live channel with no edge is summed unless most of the other live ones have one. It takes no part in finding departures.
- A channel departs if its worst ten points stand from the channels' median by over four times its noise, and three times what's usual at those energies. At least half of that has to remain after the gain and straight backgrounds that fit best. Near the edge it has to be over the sample's `damage_tolerance` too. Those that remain are compared again.
- A channel with too many spikes for a scan departs, if at least two others have an edge.
- `channels` prints nothing for a listed sample that has no measured scans.

Dropping
- A scan goes by the name that its file had when it was measured, so naming a copy or a renamed file drops nothing. Scans that were measured from one name are all dropped, whatever their samples.
- A name with control characters may be given as `scans` prints it, or as it really is.
- A sample that isn't in beamtime.json keeps the drops that it had. Its scans still count as measured, so their names get no "No measured scan" line. A name that's listed twice gets one line.
- A dropped scan takes no part in finding damage. Damage that's on record stays, and the scans that followed its detection still can't outvote the earlier ones.
- Like any rejected scan, a dropped one uses up its spot, and can be the latest scan, which says what's in the beam.

Damage
- Damage is a trend in some 5 eV band near the edge, over one spot's scans, that's beyond both the tolerance and five standard errors. It takes three scans, since the next scan has to confirm it.
- A band's level is less certain where glitches were bridged, in the signal or the reference, so a change there has to be larger to count. The same goes for the part of an outer band that drift has moved onto the coarse steps outside the stretch near the edge.
- Those standard errors go by a scan's noise near the edge and below it, where that's over one and a half times its noise above the edge. The printed noise and the scans' weights don't.
- Coarse scans get no wider tolerance, since that would hide real damage.
- The scans that had already changed by more than the sample's tolerance when damage was detected leave the average too.
- A scan takes no part in finding damage if it departs from its spot's others most away from the edge, or if it jumps there from most of them by over ten times its noise.
- Scans that follow damage have no say in which of the spot's earlier scans are faulty, as long as the damage itself changed the curve most near the edge.
- Damage that an earlier release recorded stays, even if it was false, and saved scans keep the scale that they were given.
- A spot's first sound scan is what the others are compared with. It counts as no more certain than the next two, apart from any more noise that they have.
- When a spot's earliest measured scan that isn't dropped is rejected for departing, and a later one there is averaged, I'm told to check that spot. Those lines follow the sample's damage lines, in the order that those first scans were started. They change neither the average nor the advice.
- After damage, every spot on that sample is planned for only as many scans as its worst spot gave. That count rises when good scans arrive late or come off `drop_scans`, and dropping one doesn't lower it. Rejected and unfinished scans use up a spot too, and the plan never goes back to an earlier spot.

Scans that look like damaged ones
- They're compared by the 5 eV bands that damage is found in. "Beyond the noise" is five standard errors in some band, and "nearer" goes by all the bands together.
- The good scans from before a spot's damage are those at any spot that aren't dropped, damaged, faulty at their own spot or like earlier damage. If there are three or more, any that differs from their median near the edge is left out too.
- A dropped scan isn't one of a spot's damaged scans, so if those are all dropped, no scan looks like them.
- A later scan that's nearer to a damaged one, but within the tolerance or the noise of the good ones' average, may be averaged. It has no vote on the scans from before that damage.
- A scan that's rejected for its looks still takes part in finding damage at its own spot, and gets no "Check spot" line.

Planning
- A sample's progress is its signal-to-noise ratio as a share of its target's, up to 100%. The plan makes the sum of those as large as it can, so all samples count equally.
- More than 2,880 minutes left is refused.
- A sample with no average gets three trial scans. It always wants at least enough to make three averaged scans, and the plan values those like any others.
- With low enough noise but fewer than three averaged scans, a heading has `unconfirmed` in place of `met`, in `curve` too. Such a sample can go on hold.
- Time on each sample is rounded up to whole minutes. The mounted sample comes first, and then the others by how much they gain in a minute. With no scans yet, nothing is mounted.
- Start times are believed, however far apart. The advice to continue names the spot of the sample's latest scan, even a rejected or unfinished one. It says "at this spot" only for a sample with no scan on record.
- While the latest finished scan of any sample, by start time, is rejected because its sample isn't listed, the advice begins with `check the name`, before any other check. In a tie it names the first such scan under "Rejected". The plan stays as it is.
- That goes on after the scan's file is removed, but not once its name is listed. Repeats and files with no readable sample, spot or start time are passed over.

Holds
- A sample's latest scans go by start time, at whatever spots. Dropped scans, unfinished files, and files whose sample, spot or start time can't be read, are passed over.
- Files with the same sample and start time count as one scan. If one of them was measured, what became of that one decides.
- Rejected scans with the same readings but different start times count separately, since a dead detector gives the same readings every time.
- A file with no readable `Scan.points` is unfinished until it has a row. After that it counts as a rejected scan.
- A rejected scan still counts when its file is removed, overwritten or cut short.
- With an empty plan and a held sample, the advice is to stop, as no useful scan fits.
