# Notes

## Open questions
- **What does a scan look like?** SPEC.md doesn't say. The program takes X-ray absorption scans across one edge, with a reference foil behind the sample, as text files in the style of XDI.
- **Should the scans that revealed damage stay in the average?** SPEC.md only bars the later ones. The program also takes out those that had already changed by more than the sample's tolerance.
- **What does "help most" mean?** A sample's progress is its signal-to-noise ratio as a share of its target's, up to 100%. The plan makes the sum of those as large as it can, so all samples count equally.
- **Can a visit last more than two days?** SPEC.md says two, so more than 2,880 minutes left is refused.

## Rules that must always hold
1. Each scan counts once in its sample's average, or is listed as rejected with a reason. Running the command again or copying a file never counts it twice.
2. A scan taken at a spot after damage was detected there never enters the average, in whatever order the files arrive. Damage is never forgotten.
3. The plan fits in the minutes that I have left, counting sample changes and moves to fresh spots.
4. The plan adds nothing for a sample that has met its target.
5. I'm never told to keep scanning a damaged spot.
6. A crash, a full disk or two runs at once never lose or spoil the saved averages, and my scan files are never changed.
