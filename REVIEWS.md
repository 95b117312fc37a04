# Reviews

## 2027-01-09, at b9c1b9c

**Tried,** on the built program with made-up scans: tall and narrow peaks with drift and lost
readings, counted noise with uneven counting times, smoothed noise, weak channels, changed tolerances,
dropping and putting back, and the gaps that README.md and NOTES.md name. Four bugs turned up. Nothing
was wrong with bad values of `drop_scans`, odd file names, links, a pipe, a 5 GB file, a cut logbook,
six runs at once, killed runs, 500 samples, or 17,280 scans (8 seconds).

### Bugs, worst first

In 1 to 3 the sample never changes, so every scan should be averaged and no damage reported. Instead
the spot is called damaged for good, its later scans are lost, and the plan spends fresh spots on a
sample that needs none. README.md's Limits name none of these. The script at the end makes each input.

1. **Drift passes for damage when the peak on the edge is tall and narrow.** Eight scans with noise
   0.002 and unchanged 1 eV steps across the edge drift by 1 eV in all, which the reference shows. The
   peak is 3 edge steps high and 3 eV wide at half height. Rule 9 in NOTES.md rules out damage here.
   The program says `Beam damage at spot A`, and averages 3 of the 8. With the peak at 40 random
   energies, all 40 spots were called damaged, and 33 with half the drift. So were 34 with a peak 2
   high and 2 eV wide. None was with a peak 4 eV wide.
2. **Noise passes for damage when a scan counts for longer above the edge,** as many do. Ten scans
   have noise 0.03 up to 40 eV above the edge, and from there the counting time rises steadily to 25
   times as long. The program finds damage in about half of such spots (21 of 40). With noise 0.02 and
   a rise to 10 times it's 5 of 40, and with even noise of 0.02 or 0.04 it's none. Noise that's shared
   by neighboring points does it too: 25 of 40 at 0.01, as a running mean of three points.
3. **One lost reading on the peak passes for damage.** Eight scans have 1 eV steps, no drift, and a
   peak 2 edge steps high and 4 eV wide. The first has an `i0` of 0 at the top of the peak. NOTES.md
   says that this "only costs that point". The program finds damage and averages just that first scan,
   in 40 of 40 tries. A peak 1 high and 3 eV wide does it too.
4. **Raising `damage_tolerance` lets ruined scans outvote the good ones.** A spot has three good scans,
   three with growing damage near the edge, and ten ruined ones that also have a bump 150 eV above it.
   The three are averaged, rightly. Raise the tolerance from 0.02 to 0.03 and update. They should stay,
   since NOTES.md says that scans that follow damage have no say in which earlier ones are faulty. The
   program rejects them as departing near 7261 eV, and says `no scans averaged yet`.

### For the owner to decide

These follow from the written rules, but can hurt.

- **A mistaken drop can make damage that putting it back doesn't undo.** Of ten scans, the second is of
  the wrong well and is rejected, so nine are averaged. Drop the first by mistake, and the wrong well
  becomes the spot's first scan, so damage is recorded. Empty the list again, and the average is of the
  first scan and the wrong well. The other eight stay rejected until saved/ is removed.
- **Dropping often comes too late** (the open question in NOTES.md). With an update after each scan,
  two warm scans in a row, the fourth and fifth of ten, pass for damage. Dropping both brings none of
  the five good later ones back.
- **Removing saved/ can bring a dropped scan back.** If backup/p_0005.xdi is a copy of the dropped
  p_0005.xdi, the copy is then taken first, and averaged. The report does say that the name isn't
  dropped. Removing saved/ is README.md's cure for several limits.
- **Scans with no readable sample, spot or start time never make a hold.** After five in a row with a
  blank `Sample.spot`, all listed as rejected, the advice is still to scan, with nothing to check.
- **Many channels that each lose one point get the scan rejected.** With 30 channels, each with one
  `nan` in 400 points, every scan was rejected for glitches.
- **A comment can replace a header field.** The last line with a field's name wins, even among XDI's
  free comments after `# ///`. `# sample.spot: B next, if this one fades` there gave the scan a new spot.
- **Small things are lost or kept with no warning.** A real peak one point wide, in all five scans, had
  its top cut from the average. A 1.5% peak in one of seven channels was summed. With a reference ten
  times as noisy as the signal, 5 of 30 sound spots were called damaged.

The other limits in README.md, which earlier tickets accepted, act as it says: coarse steps, damage far
from the edge, a faulty or dropped first scan, a wrong start time, and a peak in half of the channels.

### The inputs

Run this from the project's top, and then `tmp/main tmp/bug1 update -m 600`, and so on. For bug 4,
update, change the tolerance in its beamtime.json to 0.03, and update again.

```python
import math, random, sys
sys.path.insert(0, "demo")
from simulate import Beamline, edge, foil, iron_compound, peak, sample

def visit(name, step, scans, noise=lambda x: 0.002, drift=0, lost=None):
    beamline, rng = Beamline(f"tmp/{name}", 250), random.Random(3)
    beamline.describe([sample("p", 300, 0.001, damage_tolerance=0.02)])
    xs = [x for x in beamline.energies if x % step == 0 or x > 45]
    for n, curve in enumerate(scans):
        text = "# Sample.name: p\n# Sample.spot: A\n"
        text += f"# Scan.start_time: 2027-01-09T{n:02}:00:00\n# Scan.points: {len(xs)}\n"
        text += "# Column.1: energy\n# Column.2: i0\n# Column.3: itrans\n# Column.4: irefer\n"
        for x in xs:
            at = x + drift * n / (len(scans) - 1)
            itrans = 1e6 * math.exp(-0.8 - 0.6 * (curve(at) + rng.gauss(0, noise(x))))
            irefer = itrans * math.exp(-0.3 - foil(at) - rng.gauss(0, 0.002))
            text += f"{7112 + x:.3f} {0 if (n, x) == lost else 1e6} {itrans:.1f} {irefer:.1f}\n"
        (beamline.folder / f"scans/p_{n + 1:04}.xdi").write_text(text)

def iron(reduced, bump=0):
    return lambda x: iron_compound(x, reduced) + bump * peak(x, 150, 15)

visit("bug1", 1, [lambda x: edge(x - 7) + 3 * peak(x, 8, 1.5)] * 8, drift=1)
visit("bug2", 0.5, [iron(0)] * 10, noise=lambda x: 0.03 / math.sqrt(1 + 24 * max(x - 40, 0) / 320))
visit("bug3", 1, [lambda x: edge(x - 7) + 2 * peak(x, 8, 2)] * 8, lost=(0, 8))
visit("bug4", 0.5, [iron(r) for r in [0, 0, 0, 0.06, 0.12, 0.18]] + [iron(0.18, 0.1)] * 10)
```
