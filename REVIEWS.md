# Reviews

Of the numbered bugs, only 7 is still open. Noise that neighboring points share, from bug 2, is now in
README.md's Limits. The already damaged second spot and the comment that replaced a field are mended too.

## 2027-01-09, at b9c1b9c

**Tried,** on the built program with made-up scans: tall and narrow peaks with drift and lost
readings, counted noise with uneven counting times, smoothed noise, weak channels, changed tolerances,
dropping and putting back, and the gaps that README.md and NOTES.md name. Four bugs turned up. Nothing
was wrong with bad values of `drop_scans`, odd file names, links, a pipe, a 5 GB file, a cut logbook,
six runs at once, killed runs, 500 samples, or 17,280 scans (8 seconds).

### Bugs, worst first

In 1 to 3 the sample never changes, so every scan should be averaged and no damage reported. Instead
the spot is called damaged for good, its later scans are lost, and the plan spends fresh spots on a
sample that needs none. README.md's Limits name none of these. The script at the end makes each input.

1. **Drift passes for damage when the peak on the edge is tall and narrow.** Eight scans with noise
   0.002 and unchanged 1 eV steps across the edge drift by 1 eV in all, which the reference shows. The
   peak is 3 edge steps high and 3 eV wide at half height. Rule 9 in NOTES.md rules out damage here.
   The program says `Beam damage at spot A`, and averages 3 of the 8. With the peak at 40 random
   energies, all 40 spots were called damaged, and 33 with half the drift. So were 34 with a peak 2
   high and 2 eV wide. None was with a peak 4 eV wide.
2. **Noise passes for damage when a scan counts for longer above the edge,** as many do. Ten scans
   have noise 0.03 up to 40 eV above the edge, and from there the counting time rises steadily to 25
   times as long. The program finds damage in about half of such spots (21 of 40). With noise 0.02 and
   a rise to 10 times it's 5 of 40, and with even noise of 0.02 or 0.04 it's none. Noise that's shared
   by neighboring points does it too: 25 of 40 at 0.01, as a running mean of three points.
3. **One lost reading on the peak passes for damage.** Eight scans have 1 eV steps, no drift, and a
   peak 2 edge steps high and 4 eV wide. The first has an `i0` of 0 at the top of the peak. NOTES.md
   says that this "only costs that point". The program finds damage and averages just that first scan,
   in 40 of 40 tries. A peak 1 high and 3 eV wide does it too.
4. **Raising `damage_tolerance` lets ruined scans outvote the good ones.** A spot has three good scans,
   three with growing damage near the edge, and ten ruined ones that also have a bump 150 eV above it.
   The three are averaged, rightly. Raise the tolerance from 0.02 to 0.03 and update. They should stay,
   since NOTES.md says that scans that follow damage have no say in which earlier ones are faulty. The
   program rejects them as departing near 7261 eV, and says `no scans averaged yet`.

### For the owner to decide

These follow from the written rules, but can hurt.

- **A mistaken drop can make damage that putting it back doesn't undo.** Of ten scans, the second is of
  the wrong well and is rejected, so nine are averaged. Drop the first by mistake, and the wrong well
  becomes the spot's first scan, so damage is recorded. Empty the list again, and the average is of the
  first scan and the wrong well. The other eight stay rejected until saved/ is removed.
- **Dropping often comes too late** (the open question in NOTES.md). With an update after each scan,
  two warm scans in a row, the fourth and fifth of ten, pass for damage. Dropping both brings none of
  the five good later ones back.
- **Removing saved/ can bring a dropped scan back.** If backup/p_0005.xdi is a copy of the dropped
  p_0005.xdi, the copy is then taken first, and averaged. The report does say that the name isn't
  dropped. Removing saved/ is README.md's cure for several limits.
- **Scans with no readable sample, spot or start time never make a hold.** After five in a row with a
  blank `Sample.spot`, all listed as rejected, the advice is still to scan, with nothing to check.
- **Many channels that each lose one point get the scan rejected.** With 30 channels, each with one
  `nan` in 400 points, every scan was rejected for glitches.
- **A comment can replace a header field.** The last line with a field's name wins, even among XDI's
  free comments after `# ///`. `# sample.spot: B next, if this one fades` there gave the scan a new spot.
- **Small things are lost or kept with no warning.** A real peak one point wide, in all five scans, had
  its top cut from the average. A 1.5% peak in one of seven channels was summed. With a reference ten
  times as noisy as the signal, 5 of 30 sound spots were called damaged.

The other limits in README.md, which earlier tickets accepted, act as it says: coarse steps, damage far
from the edge, a faulty or dropped first scan, a wrong start time, and a peak in half of the channels.

### The inputs

Run this from the project's top, and then `tmp/main tmp/bug1 update -m 600`, and so on. For bug 4,
update, change the tolerance in its beamtime.json to 0.03, and update again.

```python
import math, random, sys
sys.path.insert(0, "demo")
from simulate import Beamline, edge, foil, iron_compound, peak, sample

def visit(name, step, scans, noise=lambda x: 0.002, drift=0, lost=None):
    beamline, rng = Beamline(f"tmp/{name}", 250), random.Random(3)
    beamline.describe([sample("p", 300, 0.001, damage_tolerance=0.02)])
    xs = [x for x in beamline.energies if x % step == 0 or x > 45]
    for n, curve in enumerate(scans):
        text = "# Sample.name: p\n# Sample.spot: A\n"
        text += f"# Scan.start_time: 2027-01-09T{n:02}:00:00\n# Scan.points: {len(xs)}\n"
        text += "# Column.1: energy\n# Column.2: i0\n# Column.3: itrans\n# Column.4: irefer\n"
        for x in xs:
            at = x + drift * n / (len(scans) - 1)
            itrans = 1e6 * math.exp(-0.8 - 0.6 * (curve(at) + rng.gauss(0, noise(x))))
            irefer = itrans * math.exp(-0.3 - foil(at) - rng.gauss(0, 0.002))
            text += f"{7112 + x:.3f} {0 if (n, x) == lost else 1e6} {itrans:.1f} {irefer:.1f}\n"
        (beamline.folder / f"scans/p_{n + 1:04}.xdi").write_text(text)

def iron(reduced, bump=0):
    return lambda x: iron_compound(x, reduced) + bump * peak(x, 150, 15)

visit("bug1", 1, [lambda x: edge(x - 7) + 3 * peak(x, 8, 1.5)] * 8, drift=1)
visit("bug2", 0.5, [iron(0)] * 10, noise=lambda x: 0.03 / math.sqrt(1 + 24 * max(x - 40, 0) / 320))
visit("bug3", 1, [lambda x: edge(x - 7) + 2 * peak(x, 8, 2)] * 8, lost=(0, 8))
visit("bug4", 0.5, [iron(r) for r in [0, 0, 0, 0.06, 0.12, 0.18]] + [iron(0.18, 0.1)] * 10)
```

## 2027-01-09, at e48d0f8: a second look

**Tried,** on the built program, where the review above didn't look: missed damage, one sample's effect
on another, spots that disagree, spikes, whether the printed noise is true, and files that come late.
Four more bugs turned up, numbered on from those above. Nothing was wrong with drift of up to 3 eV
against broad references or in short scans, large damage, losing channels that have counted noise,
absurd numbers in each column, odd start times, CRLF, one visit inside another, the program's output
in scans/, 5,760 spots or rejected files, or scans of 50,000 points (a second or less for each).

### Bugs, worst first

The script at the end makes each input.

5. **One noisy reference hides damage in other samples at that edge.** The visit's first scan is of
   sample q, and its reference has noise 0.04, as it may behind a thick sample. Then come 20 scans of p,
   with noise 0.002 in signal and reference, which the beam steadily changes: in the end by 3% of the
   edge step over a 5 eV band, and by 20% at the worst point. Damage should be reported, and without
   q's file it is, with 8 scans averaged. With it the program finds none, averages 19, and calls the
   target met. (Both reports have a "Check spot" line.) Damage was missed in 19 of 20 tries, and in
   none with q's reference at 0.03. README.md's limit on a noisy reference names only false damage.
6. **One spike on the edge, in a spot's first scan, passes for damage.** Six scans of an unchanging
   sample have noise 0.002 and 1 eV steps. The first has one point 0.2 too high, at 7120 eV. NOTES.md
   says that a spike "only costs that point", so all six should be averaged. The program counts no
   glitch, reports damage, and averages only the spiked scan, spike and all. That happens at each energy
   from 7117 to 7127 eV, and at 4 of those with 0.5 eV steps. In the fourth scan, the same spike gets
   that whole scan rejected. Unlike bug 3, it needs no tall peak. README.md warns of a faulty first
   scan, but a lone spike is what the program is meant to set aside.
7. **The curve's own ripples are counted as noise when the steps above the edge are coarse.** Six scans
   have noise 0.001, with 0.5 eV steps across the edge and 10 eV above it. Their average's true error
   there is 0.0004, measured over ten such visits, so the target of 0.0005 is met. With 1 eV steps the
   program says so. Here it says `noise 0.00196`, and plans 87 more scans, which take 435 minutes. With
   stronger ripples, 5 eV steps tripled the noise. README.md limits only the steps across the edge.
8. **Good scans that arrive late don't count toward what a spot can stand.** A spot has five good scans
   and three damaged ones, and the sample has room for 4 spots. Files 2 to 5 arrive one update after the
   rest. All five good scans are then averaged, so by NOTES.md each fresh spot is planned for five. The
   plan stays at `3 scans (up to 1 a spot at 3 fresh spots)`, and leaves the sample `9 scans short, for
   lack of fresh spots`. The same files in one update give 12 scans, up to 5 a spot, and no shortfall.

### For the owner to decide

These follow from the written rules, but can hurt. The first is worse than any bug above.

- **A second spot that's already damaged outvotes the good scans** (`overlap` in the script). Spot A
  gives two good scans and three damaged ones, and damage is reported. The move to B is too short, so
  its three scans look just like A's last. The two good scans are rejected for departing, the average
  is all damaged sample, and the advice is `stop, as every target is met`. No spot is to be checked.
- **Spots that disagree in equal numbers are averaged with no warning.** Three scans at A and three at B
  differed by half the edge step at the worst point near the edge. None was rejected, and the target
  was met, since the printed noise only looks above the edge.
- **A glitch at the same energy in every scan hides damage.** A monochromator makes those. With 1 eV
  steps and the beam dipping at 7119 to 7121 eV, a change of 12% over a 5 eV band, in ten scans, was
  missed in 5 of 5 tries. The target was met, with at most a "Check spot" line. Without the dips, the
  damage was found, and two scans were averaged. NOTES.md has the rule, but README.md's Limits don't.
- **A sudden change that's within the tolerance can count as damage.** One of 1.6%, after five of ten
  quiet scans, did so in 5 of 5 tries with a tolerance of 2%. README.md says the curve may change that much.

### The inputs

Run this from the project's top, and then `tmp/main tmp/bug5 update -m 600`, and so on. For bug 8, move
p_0002.xdi to p_0005.xdi out of scans/, update, put them back, and update again.

```python
import math, random, sys
sys.path.insert(0, "demo")
from simulate import Beamline, foil, iron_compound, sample

def scan(reduced=0, name="p", spot="A", ref_noise=0.002, spike=None):
    return reduced, name, spot, ref_noise, spike

def visit(folder, scans, near=0.5, far=1, noise=0.002, target=0.001, seed=1, **more):
    beamline, rng = Beamline(f"tmp/{folder}", 0), random.Random(seed)
    names = sorted({each[1] for each in scans})
    beamline.describe([sample(name, 300, target, **more) for name in names])
    xs = [*range(-120, -20, 5), *(-20 + near * i for i in range(int(60 / near))), *range(40, 341, far)]
    for n, (reduced, name, spot, ref_noise, spike) in enumerate(scans):
        text = f"# Sample.name: {name}\n# Sample.spot: {spot}\n"
        text += f"# Scan.start_time: 2027-01-09T{n:02}:00:00\n# Scan.points: {len(xs)}\n"
        text += "# Column.1: energy\n# Column.2: i0\n# Column.3: itrans\n# Column.4: irefer\n"
        for x in xs:
            mu = iron_compound(x, reduced) + 0.2 * (x == spike) + rng.gauss(0, noise)
            itrans = 1e6 * math.exp(-0.8 - 0.6 * mu)
            irefer = itrans * math.exp(-0.3 - foil(x) - rng.gauss(0, ref_noise))
            text += f"{7112 + x:.3f} 1e6 {itrans:.1f} {irefer:.1f}\n"
        (beamline.folder / f"scans/{name}_{n + 1:04}.xdi").write_text(text)

visit("bug5", [scan(name="q", ref_noise=0.04)] + [scan(0.01 * n) for n in range(20)])
visit("bug6", [scan(spike=8)] + [scan()] * 5, near=1)
visit("bug7", [scan()] * 6, far=10, noise=0.001, target=0.0005)
visit("bug8", [scan(r) for r in [0, 0, 0, 0, 0, 0.2, 0.3, 0.4]], target=0.0005, spots=4)
visit("overlap", [scan(r) for r in [0, 0, 0.1, 0.2, 0.3]] + [scan(0.3, spot="B")] * 3, target=0.002)
```
