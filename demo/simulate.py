#!/usr/bin/env python3
"""Makes up the first hours of a visit, to try the program on.

    simulate.py FOLDER             a few scans of three samples, with the usual mishaps
    simulate.py FOLDER --full      two days of one-minute scans of twelve samples
    simulate.py FOLDER --spots     two days of one sample, whose spots each stand two scans
    simulate.py FOLDER --channels  twenty scans by a detector with 100 channels, some of them bad
"""
import json
import math
import random
import sys
from datetime import datetime, timedelta
from pathlib import Path

EDGE = 7112


def peak(x, center, width):
    return 1 / (1 + ((x - center) / width) ** 2)


def edge(x):
    return 0.5 + math.atan(x / 1.5) / math.pi


def foil(x):
    return 0.45 * edge(x) + 0.55 * edge(x - 9) + 0.2 * peak(x, 19, 5)


def iron_compound(x, reduced):
    """The beam reduces the iron, which moves the edge down and flattens the peak on it."""
    x += 2 * reduced - 10
    k = math.sqrt(0.2625 * max(x, 0))
    ripples = 0.25 * math.sin(4 * k) * math.exp(-k / 3)
    return edge(x) * (1 + ripples) + 0.06 * peak(x, -9, 1) + (0.45 - 0.15 * reduced) * peak(x, 7, 4)


class Beamline:
    def __init__(self, folder, points_above):
        self.folder = Path(folder)
        (self.folder / "scans").mkdir(parents=True)
        self.random = random.Random(1)
        self.clock = datetime(2027, 1, 9, 8)
        self.count = 0
        self.energies = (
            [-120 + 5 * i for i in range(20)]
            + [-20 + 0.5 * i for i in range(130)]
            + [45 + i + i * i / 1000 for i in range(points_above)]
        )

    def describe(self, samples, **more):
        settings = {"sample_change_seconds": 600, "spot_move_seconds": 60, "samples": samples}
        (self.folder / "beamtime.json").write_text(json.dumps({**settings, **more}, indent=2) + "\n")

    def scan(self, sample, spot, noise, reduced=0, mishap=None, channels=0):
        self.count += 1
        drift = 0.8 * math.sin(self.count / 9)
        lines = [
            "# XDI/1.0",
            f"# Sample.name: {sample['name']}",
            f"# Sample.spot: {spot}",
            f"# Scan.start_time: {self.clock.isoformat()}",
            f"# Scan.points: {len(self.energies)}",
        ]
        columns = ["energy eV", "i0", "itrans", "irefer", "ifluor"]
        columns += [f"{name}{n}" for n in range(channels) for name in ["roi", "icr", "ocr"]]
        lines += [f"# Column.{i + 1}: {name}" for i, name in enumerate(columns)]
        for i, x in enumerate(self.energies):
            if mishap == "unfinished" and i == 200:
                break
            mu = iron_compound(x + drift, reduced) + self.random.gauss(0, noise)
            if mishap == "spike" and i == 210 or mishap == "jump" and i > 250:
                mu += 0.3
            i0 = 10 if mishap == "beam lost" and i > 180 else 1e6 - 50 * x
            itrans = i0 * math.exp(-(0.8 - 0.0003 * x + 0.6 * mu))
            irefer = itrans * math.exp(-(0.3 + foil(x + drift) + self.random.gauss(0, 0.002)))
            ifluor = i0 * 0.01 * (0.1 + mu)
            lines.append(f"{EDGE + x:.3f} {i0:.1f} {itrans:.1f} {irefer:.1f} {ifluor:.2f}")
            lines[-1] += "".join(self.channel(n, x, ifluor) for n in range(channels))
        name = f"{self.count:03}-{sample['name']}.xdi"
        (self.folder / "scans" / name).write_text("\n".join(lines) + "\n")
        self.clock += timedelta(seconds=sample["scan_seconds"])

    def channel(self, number, x, ifluor):
        """Channel 3 is dead and 7 has a diffraction peak. Each loses its own share to dead time."""
        if number == 3:
            return " 0 0 0"
        true = ifluor + self.random.gauss(0, 100) + (number == 7) * 5000 * peak(x, 100, 10)
        icr = (1 + number / 50) * true
        ocr = icr / (1 + icr / 1e5)
        return f" {ocr / 2:.0f} {icr:.0f} {ocr:.0f}"


def sample(name, scan_seconds, target_noise, **more):
    return dict(name=name, edge_ev=EDGE, scan_seconds=scan_seconds, target_noise=target_noise, **more)


def first_hours(folder):
    beamline = Beamline(folder, 250)
    hematite = sample("hematite", 240, 0.002)
    ferritin = sample("ferritin", 300, 0.002, mode="fluorescence", spots=8)
    beamline.describe([hematite, ferritin, sample("soil", 420, 0.005)])
    for mishap in [None, "spike", "beam lost", None, "jump", None]:
        beamline.scan(hematite, "A", 0.003, mishap=mishap)
    for i in range(6):
        beamline.scan(ferritin, "A", 0.008, reduced=0.05 * i)
    beamline.scan(ferritin, "A", 0.008, reduced=0.3, mishap="unfinished")


def two_days(folder):
    beamline = Beamline(folder, 850)
    samples = [sample(f"sample{i}", 60, 0.0001) for i in range(12)]
    beamline.describe(samples)
    for i in range(2880):
        beamline.scan(samples[max(0, i // 40 - 60)], "A", 0.02)


def many_spots(folder):
    """Every tenth move is too short, so that spot is already damaged."""
    beamline = Beamline(folder, 850)
    ferritin = sample("ferritin", 60, 0.00001)
    beamline.describe([ferritin])
    for spot in range(720):
        for reduced in [0.3] * 4 if spot % 10 == 5 else [0, 0, 0.2, 0.3]:
            beamline.scan(ferritin, f"S{spot}", 0.003, reduced)


def many_channels(folder):
    beamline = Beamline(folder, 850)
    ferritin = sample("ferritin", 60, 0.0001, mode="fluorescence")
    columns = {"ifluor": "roi#", "icr": "icr#", "ocr": "ocr#"}
    beamline.describe([ferritin], columns=columns, skip_channels=[4])
    for _ in range(20):
        beamline.scan(ferritin, "A", 0, channels=100)


if __name__ == "__main__":
    if len(sys.argv) < 2:
        sys.exit(__doc__)
    if "--channels" in sys.argv[2:]:
        many_channels(sys.argv[1])
    elif "--spots" in sys.argv[2:]:
        many_spots(sys.argv[1])
    else:
        (two_days if "--full" in sys.argv[2:] else first_hours)(sys.argv[1])
