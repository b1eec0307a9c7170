#!/usr/bin/env python3
"""Runs 50,000 empty routes on a board of 2,000 nodes, which has to take seconds and not minutes.

The nodes are in one line, since that makes the routes longest, with a ring at its far end. Most
wires have pins.
"""

import os
import random
import subprocess
from pathlib import Path

NODES, WIRES = 2_000, 50_000
RING_START = NODES - 3

rng = random.Random(1)
places = sorted(rng.sample(range(1_000_000), NODES))
allowances = [rng.randrange(50) for _ in range(NODES)]

layout = [f"node N{node} {x} 0" for node, x in enumerate(places)]
layout += [f"connector P{node} N{node} {allowance}" for node, allowance in enumerate(allowances)]
layout += [f"segment N{node - 1} N{node}" for node in range(1, NODES)]
layout.append(f"segment N{RING_START} N{NODES - 1}")
rng.shuffle(layout)
Path("board").write_text("\n".join(layout))

rows, cuts, refused = ["wire,gauge,route,from,from_allowance,to,to_allowance,loops"], [], []
for wire in range(WIRES):
    start, end = rng.randrange(NODES), rng.randrange(NODES)
    cells = [f"P{node}{rng.choice(['', '-3', '-A'])}" for node in (start, end)]
    rows.append(f"W{wire},20,,{cells[0]},,{cells[1]},,")
    if start != end and max(start, end) > RING_START:
        refused.append(f"W{wire} more than one route joins P{start} and P{end}")
    else:
        length = abs(places[start] - places[end]) + allowances[start] + allowances[end]
        cuts.append(f"W{wire} {length + -length % 5} {' '.join(cells)}")
Path("wires").write_text("\n".join(rows))

expected = [f"Gauge 20: {len(cuts):,} wires", "Wire Cut mm From To", *cuts, "", f"Refused: {len(refused)} wires", *refused]
run = subprocess.run([os.environ["PROGRAM"], "board", "wires"], capture_output=True, text=True, timeout=60)
assert run.returncode == 1, run.stderr
assert [line.split() for line in run.stdout.splitlines()] == [line.split() for line in expected]
