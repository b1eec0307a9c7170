#!/usr/bin/env python3
"""Runs the built program on a large harness, and kills its Python process at each stage of a run.

Every run that finishes has to print the list that's worked out here from the spec's rule.
"""

import os
import random
import re
import signal
import subprocess
import time
from pathlib import Path

PROGRAM = os.environ["PROGRAM"]
NODES, WIRES = 100_000, 50_000

# Scripts get a development build, whose runtime logs this if a step happens to take over 100 ms.
SLOW_STEP_NOTICE = re.compile(
    r"^A task has held its core for .*\n(?:  .*\n|in a task whose parent is at\n)*|^It kept that core for .*\n",
    re.MULTILINE,
)


def make_harness():
    """Returns a layout, a wire list and the words on each line of its cut list."""
    rng = random.Random(1)

    # The nodes zigzag along the board, so each segment is the long side of a 3-4-5 triangle.
    layout, lengths, x, y = ["node N0 0 0"], [], 0, 0
    for node in range(1, NODES):
        scale = rng.randint(1, 99)
        x, y = x + 3 * scale, y + rng.choice([-4, 4]) * scale
        layout += [f"node N{node} {x} {y}", f"segment N{node - 1} N{node}"]
        lengths.append(5 * scale)

    rows, gauges, refused = ["wire,gauge,route,from,from_allowance,to,to_allowance,loops"], {}, []
    for wire in range(WIRES):
        name, gauge = f"W{wire}", rng.choice(["16", "20", "22"])
        first, count = rng.randrange(NODES - 20), rng.randint(2, 19)
        route = [f"N{node}" for node in range(first, first + count + 1)]
        start, end = rng.randrange(50), rng.randrange(50)
        loops = [rng.randrange(200) for _ in range(rng.randrange(3))]
        connectors = [rng.choice([route[0], "J1"]), rng.choice([route[-1], "J2"])]
        rng.shuffle(connectors)
        if wire % 1000 == 1:
            route[1] = "X"
            refused.append(f"{name} node X isn't on the board")
        elif wire % 1000 == 2:
            del route[1]
            refused.append(f"{name} no segment joins {route[0]} and {route[1]}")
        elif wire % 1000 == 3:
            connectors = [route[0], route.pop()]
            refused.append(f"{name} the route runs from {route[0]} to {route[-1]}, not from {' to '.join(connectors)}")
        else:
            length = sum(lengths[first : first + count]) + start + end + sum(loops)
            while length % 5:
                length += 1
            gauges.setdefault(gauge, []).append(f"{name} {length} {' '.join(connectors)}")
        ends = f"{connectors[0]},{start},{connectors[1]},{end}"
        rows.append(f"{name},{gauge},{' '.join(route)},{ends},{'+'.join(map(str, loops))}")

    lines = []
    for gauge, cuts in gauges.items():
        lines += [f"Gauge {gauge}: {len(cuts):,} wires", "Wire Cut mm From To", *cuts, ""]
    lines += [f"Refused: {len(refused)} wires", *refused]
    return "\n".join(layout), "\n".join(rows), [line.split() for line in lines]


def status(pid):
    """Returns the fields of /proc/PID/stat after the name, or none if the process is gone."""
    try:
        return Path(f"/proc/{pid}/stat").read_text().rpartition(")")[2].split()
    except OSError:
        return None


def megabytes(pid):
    fields = status(pid)
    return int(fields[21]) * os.sysconf("SC_PAGE_SIZE") / 2**20 if fields else 0


def cpu_seconds(pid):
    fields = status(pid)
    return (int(fields[11]) + int(fields[12])) / os.sysconf("SC_CLK_TCK")


def children(parent):
    pids = [int(name) for name in os.listdir("/proc") if name.isdigit()]
    return [pid for pid in pids if (fields := status(pid)) and int(fields[1]) == parent]


class Run:
    """A run of the program. Its wire list is a named pipe, so it starts by waiting with its board open."""

    def __init__(self):
        Path("board").write_text(LAYOUT)
        with open("out", "wb") as out, open("err", "wb") as err:
            self.process = subprocess.Popen([PROGRAM, "board", "wires"], stdout=out, stderr=err)
        self.pipe = open("wires", "w")

    def send_wires(self):
        with self.pipe:
            self.pipe.write(WIRE_LIST)

    def wait_for(self, condition):
        while not (found := condition()):
            assert self.process.poll() is None, "the run ended too soon: " + Path("err").read_text()
            time.sleep(0.001)
        return found

    def python(self):
        """Returns the Python process, which the program starts through a helper."""
        return self.wait_for(lambda: [pid for helper in children(self.process.pid) for pid in children(helper)])[0]

    def wait_until_loading(self):
        # Python takes about 15 MB before it loads the layout, and over 70 MB by the end.
        python = self.python()
        self.wait_for(lambda: megabytes(python) > 40)

    def wait_until_measuring(self):
        # The program itself is idle while Python loads.
        self.wait_until_loading()
        idle = cpu_seconds(self.process.pid)
        self.wait_for(lambda: cpu_seconds(self.process.pid) > idle + 0.04)

    def kill_python(self):
        python = self.python()
        os.kill(python, signal.SIGKILL)
        while status(python):
            time.sleep(0.001)

    def finish(self):
        return self.process.wait(), Path("out").read_bytes(), SLOW_STEP_NOTICE.sub("", Path("err").read_text())


signal.alarm(300)
LAYOUT, WIRE_LIST, EXPECTED = make_harness()
os.mkfifo("wires")

run = Run()
run.send_wires()
code, uninterrupted, log = run.finish()
assert (code, log) == (1, "cutlist: refused 150 wires\n"), log
assert [line.split() for line in uninterrupted.decode().splitlines()] == EXPECTED

# Python dies while it's idle, as it first loads, between two wires, and as it loads again.
run = Run()
run.kill_python()
run.send_wires()
run.wait_until_loading()
run.kill_python()
run.wait_until_measuring()
run.kill_python()
run.wait_until_loading()
run.kill_python()
code, printed, log = run.finish()
assert code == 1 and "Board.load failed" in log and "Board.survey failed" in log, log
assert printed == uninterrupted

# The layout file is changed before Python dies.
run = Run()
run.send_wires()
run.wait_until_measuring()
Path("board").write_text("node N0 0 0")
run.kill_python()
code, printed, log = run.finish()
assert code == 1, log
assert printed == uninterrupted

# Python dies every time.
run = Run()
run.send_wires()
for _ in range(10):
    run.wait_until_loading()
    run.kill_python()
code, printed, log = run.finish()
assert (code, printed) == (3, b""), log
assert log.endswith("cutlist: the geometry module failed 10 times in a row while loading the layout\n"), log
