#!/usr/bin/env python3
"""Has the real Python process die at chosen points, including those too brief for a kill to hit.

Each process reads its fate from a named pipe as it starts, so no case depends on timing.
"""

import os

from altered_build import CUT_LIST, FOUND_LIST, AlteredBuild

STARTING, HANDED_LAYOUT, LOADING, NAMING, MEASURING, FINDING_CONNECTOR, CLOSING, SURVIVES = "shlnmfc."
KILLED = "os.kill(os.getpid(), signal.SIGKILL)"

build = AlteredBuild("board.py")
fates_path = build.file.with_name("fates")
os.mkfifo(fates_path)
fates_pipe = os.open(fates_path, os.O_RDWR)


def run(fates, death=KILLED, finds_routes=False):
    """Runs with one Python process for each of these fates, in turn."""
    os.write(fates_pipe, fates.encode())
    outcome = build.run(f"""
import os, signal

def die(*_):
    {death}

fate = os.read(os.open({str(fates_path)!r}, os.O_RDONLY | os.O_NONBLOCK), 1).decode()
if fate == "{STARTING}":
    die()
elif fate == "{HANDED_LAYOUT}":
    Board.open = staticmethod(die)
elif fate == "{LOADING}":
    formgeom.Formboard.add_segment = die
elif fate == "{NAMING}":
    formgeom.Formboard.names = die
elif fate == "{MEASURING}":
    # Only W3 follows B-C, but it's measured too as the segments are listed.
    real_length = formgeom.Formboard.segment_length
    formgeom.Formboard.segment_length = lambda board, *ends: die() if ends == ("B", "C") else real_length(board, *ends)
elif fate == "{FINDING_CONNECTOR}":
    real_has_node = formgeom.Formboard.has_node
    formgeom.Formboard.has_node = lambda board, name: die() if name == "D" else real_has_node(board, name)
elif fate == "{CLOSING}":
    Board.close = die
""", finds_routes)
    os.write(fates_pipe, b"$")
    assert os.read(fates_pipe, 100) == b"$", f"too few processes started for {fates}: {outcome}"
    return outcome


def expect_same_list(fates, death=KILLED, finds_routes=False):
    code, printed, log = run(fates, death, finds_routes)
    assert (code, printed) == (1, FOUND_LIST if finds_routes else CUT_LIST), (fates, death, code, printed, log)
    assert log.count("Any later call starts a new one") == len(fates.rstrip(SURVIVES)), (fates, death, log)


def expect_no_list(fates, exit_code, message):
    code, printed, log = run(fates)
    assert (code, printed) == (exit_code, "") and message in log, (fates, code, printed, log)


expect_same_list(SURVIVES)

# The first process can't be replaced until it has been handed the layout.
expect_no_list(STARTING, 2, "can't start: its process was killed by signal 9")
expect_no_list(HANDED_LAYOUT, 101, "Board.open failed: the library's process ended")

# From then on any process may die, at any point, and so may the one that replaces it.
for first in [LOADING, NAMING, MEASURING]:
    expect_same_list(first + SURVIVES)
    for second in [STARTING, HANDED_LAYOUT, LOADING, MEASURING, FINDING_CONNECTOR]:
        expect_same_list(first + second + SURVIVES)
expect_same_list(FINDING_CONNECTOR + SURVIVES)
expect_same_list(FINDING_CONNECTOR + LOADING + SURVIVES)
expect_same_list(CLOSING)

# Routes are still found, whether it dies before the segments are listed, partway through or after.
for first in [LOADING, MEASURING, FINDING_CONNECTOR]:
    expect_same_list(first + SURVIVES, finds_routes=True)
    for second in [STARTING, HANDED_LAYOUT, LOADING, FINDING_CONNECTOR]:
        expect_same_list(first + second + SURVIVES, finds_routes=True)

# It doesn't matter how it dies, even if it claims to have succeeded.
for death in ["os._exit(0)", "os._exit(1)", "os.abort()"]:
    expect_same_list(MEASURING + SURVIVES, death)

# A replacement that dies before it can answer uses up one of the ten tries.
for fate in [STARTING, HANDED_LAYOUT, LOADING]:
    expect_same_list(MEASURING + fate * 8 + SURVIVES)
    expect_no_list(MEASURING + fate * 9, 3, "failed 10 times in a row while measuring wire W3\n")

# An exception leaves the process alive. Half a board must not be kept, or its wires would be refused.
code, printed, log = build.run("""
real_add = formgeom.Formboard.add_segment

def fail_once(board, start, end):
    if (start, end) == ("B", "C"):
        formgeom.Formboard.add_segment = real_add
        raise MemoryError
    real_add(board, start, end)

formgeom.Formboard.add_segment = fail_once
""")
assert (code, printed) == (1, CUT_LIST) and "Board.load failed: MemoryError" in log, (code, printed, log)

# Nor must a board that an exception left damaged while a wire was being measured.
code, printed, log = build.run("""
real_length = formgeom.Formboard.segment_length

def fail_once(board, start, end):
    formgeom.Formboard.segment_length = real_length
    board._lengths.clear()
    raise MemoryError

formgeom.Formboard.segment_length = fail_once
""")
assert (code, printed) == (1, CUT_LIST) and "Board.survey failed: MemoryError" in log, (code, printed, log)

# Whichever call into the board raises, and whatever it raises, that board is never asked again.
FAIL_ONCE = """
import itertools
calls = itertools.count()

def failing(method):
    def call(board, *arguments):
        if hasattr(board, "is_damaged"):
            print("asked a damaged board")
        if next(calls) == {at}:
            board.is_damaged = True
            raise {exception}("on cue")
        return method(board, *arguments)
    return call

for name, method in list(vars(formgeom.Formboard).items()):
    if not name.startswith("_"):
        setattr(formgeom.Formboard, name, failing(method))
"""

# A run adds 4 nodes, 2 segments and 3 connectors, and lists the names. With typed routes, it then asks
# about 13 nodes, 7 segments and, twice each, 12 connectors and W6's 2 other meanings. With empty ones,
# it lists the segments, measures 2, and asks twice about each of 8 connectors.
for finds_routes, call_count, expected in [(False, 58, CUT_LIST), (True, 29, FOUND_LIST)]:
    for at in range(call_count):
        for exception in ["RuntimeError", "SystemExit"]:
            code, printed, log = build.run(FAIL_ONCE.format(at=at, exception=exception), finds_routes)
            assert (code, printed) == (1, expected), (at, exception, code, printed, log)
            assert f"{exception}: on cue" in log and "damaged board" not in log, (at, exception, log)
