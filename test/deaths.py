#!/usr/bin/env python3
"""Has the real Python process die at chosen points, including those too brief for a kill to hit.

Each process reads its fate from a named pipe as it starts, so no case depends on timing.
"""

import os
import unittest

from altered_build import CUT_LIST, FOUND_LIST, AlteredBuild

STARTING, HANDED_LAYOUT, LOADING, NAMING, MEASURING, FINDING_CONNECTOR, CLOSING, SURVIVES = "shlnmfc."
KILLED = "os.kill(os.getpid(), signal.SIGKILL)"

build = AlteredBuild("board.py")
fates_path = build.file.with_name("fates")
os.mkfifo(fates_path)
fates_pipe = os.open(fates_path, os.O_RDWR)


def run(fates, death=KILLED, finds_routes=False):
    """Runs with one Python process for each of these fates, in turn."""
    os.write(fates_pipe, fates.encode())
    outcome = build.run(f"""
import os, signal

def die(*_):
    {death}

fate = os.read(os.open({str(fates_path)!r}, os.O_RDONLY | os.O_NONBLOCK), 1).decode()
if fate == "{STARTING}":
    die()
elif fate == "{HANDED_LAYOUT}":
    Board.open = staticmethod(die)
elif fate == "{LOADING}":
    formgeom.Formboard.add_segment = die
elif fate == "{NAMING}":
    formgeom.Formboard.names = die
elif fate == "{MEASURING}":
    # Only W3 follows B-C, but it's measured too as the segments are listed.
    real_length = formgeom.Formboard.segment_length
    formgeom.Formboard.segment_length = lambda board, *ends: die() if ends == ("B", "C") else real_length(board, *ends)
elif fate == "{FINDING_CONNECTOR}":
    real_has_node = formgeom.Formboard.has_node
    formgeom.Formboard.has_node = lambda board, name: die() if name == "D" else real_has_node(board, name)
elif fate == "{CLOSING}":
    Board.close = die
""", finds_routes)
    os.write(fates_pipe, b"$")
    assert os.read(fates_pipe, 100) == b"$", f"too few processes started for {fates}: {outcome}"
    return outcome


def expect_same_list(fates, death=KILLED, finds_routes=False):
    code, printed, log = run(fates, death, finds_routes)
    assert (code, printed) == (1, FOUND_LIST if finds_routes else CUT_LIST), (fates, death, code, printed, log)
    assert log.count("Any later call starts a new one") == len(fates.rstrip(SURVIVES)), (fates, death, log)


def expect_no_list(fates, exit_code, message):
    code, printed, log = run(fates)
    assert (code, printed) == (exit_code, "") and message in log, (fates, code, printed, log)


class Deaths(unittest.TestCase):
    def test_a_process_that_survives_gives_the_list(self):
        expect_same_list(SURVIVES)

    def test_the_first_process_is_not_replaced_until_it_has_been_handed_the_layout(self):
        expect_no_list(STARTING, 2, "can't start: its process was killed by signal 9")
        expect_no_list(HANDED_LAYOUT, 101, "Board.open failed: the library's process ended")

    def test_after_that_a_process_may_die_at_any_point_and_so_may_its_replacement(self):
        for first in [LOADING, NAMING, MEASURING]:
            expect_same_list(first + SURVIVES)
            for second in [STARTING, HANDED_LAYOUT, LOADING, MEASURING, FINDING_CONNECTOR]:
                expect_same_list(first + second + SURVIVES)
        expect_same_list(FINDING_CONNECTOR + SURVIVES)
        expect_same_list(FINDING_CONNECTOR + LOADING + SURVIVES)
        expect_same_list(CLOSING)

    def test_routes_are_found_whether_it_dies_before_during_or_after_listing_the_segments(self):
        for first in [LOADING, MEASURING, FINDING_CONNECTOR]:
            expect_same_list(first + SURVIVES, finds_routes=True)
            for second in [STARTING, HANDED_LAYOUT, LOADING, FINDING_CONNECTOR]:
                expect_same_list(first + second + SURVIVES, finds_routes=True)

    def test_it_may_die_in_any_way_even_claiming_to_have_succeeded(self):
        for death in ["os._exit(0)", "os._exit(1)", "os.abort()"]:
            expect_same_list(MEASURING + SURVIVES, death)

    def test_a_replacement_that_dies_before_it_can_answer_uses_up_one_of_the_ten_tries(self):
        for fate in [STARTING, HANDED_LAYOUT, LOADING]:
            expect_same_list(MEASURING + fate * 8 + SURVIVES)
            expect_no_list(MEASURING + fate * 9, 3, "failed 10 times in a row while measuring wire W3\n")


FAIL_WHILE_LOADING = """
real_add = formgeom.Formboard.add_segment

def fail_once(board, start, end):
    if (start, end) == ("B", "C"):
        formgeom.Formboard.add_segment = real_add
        raise MemoryError
    real_add(board, start, end)

formgeom.Formboard.add_segment = fail_once
"""

DAMAGE_WHILE_MEASURING = """
real_length = formgeom.Formboard.segment_length

def fail_once(board, start, end):
    formgeom.Formboard.segment_length = real_length
    board._lengths.clear()
    raise MemoryError

formgeom.Formboard.segment_length = fail_once
"""

# Logs each call into the board, and has the one with this number raise. If that's None, none does.
FAIL_AT_CALL = """
import itertools
calls = itertools.count()

def failing(method):
    def call(board, *arguments):
        print("called the board", flush=True)
        if hasattr(board, "is_damaged"):
            print("asked a damaged board")
        if next(calls) == {at}:
            board.is_damaged = True
            raise {exception}("on cue")
        return method(board, *arguments)
    return call

for name, method in list(vars(formgeom.Formboard).items()):
    if not name.startswith("_"):
        setattr(formgeom.Formboard, name, failing(method))
"""


def count_calls(finds_routes):
    """Returns how many calls into the board a run makes if none of them raises."""
    _, _, log = build.run(FAIL_AT_CALL.format(at=None, exception="RuntimeError"), finds_routes)
    count = log.count("called the board")

    # A count that's too low would skip calls, so there must be none after these to raise.
    _, _, log = build.run(FAIL_AT_CALL.format(at=count, exception="RuntimeError"), finds_routes)
    assert count > 0 and "on cue" not in log, (count, log)
    return count


class Exceptions(unittest.TestCase):
    """An exception leaves the process alive, with a board that can't be trusted."""

    def test_half_a_board_is_not_kept(self):
        code, printed, log = build.run(FAIL_WHILE_LOADING)
        assert (code, printed) == (1, CUT_LIST) and "Board.load failed: MemoryError" in log, (code, printed, log)

    def test_a_board_that_was_damaged_while_measuring_is_not_kept(self):
        code, printed, log = build.run(DAMAGE_WHILE_MEASURING)
        assert (code, printed) == (1, CUT_LIST) and "Board.survey failed: MemoryError" in log, (code, printed, log)

    def test_whichever_call_raises_that_board_is_never_asked_again(self):
        for finds_routes, expected in [(False, CUT_LIST), (True, FOUND_LIST)]:
            for at in range(count_calls(finds_routes)):
                for exception in ["RuntimeError", "SystemExit"]:
                    code, printed, log = build.run(FAIL_AT_CALL.format(at=at, exception=exception), finds_routes)
                    assert (code, printed) == (1, expected), (at, exception, code, printed, log)
                    assert f"{exception}: on cue" in log and "damaged board" not in log, (at, exception, log)


if __name__ == "__main__":
    unittest.main()
