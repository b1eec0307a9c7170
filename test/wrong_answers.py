#!/usr/bin/env python3
"""Alters the real geometry module to give wrong answers, and checks that none reaches the list."""

import unittest

from altered_build import CUT_LIST, FOUND_LIST, AlteredBuild

IMPOSSIBLE = "gave an impossible answer"
KEEPS_FAILING = "failed 10 times in a row"

# Python counts True as the integer 1.
NOT_WHOLE = ["True", "False", "2.5", "201.0", "math.nan", "decimal.Decimal('200.5')", "'201'", "[201]"]
WRAPS_TO_NEGATIVE, WRAPS_TO_201 = "2**63", "2**64 + 201"

build = AlteredBuild("formgeom.py")


def with_last_segment(length, finds_routes=False):
    """Only W3 follows B-C, after a good segment, so part of a list is ready by then."""
    return build.run(f"""
import decimal
real_length = Formboard.segment_length
Formboard.segment_length = lambda board, *ends: {length} if ends == ("B", "C") else real_length(board, *ends)
""", finds_routes)


def with_line(line, connector="S1"):
    """Gives a line to one connector. S1 is W1's `to`."""
    return build.run(f"""
real_connector = Formboard.connector
Formboard.connector = lambda board, name: {line} if name == {connector!r} else real_connector(board, name)
""")


def expect_list(run, expected):
    code, printed, log = run
    assert (code, printed) == (1, expected), (code, printed, log)


def expect_no_list(run, trouble, task, case):
    code, printed, log = run
    message = f"cutlist: the geometry module {trouble} while {task}\n"
    assert (code, printed) == (3, "") and log.endswith(message), (case, code, printed, log)


class WrongAnswers(unittest.TestCase):
    def test_a_positive_whole_length_is_used_even_if_it_is_wrong(self):
        expect_list(with_last_segment("201"), CUT_LIST)
        expect_list(with_last_segment("1"), CUT_LIST.replace("910", "710"))

    def test_a_length_of_zero_or_less_stops_the_run(self):
        for length in ["0", "-1", "-201"]:
            expect_no_list(with_last_segment(length), IMPOSSIBLE, "measuring wire W3", length)

    def test_a_length_that_is_not_a_64_bit_integer_uses_up_the_tries(self):
        for length in [*NOT_WHOLE, WRAPS_TO_NEGATIVE, WRAPS_TO_201]:
            expect_no_list(with_last_segment(length), KEEPS_FAILING, "measuring wire W3", length)

    def test_the_segments_that_routes_are_found_from_are_checked_before_any_wire(self):
        expect_list(with_last_segment("201", finds_routes=True), FOUND_LIST)
        for trouble, lengths in [(IMPOSSIBLE, ["0", "-201"]), (KEEPS_FAILING, [*NOT_WHOLE, WRAPS_TO_201, "None"])]:
            for length in lengths:
                expect_no_list(with_last_segment(length, finds_routes=True), trouble, "loading the layout", length)

    def test_a_cell_is_only_read_against_a_list_of_names(self):
        for names in ["None", "['A', None]", "['A', 1]"]:
            run = build.run(f"Formboard.names = lambda board: {names}")
            expect_no_list(run, KEEPS_FAILING, "loading the layout", names)

    def test_only_a_bool_says_whether_a_node_is_on_the_board(self):
        for found in ["1", "'no'", "None"]:
            run = build.run(f"Formboard.has_node = lambda board, name: {found}")
            expect_no_list(run, KEEPS_FAILING, "measuring wire W1", found)

    def test_only_a_bool_says_whether_a_connector_is_a_node(self):
        # J1 is W1's `from`, and S1 is its `to`.
        for connector in ["J1", "S1"]:
            for found in ["0", "'no'", "None"]:
                run = build.run(f"Formboard.has_node = lambda board, name: {found} if name == '{connector}' else True")
                expect_no_list(run, KEEPS_FAILING, "measuring wire W1", (connector, found))

    def test_an_allowance_may_be_zero(self):
        expect_list(with_line("('B', 0)"), CUT_LIST)

    def test_a_negative_allowance_stops_the_run(self):
        # P-2 is the whole of W5's cell, and P1 is the other meaning of W6's.
        for connector, wire in [("S1", "W1"), ("P-2", "W5"), ("P1", "W6")]:
            expect_no_list(with_line("('B', -1)", connector), IMPOSSIBLE, f"measuring wire {wire}", connector)

    def test_a_line_that_is_not_a_node_and_an_integer_uses_up_the_tries(self):
        for line in ["('B', True)", "('B', 2.5)", "('B', '5')", "('B', None)", "('B', 2**63)", "(None, 5)", "False"]:
            expect_no_list(with_line(line), KEEPS_FAILING, "measuring wire W1", line)

    def test_what_the_module_prints_is_not_part_of_the_list(self):
        expect_list(build.run("print('formgeom 1.0', flush=True)"), CUT_LIST)


if __name__ == "__main__":
    unittest.main()
