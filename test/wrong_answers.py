#!/usr/bin/env python3
"""Alters the real geometry module to give wrong answers, and checks that none reaches the list."""

from altered_build import CUT_LIST, FOUND_LIST, AlteredBuild

IMPOSSIBLE = "cutlist: the geometry module gave an impossible answer while measuring wire {}\n"
KEEPS_FAILING = "cutlist: the geometry module failed 10 times in a row while measuring wire {}\n"

build = AlteredBuild("formgeom.py")


def with_last_segment(length, finds_routes=False):
    """Only W3 follows B-C, after a good segment, so part of a list is ready by then."""
    return build.run(f"""
import decimal
real_length = Formboard.segment_length
Formboard.segment_length = lambda board, *ends: {length} if ends == ("B", "C") else real_length(board, *ends)
""", finds_routes)


def expect_list(run, expected):
    code, printed, log = run
    assert (code, printed) == (1, expected), (code, printed, log)


def expect_no_list(run, message, case):
    code, printed, log = run
    assert (code, printed) == (3, "") and log.endswith(message), (case, code, printed, log)


expect_list(with_last_segment("201"), CUT_LIST)
expect_list(with_last_segment("1"), CUT_LIST.replace("910", "710"))

for length in ["0", "-1", "-201"]:
    expect_no_list(with_last_segment(length), IMPOSSIBLE.format("W3"), length)

# Python counts True as the integer 1. The last two would be negative or 201 if they wrapped around.
not_whole = ["True", "False", "2.5", "201.0", "math.nan", "decimal.Decimal('200.5')", "'201'", "[201]"]
for length in [*not_whole, "2**63", "2**64 + 201"]:
    expect_no_list(with_last_segment(length), KEEPS_FAILING.format("W3"), length)

# The segments that routes are found from are checked in the same way, before any wire is measured.
expect_list(with_last_segment("201", finds_routes=True), FOUND_LIST)
for message, lengths in [(IMPOSSIBLE, ["0", "-201"]), (KEEPS_FAILING, [*not_whole, "2**64 + 201", "None"])]:
    for length in lengths:
        run = with_last_segment(length, finds_routes=True)
        expect_no_list(run, message.replace("measuring wire {}", "loading the layout"), length)

# Nor is a cell read against anything but a list of names.
for names in ["None", "['A', None]", "['A', 1]"]:
    run = build.run(f"Formboard.names = lambda board: {names}")
    expect_no_list(run, KEEPS_FAILING.replace("measuring wire {}", "loading the layout"), names)

# Any of these, taken as true or false, would decide whether a wire is refused.
for found in ["1", "'no'", "None"]:
    run = build.run(f"Formboard.has_node = lambda board, name: {found}")
    expect_no_list(run, KEEPS_FAILING.format("W1"), found)

# So would any of these for a connector alone. J1 is W1's `from`, and S1 is its `to`.
for connector in ["J1", "S1"]:
    for found in ["0", "'no'", "None"]:
        run = build.run(f"Formboard.has_node = lambda board, name: {found} if name == '{connector}' else True")
        expect_no_list(run, KEEPS_FAILING.format("W1"), (connector, found))


def with_line(line, connector="S1"):
    """Gives a line to one connector. S1 is W1's `to`."""
    return build.run(f"""
real_connector = Formboard.connector
Formboard.connector = lambda board, name: {line} if name == {connector!r} else real_connector(board, name)
""")


expect_list(with_line("('B', 0)"), CUT_LIST)
expect_no_list(with_line("('B', -1)"), IMPOSSIBLE.format("W1"), "a negative allowance")
expect_no_list(with_line("('B', -1)", "P-2"), IMPOSSIBLE.format("W5"), "a whole cell's negative allowance")
expect_no_list(with_line("('B', -1)", "P1"), IMPOSSIBLE.format("W6"), "another meaning's negative allowance")
for line in ["('B', True)", "('B', 2.5)", "('B', '5')", "('B', None)", "('B', 2**63)", "(None, 5)", "False"]:
    expect_no_list(with_line(line), KEEPS_FAILING.format("W1"), line)

# What the module prints isn't part of the list.
expect_list(build.run("print('formgeom 1.0', flush=True)"), CUT_LIST)
