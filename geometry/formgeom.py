"""The shop's formboard geometry.

A layout file has one statement on each line, in any order:

    # A comment has a line to itself.
    node NAME X Y                   a peg or a branch point, at whole millimetres from the origin
    segment NAME NAME               a straight run between two nodes, to be followed either way
    connector NAME NODE ALLOWANCE   where a connector sits, and its backshell allowance

Load the file once, and then ask the Formboard as often as you like:

    with open("board.txt", "rb") as file:
        board = formgeom.load(file)
    board.segment_length("J1", "B1")
"""

import codecs
import math
import re


class LayoutError(Exception):
    """A mistake on one line of a layout file."""

    def __init__(self, line, reason):
        super().__init__("line %d: %s" % (line, reason))
        self.line = line
        self.reason = reason


class Formboard:
    """The nodes, segments and connectors of one board."""

    def __init__(self):
        self._positions = {}
        self._lengths = {}
        self._connectors = {}

    def add_node(self, name, x, y):
        if name in self._positions:
            raise ValueError("node %s is already on the board" % name)
        self._positions[name] = (x, y)

    def add_segment(self, start, end):
        for name in (start, end):
            if name not in self._positions:
                raise ValueError("node %s isn't on the board" % name)
        if self._positions[start] == self._positions[end]:
            raise ValueError("the segment from %s to %s has no length" % (start, end))
        self._lengths[_either_way(start, end)] = _distance(self._positions[start], self._positions[end])

    def add_connector(self, name, node, allowance):
        if name in self._connectors:
            raise ValueError("connector %s already has a line" % name)
        if node not in self._positions:
            raise ValueError("node %s isn't on the board" % node)
        if name in self._positions and name != node:
            raise ValueError("connector %s is named after a node, so it can't sit at %s" % (name, node))
        self._connectors[name] = (node, allowance)

    def has_node(self, name):
        return name in self._positions

    def connector(self, name):
        """Returns the node and the allowance that the connector's line gives, or None if it has no line."""
        return self._connectors.get(name)

    def names(self):
        """Returns the name of each node, and of each other connector that has a line."""
        return list(self._positions | self._connectors)

    def segments(self):
        """Returns the two nodes of each segment, once however often it was listed."""
        return list(self._lengths)

    def segment_length(self, start, end):
        """Returns the length in whole millimetres, or None if no segment joins the two nodes."""
        return self._lengths.get(_either_way(start, end))


def load(file):
    """Reads a layout from a file that's open in binary mode. Raises LayoutError for a mistake."""
    board = Formboard()
    on_nodes = []
    for number, line in enumerate(file.read().removeprefix(codecs.BOM_UTF8).splitlines(), 1):
        try:
            words = _words(line)
            if len(words) == 4 and words[0] == "node":
                board.add_node(words[1], _coordinate(words[2]), _coordinate(words[3]))
            elif len(words) == 3 and words[0] == "segment":
                on_nodes.append((number, Formboard.add_segment, words[1], words[2]))
            elif len(words) == 4 and words[0] == "connector":
                on_nodes.append((number, Formboard.add_connector, words[1], words[2], _allowance(words[3])))
            elif words:
                raise ValueError("expected node NAME X Y, or segment NAME NAME, or connector NAME NODE ALLOWANCE")
        except ValueError as error:
            raise LayoutError(number, str(error)) from None

    # Segments and connectors are added last, since one may be listed before its nodes.
    for number, add, *arguments in on_nodes:
        try:
            add(board, *arguments)
        except ValueError as error:
            raise LayoutError(number, str(error)) from None
    return board


def _words(line):
    # A comment may be in any encoding.
    if line.decode("utf-8", "replace").lstrip().startswith("#"):
        return []
    try:
        return line.decode("utf-8").split()
    except UnicodeDecodeError:
        raise ValueError("the line isn't UTF-8") from None


def _coordinate(word):
    # With 18 digits, every segment's length fits in a caller's 64-bit integer.
    if not re.fullmatch(r"-?[0-9]{1,18}", word):
        raise ValueError("a coordinate must be whole millimetres, of at most 18 digits")
    return int(word)


def _allowance(word):
    if not re.fullmatch(r"[0-9]{1,18}", word):
        raise ValueError("an allowance must be whole millimetres, 0 or more, of at most 18 digits")
    return int(word)


def _either_way(start, end):
    return (start, end) if start <= end else (end, start)


def _distance(a, b):
    """Rounds up, so that no wire comes out short. A float's square root could lose a fraction."""
    square = (a[0] - b[0]) ** 2 + (a[1] - b[1]) ** 2
    root = math.isqrt(square)
    return root if root * root == square else root + 1
