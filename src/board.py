"""Answers the port in board.stet, by asking the shop's geometry module."""

import io
from itertools import pairwise

import formgeom
from stet import BadLayout, Connector, ConnectorLine, Segment, Survey


class Board:
    def __init__(self, layout):
        self._layout = layout
        self._formboard = None

    @staticmethod
    def open(layout):
        return Board(layout)

    def load(self):
        if self._formboard is not None:
            return
        try:
            self._formboard = formgeom.load(io.BytesIO(self._layout))
        except formgeom.LayoutError as error:
            raise BadLayout(error.line, error.reason) from None

    def names(self):
        return self._ask(formgeom.Formboard.names)

    def segments(self):
        return self._ask(_segments)

    def survey(self, route, from_connector, to_connector):
        return self._ask(_survey, route, from_connector, to_connector)

    def _ask(self, question, *arguments):
        self.load()
        try:
            return question(self._formboard, *arguments)
        except BaseException:
            # The process lives on, but the board may be damaged, so the next call loads it again.
            self._formboard = None
            raise


def _segments(formboard):
    segments = [Segment(start, end, formboard.segment_length(start, end)) for start, end in formboard.segments()]
    _refuse_bools(segment.length for segment in segments)
    return segments


def _survey(formboard, route, from_connector, to_connector):
    segments = [formboard.segment_length(start, end) for start, end in pairwise(route)]
    _refuse_bools(segments)
    return Survey(
        on_board=[formboard.has_node(node) for node in route],
        segments=segments,
        from_=_connector(formboard, from_connector),
        to=_connector(formboard, to_connector),
    )


def _connector(formboard, name):
    line = formboard.connector(name)
    if line is not None:
        node, allowance = line
        _refuse_bools([allowance])
        line = ConnectorLine(node, allowance)
    return Connector(formboard.has_node(name), line)


def _refuse_bools(lengths):
    # Stet refuses whatever isn't an integer, but Python counts a bool as one, so True would cross
    # as 1 mm.
    if bool in map(type, lengths):
        raise TypeError("a length must be an integer, and not a bool")
