"""A copy of the built program whose Python code a script can alter, to make it misbehave for real."""

import os
import shutil
import subprocess
from pathlib import Path

# A-B is 500 mm and B-C is 201 mm. D is on no route, and is only asked about as W4's connector.
LAYOUT = """\
node A 0 0
node B 300 400
node C 300 601
node D 0 100
segment A B
segment B C
connector P1 C 32
connector P-2 C 32
connector P1-2 B 32
"""

WIRE_LIST = """\
wire,gauge,route,from,from_allowance,to,to_allowance,loops
W1,20,A B,J1,0,S1,0,
W2,20,A C,J1,0,J2,0,
W3,18,A B C,J1,25,J2,30,100+50
W4,20,A B,A,0,D,0,
W5,20,A B,A-1,0,P-2,0,
W6,20,A B,A,0,P1-2,0,
"""

# With these wires, the module is asked for all its segments before it's asked about any wire.
EMPTY_ROUTES = """\
wire,gauge,route,from,from_allowance,to,to_allowance,loops
W1,20,,P1,,A,0,
W2,20,,A,0,D,0,
W3,20,,B,5,P1,,
W4,20,,B-1,5,P1-A,,
"""

FOUND_LIST = """\
Gauge 20: 3 wires
Wire  Cut mm  From  To    Route
W1       735  P1    A     C B A
W3       240  B     P1    B C
W4       240  B-1   P1-A  B C

Refused: 1 wire
W2  no route joins A and D
"""

CUT_LIST = """\
Gauge 20: 1 wire
Wire  Cut mm  From  To
W1       500  J1    S1

Gauge 18: 1 wire
Wire  Cut mm  From  To
W3       910  J1    J2

Refused: 4 wires
W2  no segment joins A and C
W4  the route runs from A to B, not from A to D
W5  the route runs from A to B, not from A to P-2
W6  P1-2 is both a name on the board and a pin of P1
"""


class AlteredBuild:
    """Copies the program into the working folder. `name` is the Python file that will be altered."""

    def __init__(self, name):
        built = Path(os.environ["PROGRAM"])
        self._program = Path(shutil.copy(built, Path.cwd()))
        foreign = Path(shutil.copytree(f"{built}.foreign", f"{self._program}.foreign", symlinks=True))
        [self.file] = foreign.glob(f"src.board.*/**/{name}")
        self._original = self.file.read_text()

        # Python would run the shipped bytecode without looking at its source.
        shutil.rmtree(self.file.parent / "__pycache__")

        Path("board").write_text(LAYOUT)
        Path("wires").write_text(WIRE_LIST)
        Path("empty_routes").write_text(EMPTY_ROUTES)

    def run(self, addition, finds_routes=False):
        """Runs with this code at the end of the file. Returns the exit code, the list and the log."""
        arguments = ["--routes", "board", "empty_routes"] if finds_routes else ["board", "wires"]
        self.file.write_text(f"{self._original}\n{addition}\n")
        run = subprocess.run([self._program, *arguments], capture_output=True, text=True, timeout=120)
        return run.returncode, run.stdout, run.stderr
