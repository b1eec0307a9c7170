// How the two files are read, and the mistakes in them that leave no list.
import server/scenarios
import ./boards { example_board, harness_board, pin_board, placed_board }
import ./helpers { all_cut, heading, rejection, run, with_refusals }
import ./model { model_board }

// Unicode's white space, apart from the two characters that end a line.
const spaces = "\t\u{b}\u{c} \u{85}\u{a0}\u{1680}\u{2000}\u{2001}\u{2002}\u{2003}\u{2004}\u{2005}"
  + "\u{2006}\u{2007}\u{2008}\u{2009}\u{200a}\u{2028}\u{2029}\u{202f}\u{205f}\u{3000}"

// Puts this space in place of each plain one, and around every line and cell.
fn spaced(text: Str, space: Char) -> Text {
  text.lines().map(line => " {line.replace(",", " , ")} \n".replace(" ", "{space}")).join("")
}

test "the kind of space in either file makes no difference" with scenarios {
  space = each(spaces.char_list())
  rows = "W1,20,A B C,J1,25,J2,30,100 + 50\n,,,,,,,\nW2,20,B A,S1,0,J1,25,\nW3,20,A X,J1,0,J2,0,\n"
  plain = run(model_board, heading + rows)
  expect plain.stderr == "cutlist: refused 1 wire\n"
  expect run(spaced("# A comment.\n\n" + model_board, space), spaced(heading + rows, space))
    == plain
}

test "a spreadsheet's export is cut, with its own order of columns and its blank rows"
    with scenarios {
  text = "\u{feff},,,,,,,,\r\n"
    + "Loops, Wire,Colour,GAUGE,Route,From,From_Allowance,To,To_Allowance\r\n"
    + ",W1,red,22,J1 J2,J1,,P2,\r\n"
    + "100 + 50, W2 ,blue,20 AWG,,J1-1,,P2-A,\r\n"
    + ",,,,,,,,\r\n"
    + ",W3,,20\u{a0},J1\u{a0}B1 J3,J1, ,P3,\r\n"
    + ",W4,red,22, ,P2,,P3,"
  stdout = """
    Gauge 20 AWG: 1 wire
    Wire  Cut mm  From  To
    W2      1660  J1-1  P2-A

    Gauge 20: 1 wire
    Wire  Cut mm  From  To
    W3      1070  J1    P3

    Gauge 22: 1 wire
    Wire  Cut mm  From  To
    W4      1330  P2    P3

    Refused: 1 wire
    W1  no segment joins J1 and J2

    """
  expect run(harness_board, text) == with_refusals(1, stdout)
}

test "other commas, line breaks and untitled columns are still read" with scenarios {
  text = ",{heading.trim()},note,\n"
    + "1,W1,20,,J1,,P2,,,\"twist with W2, W3, W4,\nW5, W6, W7, W8\",\n"
    + "2,W2,20,,J1,,P2,,100+50,\"a,b,c,d,e,f,g,h\", \n"
    + "3,W3,20,\"J1 B1\nJ2\",J1,,P2,,1,200,\n"
  stdout = """
    Gauge 20: 3 wires
    Wire  Cut mm  From  To
    W1      1510  J1    P2
    W2      1660  J1    P2
    W3      1510  J1    P2

    """
  expect run(pin_board, text) == all_cut(stdout)
}

test "a mistake in either file leaves no list" with scenarios {
  rows = """
    W1,20,A B,J1,0,S1,0,
    W2,,A B,J1,0,S1,0,

    """
  expect run(model_board, heading + rows) == rejection("wires: line 3: gauge is empty")
  expect run(model_board, heading + rows, "board lost") == rejection("lost: no such file or folder")
  expect run(model_board, heading + rows, "lost wires") == rejection("lost: no such file or folder")
}

test "only the first mistake in a wire list is reported, and blank lines are counted"
    with scenarios {
  rows = "W1,20,,J1,,P2,,\n\nW1,22,,J1,,P3,,\nW2,,,J1,,P2,,\n"
  expect run(harness_board, heading + rows)
    == rejection("wires: line 4: wire W1 is already on line 2")
}

test "a mistake in a layout line's own form comes before a segment that doesn't fit"
    with scenarios {
  expect run("segment J1 B9\nnode J1 0 0\nnode B1 600.5 0\n", heading)
    == rejection("board: line 3: a coordinate must be whole millimetres, of at most 18 digits")
}

test "a mistake in the wire list comes before one in the layout" with scenarios {
  expect run("peg J1 0 0\n", heading + "W1,20,,J1,,P2,,1 200\n")
    == rejection("wires: line 2: loops must be whole millimetres, such as 100 or 100+50")
}

const hidden_row = "7 or more commas and a line break are in quotes, which could hide a row"

test "ditto marks that would hide a wire leave no list" with scenarios {
  notes = """
    wire,gauge,route,from,from_allowance,to,to_allowance,loops,note
    W1,20,,J1,,P2,,,twist
    W2,20,,J1,,P2,,,"
    W3,20,,J1,,P2,,,"

    """
  gauges = """
    W1,20,,J1,,P2,,
    W4,20,,J1,,P2,,50
    W2,",,J1,,P2,,100
    W3,",,J1,,B1,0,

    """
  expect run(pin_board, notes) == rejection("wires: line 3: {hidden_row}")
  expect run(pin_board, heading + gauges) == rejection("wires: line 4: {hidden_row}")
}

test "several pairs of ditto marks that would hide a wire leave no list" with scenarios {
  rows = """
    W1,20,,J1,,P2,,
    W2,",",",,P2,,
    W3,20,",J1,,P2,,

    """
  expect run(harness_board, heading + rows) == rejection("wires: line 3: {hidden_row}")
}

test "a comma that spills a loop past the last heading leaves no list" with scenarios {
  text = heading.trim() + ",\nW1,20,,J1,,P2,,,\nW2,20,,J1,,P2,,100,50\n"
  expect run(pin_board, text)
    == rejection("wires: line 3: there's a filled cell to the right of the last heading")
}

test "a mistake in a connector's line leaves no list" with scenarios {
  wires = heading + "W1,20,J1 B1 J2,J1,25,J2,32,\n"
  expect run(placed_board + "connector P2 J2 32\n", wires)
    == rejection("board: line 12: connector P2 already has a line")
  expect run(example_board + "connector J1 J1 25\nconnector J2 J3 32\n", wires)
    == rejection("board: line 9: connector J2 is named after a node, so it can't sit at J3")
}

test "the layout is checked even if there are no wires" with scenarios {
  expect run(model_board, heading) == all_cut("")
  expect run("segment A B", heading) == rejection("board: line 1: node A isn't on the board")
}
