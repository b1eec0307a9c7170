// The layouts that the worked examples share.

// Here the connectors J1, J2 and J3 are nodes.
pub const example_board = """
  node J1 0 0
  node B1 600 0
  node J2 1450 0
  node J3 800 350
  segment J1 B1
  segment B1 J2
  segment B1 J3

  """

// Two connectors have lines, and one of those isn't named after its node.
pub const pin_board = example_board + "connector J1 J1 25\nconnector P2 J2 32\n"

// The node at each end of the harness has a connector with a line.
pub const harness_board = pin_board + "connector P3 J3 40\n"

// So does the branch point. The layout has 11 lines.
pub const placed_board = harness_board + "connector S1 B1 0\n"
