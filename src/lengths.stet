// The arithmetic of a cut length. Every length is in whole millimetres.

pub type Millimetres = Int where it >= 0

const cut_step = 5

// The largest multiple of 5 that an Int holds.
pub const longest_cut = 9_223_372_036_854_775_805

// Returns the length to cut for a wire that's made up of these parts, or none if it's too large
// to hold.
pub fn cut_length(parts: [Millimetres]) -> Millimetres? {
  claim (result is none) == (parts.sum() > longest_cut)
  claim if result is some(cut) { cut % 5 == 0 and cut - 5 < parts.sum() <= cut }

  // It's only none where an Int couldn't hold the length, whatever `longest_cut` says.
  claim if result is none { parts.sum() > Int.max_value() - Int.max_value() % 5 }

  var raw: Millimetres = 0
  for part in parts {
    if part > longest_cut - raw { return none }
    raw += part
  }

  raw.round_up(cut_step)
}
