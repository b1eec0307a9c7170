expect cut_length([]) == 0
expect cut_length([1]) == 5
expect cut_length([999]) == 1000
expect cut_length([1000]) == 1000
expect cut_length([1001]) == 1005

test "the sum is rounded, and not its parts" { expect cut_length([101, 101, 11, 11, 1]) == 225 }

test "a sum that's too large to hold has no length" {
  expect cut_length([longest_cut - 1]) == longest_cut
  expect cut_length([longest_cut, 1]) is none
  expect cut_length([Int.max_value(), Int.max_value()]) is none
}
