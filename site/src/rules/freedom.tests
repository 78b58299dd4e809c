import ./samples { a, b, c, sample_strands }

test "an uncut net holds the lion" { expect not is_free(sample_strands(), []) }

test "he's freed by a cut beside him, at the stakes, or anywhere between" {
  expect is_free(sample_strands(), [0, 1])
  expect is_free(sample_strands(), [5, 6])
  expect is_free(sample_strands(), [1, 2, 3])
}

test "one stake is enough to hold him" {
  expect find_hold(sample_strands(), [5]) == :tethered([:lion, b, :stake(1)])
}

test "a path that doubles back still holds him" {
  expect find_hold(sample_strands(), [1, 3, 5]) == :tethered([:lion, a, c, b, :stake(1)])
}

test "with no strands he's free" { expect is_free([], []) }
