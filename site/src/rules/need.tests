fn next_faces(count: Count, pattern: Pattern, dice: List<Face>) -> List<Face> {
  Need { count, pattern }.next_faces(dice)
}

test "a pair starts with anything, and then wants the same again" {
  expect next_faces(2, :alike, []) == [1, 2, 3, 4, 5, 6]
  expect next_faces(2, :alike, [4]) == [4]
  expect next_faces(2, :alike, [4, 4]) == []
}

test "a total takes only dice that leave it within reach" {
  expect next_faces(2, :total(9), []) == [3, 4, 5, 6]
  expect next_faces(2, :total(9), [5]) == [4]
  expect next_faces(3, :total(9), [6]) == [1, 2]
  expect next_faces(3, :total(15), [4]) == [5, 6]
}

test "a run can be built in any order, and doesn't wrap round" {
  expect next_faces(3, :run, [3]) == [1, 2, 4, 5]
  expect next_faces(3, :run, [5, 3]) == [4]
  expect next_faces(3, :run, [3, 4]) == [2, 5]
  expect next_faces(3, :run, [6, 5]) == [4]
  expect next_faces(2, :run, [1]) == [2]
}

test "the other patterns judge each die by itself" {
  expect next_faces(3, :odd, [3]) == [1, 3, 5]
  expect next_faces(3, :even, [2, 2]) == [2, 4, 6]
  expect next_faces(2, :low, []) == [1, 2]
  expect next_faces(2, :high, [6]) == [5, 6]
  expect next_faces(1, :exactly(4), []) == [4]
}
