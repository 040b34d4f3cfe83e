test "the heaviest parts are placed first" {
  expect pack([1, 2, 3, 4], [5, 5]) == [0, 1, 1, 0]
  expect pack([1, 9], [1, 9]) == [0, 1]
  expect pack([3, 3, 3], [5, 5]) is none
}
