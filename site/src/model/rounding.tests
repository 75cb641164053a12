fn from_tenths(tenths: [Count]) -> List<Count> {
  apportion(tenths.map(it => it * parts_per_board / 10))
}

test "half a board rounds up, and any less rounds down" {
  expect nearest_boards(parts_per_board / 2) == 1
  expect nearest_boards(parts_per_board / 2 - 1) == 0
}

test "the remaining boards go to the largest fractions, and not the largest amounts" {
  expect from_tenths([902, 7, 0, 16, 35]) == [90, 1, 0, 2, 3]
}

test "the earlier of two equal fractions goes first" {
  expect from_tenths([0, 4, 14, 4, 4]) == [0, 1, 2, 0, 0]
}

test "whole amounts, or none at all, leave nothing to share" {
  expect from_tenths([30, 0, 10]) == [3, 0, 1]
  expect from_tenths([]) == []
}
