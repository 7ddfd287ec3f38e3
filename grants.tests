test "an amount is divided by weight, and the largest fractions go up" {
  expect divide(60, [3, 1, 2], [98, 27, 65]) == [30, 10, 20]
  expect divide(10, [3, 1, 2], [98, 27, 65]) == [5, 2, 3]
}

test "among equal fractions the larger share goes up, and then the lower number" {
  expect divide(31, [1, 1, 1], [43, 43, 54]) == [10, 10, 11]
  expect divide(32, [1, 1, 1], [43, 43, 54]) == [11, 10, 11]
  expect divide(2, [3, 1], [5, 6]) == [1, 1]
}

test "a weight of 0 gets nothing" { expect divide(1, [0, 1, 1], [9, 1, 1]) == [0, 1, 0] }

test "the largest amount can be divided by the largest weights" {
  half = Int.max_value() / 2
  expect divide(Int.max_value(), [1_000_000, 1_000_000], [1, 1]) == [half + 1, half]
}
