test "each draw leaves one part fewer" {
  expect "{count(10, 0)}" == "1"
  expect "{count(10, 3)}" == "720"
  expect "{count(3, 4)}" == "0"
  expect "{count(25, 25)}" == "15511210043330985984000000"
}

test "three parts from a lot with 2 defective and 4 sound" {
  // 24 orders have no defective part, 72 have one and 24 have two.
  counts = [-1, 0, 1, 2, 3, 4, 99].map(limit => "{count_below(2, 4, 3, limit)}")
  expect counts == ["0", "0", "24", "96", "120", "120", "120"]
}

test "a sample that outnumbers the sound parts has to hold defective ones" {
  expect count_below(5, 2, 4, 2).is_zero()
  expect "{count_below(5, 2, 4, 3)}" == "240"
}
