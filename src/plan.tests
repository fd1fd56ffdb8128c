const single = Plan { first: Stage.final(20, 1) }
const double = Plan { first: Stage { size: 10, accept: 0, reject: 3 }, second: Stage.final(15, 3) }

test "a one-stage plan decides at once" {
  expect single.verdict(1, none) == :accept
  expect single.verdict(2, none) == :reject
}

test "a two-stage plan samples again between its two numbers" {
  expect double.verdict(0, none) == :accept
  expect double.verdict(each(1, 2), none) == :sample_again
  expect double.verdict(3, none) == :reject
}

test "the second stage counts both samples" {
  expect double.verdict(2, 1) == :accept
  expect double.verdict(2, 2) == :reject
}

test "findings that can't have happened are refused" {
  expect single.verdict(21, none) fails :more_than_sampled
  expect double.verdict(1, 16) fails :more_than_sampled
  expect single.verdict(1, 0) fails :no_second_sample
  expect double.verdict(each(0, 3), 0) fails :no_second_sample
}

test "stages that leave a gap, or could never matter, aren't a plan" {
  open = Stage { size: 10, accept: 0, reject: 3 }
  expect not is_plan(open, none)
  expect not is_plan(open, Stage { size: 10, accept: 3, reject: 5 })
  expect not is_plan(open, Stage.final(10, 1))
  expect not is_plan(Stage.final(10, 1), Stage.final(10, 2))
  expect not is_plan(Stage.final(10, 10), none)
}
