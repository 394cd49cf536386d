fn budget(capacity: Femtowatts, load: Femtowatts, per_batch: Femtowatts) -> Budget {
  Budget { capacity, load, per_batch }
}

test "the plate that runs out first sets the number, even if another is fuller" {
  expect of([budget(100, 90, 1), budget(100, 10, 20)]) == :fits(4, [1])
}

test "a line that fills a plate exactly still fits" {
  expect of([budget(100, 40, 20)]) == :fits(3, [0])
  expect of([budget(100, 41, 20)]) == :fits(2, [0])
  expect of([budget(100, 100, 20)]) == :fits(0, [0])
}

test "plates that run out together are all named" {
  expect of([budget(10, 0, 3), budget(90, 0, 1), budget(7, 0, 2)]) == :fits(3, [0, 2])
}

test "an overloaded plate counts even if the line doesn't reach it" {
  expect of([budget(100, 0, 1), budget(5, 6, 0)]) == :overloaded([1])
}

test "a line that brings no heat has no limit" {
  expect of([budget(100, 100, 0)]) == :unlimited
  expect of([]) == :unlimited
}
