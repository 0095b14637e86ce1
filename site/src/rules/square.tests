import ./samples { at, small_square }

fn nearest(from: Spot, kind: Kind, second: Size = 0) -> Spot? {
  small_square().nearest_seen(from, kind, second)?.spot
}

test "of two in sight, the nearer is picked" {
  expect nearest(at(20, 10), :clock) == at(12, 10)
  expect nearest(at(22, 10), :clock) == at(30, 10)
}

test "a tie always goes the same way" { expect nearest(at(21, 10), :clock) == at(12, 10) }

test "nothing is picked from too far away, or if the square has none" {
  expect nearest(at(7, 15), :pretzels) == at(15, 15)
  expect nearest(at(6, 15), :pretzels) is none
  expect nearest(at(7, 15), :statue) is none
}

test "the parade hides a nearer stand, but not a clock" {
  expect nearest(at(22, 15), :pretzels) == at(28, 15)
  expect nearest(at(22, 15), :pretzels, second: 140) == at(15, 15)
  expect nearest(at(22, 10), :clock, second: 140) == at(30, 10)
}

test "only the player's own fountain is home" {
  expect small_square().is_home(at(5, 7))
  expect not small_square().is_home(at(6, 7)) and not small_square().is_home(at(12, 20))
}
