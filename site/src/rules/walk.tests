import ./samples { at, small_square }

const sample = small_square()

test "a walk goes round a landmark that's in the way" {
  var here = at(9, 10)
  for second in 0..7 {
    here = step_toward(at(30, 10), here, sample, second)
    expect not here.is_within(1, at(12, 10))
  }

  expect here.x > 12
}

test "with no parade, a walk from anywhere gets there with little delay" (start: Spot) {
  if not is_open(start, sample) { return }
  clock = at(30, 10)
  direct = max((start.x - clock.x).abs(), (start.y - clock.y).abs())
  var here = start, second = 0
  while not here.is_within(2, clock) {
    here = step_toward(clock, here, sample, second)
    second += 1
    expect second <= direct * 3 / 2 + 2
  }
}

test "someone at the curb waits for the parade to pass" {
  expect step_toward(at(30, 10), at(22, 10), sample, 140) == at(22, 10)
  expect step_toward(at(30, 10), at(22, 10), sample, 180).x == 23
}

test "someone who's caught on the avenue gets off it" {
  expect step_toward(at(30, 10), at(23, 10), sample, 110) == at(22, 10)
  expect step_toward(at(30, 10), at(24, 10), sample, 110) == at(25, 10)
  expect step_toward(at(12, 10), at(24, 10), sample, 110) == at(23, 10)
}
