import ./samples { at, small_square }

const sample = small_square()

test "an answer gives the direction and the distance of the nearest" {
  expect answer(:clock, sample, at(18, 10), 0) == :nearest(:clock, :west, true)
  expect answer(:clock, sample, at(19, 10), 0) == :nearest(:clock, :west, false)
  expect answer(:clock, sample, at(30, 20), 0) == :nearest(:clock, :north, false)
  expect answer(:clock, sample, at(30, 12), 0) == :beside(:clock)
  expect answer(:clock, sample, at(48, 30), 0) == :cannot_see(:clock)
}

test "being at a clock fits the thirteen stones round each of the two" {
  places = places_that_fit([:beside(:clock)], sample, 0)
  expect places.size == 26 and places.has(at(12, 12)) and places.has(at(29, 9))
}

test "a second clue rules out one of the clocks" {
  places = places_that_fit([:beside(:clock), :sees(:fountain)], sample, 0)
  expect places.has(at(11, 9)) and places.all(spot => spot.x < 24)
}

test "the parade is a clue only while it's there" {
  expect places_that_fit([:by_parade], sample, 0).is_empty()
  expect places_that_fit([:by_parade], sample, 140).size == 5 * 31
}

test "a glimpse is of something new, until there's nothing left to see" {
  here = at(30, 12)
  clues = with_glimpse([:beside(:clock)], sample, here, 0)
  expect clues == [:beside(:clock), :sees(:pretzels)]
  expect with_glimpse([], sample, here, 0, already_said: clues).is_empty()
}
