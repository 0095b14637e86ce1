import ./samples { at, small_square }

fn mia_asked_twice(walks_between: Bool) -> Friend {
  var mia = Friend(:mia, small_square(), at(30, 12), 5)
  mia.receive(:ask(:fountain))
  if walks_between { mia.head_for(:clock) }
  mia.advance([])
  mia.receive(:ask(:clock))
  mia
}

test "what was said from the same spot narrows the area" {
  area = of_message(mia_asked_twice(false), 1)
  expect area.possible.size == 26

  // Of the stones at the western clock, only one is out of sight of both fountains.
  expect area.narrowed.filter(spot => spot.x < 24) == [at(14, 10)]
  expect area.narrowed.count(spot => spot.x > 24) == 13
}

test "what was said before a walk doesn't" {
  area = of_message(mia_asked_twice(true), 1)
  expect area.narrowed == area.possible
}

test "nor does what was said later" {
  area = of_message(mia_asked_twice(false), 0)
  expect area.narrowed == area.possible
}

test "each place goes with the clock that would be picked from it, if there's one in sight" {
  places = [at(20, 10), at(22, 10), at(48, 30), at(35, 5)]
  expect outcomes(places, :clock, small_square(), 0) == [
    Outcome { landmark: at(12, 10), starts: [at(20, 10)] },
    Outcome { landmark: at(30, 10), starts: [at(22, 10), at(35, 5)] },
  ]
}

expect percent(1, 3) == 33 and percent(2, 3) == 67
expect percent(1, 500) == 1 and percent(499, 500) == 99
