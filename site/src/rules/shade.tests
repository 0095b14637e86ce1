import ./samples { at, small_square }

fn mia_asked_twice() -> Friend {
  var mia = Friend(:mia, small_square(), at(30, 12), 5)
  mia.receive(:ask(:fountain))
  mia.advance()
  mia.receive(:ask(:clock))
  mia
}

test "what was said from the same spot narrows the area" {
  area = of_message(mia_asked_twice(), 1)
  expect area.possible.size == 26

  // Of the stones at the western clock, only one is out of sight of both fountains.
  expect area.bright_dots.filter(spot => spot.x < 24) == [at(14, 10)]

  // Of the 13 at the eastern one, the clock itself takes up five.
  expect area.bright_dots.count(spot => spot.x > 24) == 8
}

test "it counts for less with each step that's taken" {
  var mia = mia_asked_twice()
  mia.head_for(:pretzels)
  mia.advance()
  mia.receive(:ask(:fountain))
  area = of_message(mia, 2)
  expect area.bright_dots.has(at(30, 13)) and not area.bright_dots.has(at(30, 14))
}

test "after a walk, only the landmarks that could have been picked stay bright" {
  var mia = Friend(:mia, small_square(), at(30, 15), 5)
  mia.receive(:ask(:pretzels))
  mia.receive(:ask(:fountain))
  mia.receive(:send(:clock))
  for _ in 0..20 { mia.advance() }
  mia.receive(:ask(:clock))
  area = of_message(mia, 3)
  expect area.possible.size == 26

  // Her three steps from the stand at (28, 15) can't have taken her to the clock's far side.
  expect area.bright_dots == [at(28, 10), at(29, 11), at(31, 11), at(30, 12)]
}

test "after a walk, no dot is further away than there was time to go" {
  var mia = Friend(:mia, small_square(), at(33, 10), 5)
  mia.receive(:ask(:clock))
  mia.receive(:send(:clock))
  for _ in 0..20 { mia.advance() }
  mia.receive(:ask(:clock))

  // She was east of a clock, and got there in one step. So she can't be on its western side.
  expect mia.trail[1] == mia.spot()
  bright_dots = of_message(mia, 2).bright_dots
  expect bright_dots.has(at(14, 10)) and bright_dots.has(at(32, 10))
  expect not bright_dots.has(at(10, 10)) and not bright_dots.has(at(28, 10))
}

test "what was said later doesn't narrow it" {
  area = of_message(mia_asked_twice(), 0)
  landmarks = small_square().landmarks
  expect area.bright_dots
    == area.possible.filter(spot => landmarks.all(one => spot.squared_distance(one.spot) > 1))
}

test "each place goes with the clock that would be picked from it, if there's one in sight" {
  places = [at(20, 10), at(22, 10), at(48, 30), at(35, 5)]
  expect outcomes(places, :clock, small_square(), 0) == [
    Outcome { landmark: at(12, 10), starts: [at(20, 10)] },
    Outcome { landmark: at(30, 10), starts: [at(22, 10), at(35, 5)] },
  ]
}

expect percent(1, 3) == 33 and percent(2, 3) == 67
expect percent(1, 500) == 1 and percent(499, 500) == 99
