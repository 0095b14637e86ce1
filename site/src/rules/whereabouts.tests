import ./samples { at, small_square }

// Someone who's turned partway by a companion's reply picks a goal without a fresh message.
test "a stone where a lost friend can't be leads to no landmark that they could pick" {
  var place = small_square()
  place.landmarks.push(Landmark { kind: :pretzels, spot: at(1, 0) })

  // Within a step of (7, 7), that stand is in sight only from (6, 6), at the player's fountain.
  walking = Whereabouts { places: [at(7, 7)], steps: 1 }
  expect walking.destinations(:pretzels, place, 0, :lost) == []
  expect walking.destinations(:pretzels, place, 0, :found) == [at(1, 0)]
}
