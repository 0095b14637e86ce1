const middle = Spot { x: 10, y: 10 }

expect every_spot().size == 49 * 31
expect middle.surroundings(1).size == 8
expect Spot { x: 0, y: 0 }.surroundings(1).size == 3
expect Spot { x: 48, y: 5 }.surroundings(1).size == 5

test "a distance is measured in a straight line" {
  expect middle.is_within(5, Spot { x: 13, y: 14 })
  expect not middle.is_within(5, Spot { x: 14, y: 14 })
}

test "a direction is the side that's most nearly ahead" {
  expect middle.side_toward(Spot { x: 12, y: 3 }) == :north
  expect middle.side_toward(Spot { x: 15, y: 6 }) == :east
  expect middle.side_toward(Spot { x: 7, y: 13 }) == :south
  expect middle.side_toward(Spot { x: 2, y: 11 }) == :west
}
