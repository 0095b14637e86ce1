const parade = Parade { start: 10, length: 40 }

test "the parade cuts the square from when its head is across until its tail comes in" {
  expect not parade.cuts_square(39) and parade.cuts_square(40)
  expect parade.cuts_square(49) and not parade.cuts_square(50)
}

test "it leaves by the last row" {
  last = Spot { x: 24, y: 30 }
  expect parade.end() == 80
  expect parade.occupies(last, 79) and not parade.occupies(last, 80)
}

test "it's three stones wide, and passes those at the curb" {
  expect parade.occupies(Spot { x: 23, y: 5 }, 20) and not parade.occupies(Spot { x: 22, y: 5 }, 20)
  expect parade.is_passing(Spot { x: 26, y: 5 }, 20)
  expect not parade.is_passing(Spot { x: 27, y: 5 }, 20)
}

test "it's due at a stone of the avenue until its tail has passed that row" {
  stone = Spot { x: each(23, 24, 25), y: 5 }
  expect [0, 14, 15, 54].all(second => parade.is_due_at(stone, second))
  expect parade.occupies(stone, 54) and not parade.is_due_at(stone, 55)
  expect not parade.is_due_at(Spot { x: each(22, 26), y: 5 }, 20)
}

test "it blocks a line once it reaches the row where that crosses the avenue" {
  (west, east) = (Spot { x: 20, y: 4 }, Spot { x: 28, y: 12 })
  expect not parade.comes_between(west, east, 17)
  expect parade.comes_between(west, east, 18) and parade.comes_between(east, west, 18)
  expect not parade.comes_between(west, Spot { x: 22, y: 12 }, 40)
}
