import random
import ../rules/samples { at }

fn shifts(spots: [Spot], room: Int) -> List<Int> {
  seats = seats_for(spots, room)
  List.filled_by(spots.size, index => seats[index].x - middle(spots[index].x))
}

test "company goes on both sides, but not off the paving" {
  expect shifts(List.filled(6, at(10, 10)), 20) == [0, -20, 20, -40, 40, -60]
  expect shifts(List.filled(6, at(1, 10)), 32) == [0, 32, 64, 96, 128, 160]
  expect shifts(List.filled(3, at(48, 10)), 20) == [0, -20, -40]
}

test "company leaves a neighbor on their stone, unless there's one on each side" {
  expect shifts([at(10, 10), at(10, 10), at(9, 10)], 20) == [0, 20, 0]
  expect shifts([at(10, 10), at(10, 10), at(9, 10), at(11, 10)], 20) == [0, -20, -20, 0]
}

test "friends on touching stones move only if their faces are wider than a stone" {
  spots = [at(10, 10), at(11, 10), at(10, 11), at(20, 20)]
  expect shifts(spots, 20) == [0, 0, 0, 0] and shifts(spots, 32) == [0, 12, -32, 0]
}

test "six friends always find room on the paving, however they're bunched" (seed: u32) {
  var dice = random.new(seed)
  corner = each(0, 20, 46)
  spots = List.filled_by(6, _ => at(corner + dice.below(3), dice.below(3)))
  for index, seat in seats_for(spots, each(20, 32)) {
    expect 0 <= seat.x <= canvas.width and seat.y == middle(spots[index].y)
  }
}
