// The square is a grid of paving stones. A person stands on one, and can take one step a second.
import random

pub const columns = 49
pub const rows = 31

pub type Column = Int where 0 <= it < columns
pub type Row = Int where 0 <= it < rows
pub data Spot { x: Column, y: Row }

// Nobody in a crowd knows where north is, so people go by what stands along each side.
pub table Side | title: Str {
  north        | "cathedral"
  east         | "station"
  south        | "river"
  west         | "opera"
}

pub fn every_spot() -> List<Spot> {
  claim every spot: Spot { result.has(spot) }

  spots = List.filled_by(columns * rows, index => Spot { x: index % columns, y: index / columns })
  prove every spot: Spot { spots[spot.y * columns + spot.x] == spot }
  spots
}

// Distances are compared by their squares, which are whole numbers.
pub fn Spot.squared_distance(self, other: Spot) -> Int {
  (@x - other.x) * (@x - other.x) + (@y - other.y) * (@y - other.y)
}

pub fn Spot.is_within(self, steps: Int, other: Spot) -> Bool {
  @squared_distance(other) <= steps * steps
}

// A distance to show to the player. It agrees with every rule that goes by a number of steps.
pub fn Spot.steps_to(self, other: Spot) -> Int {
  claim every limit in 0..columns + rows { (result <= limit) == @is_within(limit, other) }

  var steps = 0
  while not @is_within(steps, other) { steps += 1 }
  steps
}

// Whether the two are the same stone, or share an edge or a corner.
pub fn Spot.touches(self, other: Spot) -> Bool {
  (@x - other.x).abs() <= 1 and (@y - other.y).abs() <= 1
}

// The other stones that are no more than `steps` away, across or down.
pub fn Spot.surroundings(self, steps: Size) -> List<Spot> {
  claim every spot in result {
    (spot.x - @x).abs() <= steps and (spot.y - @y).abs() <= steps
  }

  var found = List<Spot>()
  for y in max(@y - steps, 0)..min(@y + steps + 1, rows) {
    for x in max(@x - steps, 0)..min(@x + steps + 1, columns) {
      if x != @x or y != @y { found.push(Spot { x, y }) }
    }
  }

  found
}

// The side of the square that someone here faces when they look at `other`.
pub fn Spot.side_toward(self, other: Spot) -> Side {
  (across, down) = (other.x - @x, other.y - @y)
  if across.abs() > down.abs() {
    if across > 0 { :east } else { :west }
  } else {
    if down > 0 { :south } else { :north }
  }
}

// A number below `limit` that looks random, but is the same for everyone here at this second. So
// friends who walk together are jostled together, and a game can be played again exactly.
pub fn Spot.luck(self, second: Size, limit: Int) -> Int {
  require limit > 0
  claim 0 <= result < limit

  var dice = random.new(i128(second) * columns * rows + @y * columns + @x)
  dice.below(limit)
}
