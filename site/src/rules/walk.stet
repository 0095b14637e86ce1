// How a person gets through the crowd, one step at a time.
import ./parade { avenue }
import ./spot { Spot }
import ./square { Square }

// Where someone who's heading for `target` is a second later.
pub fn step_toward(target: Spot, from: Spot, square: Square, second: Size) -> Spot {
  claim from.touches(result)
  claim square.parade.allows_step(from, result, second)
  claim if is_open(from, square) { is_open(result, square) }

  if square.parade.occupies(from, second) { return toward_curb(from, target) }
  wanted = way_through_crowd(target, from, square, second)
  if square.parade.occupies(wanted, second) { from } else { wanted }
}

// Someone who's caught on the avenue jumps to the nearer curb.
fn toward_curb(from: Spot, target: Spot) -> Spot {
  goes_west = from.x < avenue or (from.x == avenue and target.x < avenue)
  Spot { x: if goes_west { from.x - 1 } else { from.x + 1 }, y: from.y }
}

// The crowd often leaves only the second best step open, which is what makes the paths wind.
fn way_through_crowd(target: Spot, from: Spot, square: Square, second: Size) -> Spot {
  claim from.touches(result)

  var steps = from.surroundings(1).filter(spot => is_open(spot, square))
  steps.sort_by(spot => spot.squared_distance(target))
  [best, detour, ..] = steps else return from
  is_jostled = from.luck(second, 5) < 2 and not from.is_within(3, target)
  if is_jostled and detour.squared_distance(target) < from.squared_distance(target) {
    detour
  } else {
    best
  }
}

// A landmark takes up its own stone and the four next to it.
pub fn is_open(spot: Spot, square: Square) -> Bool {
  not square.landmarks.any(landmark => spot.is_within(1, landmark.spot))
}
