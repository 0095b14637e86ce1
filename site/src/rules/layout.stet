// Makes up a square. It has four of each kind of landmark, two on each side of the avenue.
import random { Rng }
import ./parade { Parade, avenue }
import ./route { Routes }
import ./spot { Spot, columns, rows }
import ./square { Kind, Landmark, Square }

// Where the landmarks of the western half stand, give or take a step. The east is its mirror image.
const sites: List<(Int, Int)> = [
  (4, 3), (4, 9), (4, 15), (4, 21), (4, 27),
  (11, 6), (12, 12), (11, 18), (12, 25),
  (20, 3), (20, 9), (20, 15), (20, 21), (20, 27),
]

// People who wait at a landmark have to be clear of the parade.
const last_column = avenue - 2 - square.reach

// Twins that stood closer than this would hardly be worth telling apart.
const least_steps_between_twins = 10

// Few squares are free of dead ends by chance, so this deals one half again at a time, and keeps it
// unless it's worse.
pub fn new_square(parade: Parade, edit dice: Rng) -> Square {
  var best = square_of(new_half(false, edit dice) + new_half(true, edit dice), parade)
  var dead_ends = Routes(best).dead_ends()
  while dead_ends > 0 {
    is_east = dice.chance(0.5)
    kept = best.landmarks.filter(landmark => (landmark.spot.x > avenue) != is_east)
    candidate = square_of(kept + new_half(is_east, edit dice), parade)
    count = Routes(candidate).dead_ends()
    if count <= dead_ends { (best, dead_ends) = (candidate, count) }
  }

  best
}

// The landmarks are listed from the back of the picture to the front.
fn square_of(landmarks: [Landmark], parade: Parade) -> Square {
  Square {
    landmarks: landmarks.sorted_by(landmark => (landmark.spot.y, landmark.spot.x)),
    home: most_central_fountain(landmarks),
    parade,
  }
}

fn new_half(is_east: Bool, edit dice: Rng) -> List<Landmark> {
  var kinds = Kind.all.flat_map(kind => [kind, kind])
  loop {
    dice.shuffle(edit kinds)
    var landmarks = List<Landmark>()
    for index, (x, y) in sites {
      column = min(x + dice.below(3) - 1, last_column)
      site = Spot {
        x: if is_east { columns - 1 - column } else { column },
        y: y + dice.below(3) - 1,
      }

      landmarks.push(Landmark { kind: kinds[index], spot: site })
    }

    if landmarks.all(one => landmarks.all(other => can_stand_together(one, other))) {
      return landmarks
    }
  }
}

// No stone may be at two landmarks at once.
fn can_stand_together(one: Landmark, other: Landmark) -> Bool {
  gap = if one.kind == other.kind { least_steps_between_twins } else { 2 * square.reach }
  one == other or not one.spot.is_within(gap, other.spot)
}

fn most_central_fountain(landmarks: [Landmark]) -> Spot {
  middle = Spot { x: avenue, y: rows / 2 }
  fountains = landmarks.filter(landmark => landmark.kind == :fountain).map(one => one.spot)
  fountains.min_by(one => one.squared_distance(middle)) else panic("every square has fountains")
}
