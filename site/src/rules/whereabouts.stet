// What a player with a good memory could work out about where a friend is. Nothing in this file is
// ever told the friend's real position, but only whether they're found, which the player can see.
import ./clue { Clue, all_true, places_that_fit }
import ./spot { Spot, columns, every_spot }
import ./square { Kind, Landmark, Square, reach }
import ./walk

// Whether the friend is with the player yet.
pub type Status = lost | found

// No two stones are further apart than this, since the square is wider than it's deep.
const steps_across = columns

// The friend is no more than `steps` from one of `places`.
pub data Whereabouts { places: List<Spot>, steps: Size = 0 }

pub fn Whereabouts.includes(self, spot: Spot) -> Bool {
  @places.any(place => (place.x - spot.x).abs() <= @steps and (place.y - spot.y).abs() <= @steps)
}

pub fn Whereabouts.spots(self) -> List<Spot> {
  claim every spot: Spot { result.has(spot) == @includes(spot) }

  if @steps == 0 { @places } else { every_spot().filter(spot => @includes(spot)) }
}

// Nobody stands on a landmark, and anyone who's at the player's fountain has been found.
pub fn Whereabouts.allows(self, spot: Spot, square: Square, status: Status) -> Bool {
  @includes(spot) and square.is_home(spot) == (status == :found) and walk.is_open(spot, square)
}

// Whether someone on one of `starts` could get to `spot` in this many steps.
pub spec fn can_reach(spot: Spot, starts: [Spot], steps: Int) -> Bool {
  any start in starts {
    (start.x - spot.x).abs() <= steps and (start.y - spot.y).abs() <= steps
  }
}

// Whether that's so of every spot that this includes.
pub spec fn Whereabouts.follows_from(self, starts: [Spot], steps: Int) -> Bool {
  every spot: Spot {
    if @includes(spot) { can_reach(spot, starts, steps) }
  }
}

// The spot that's one step nearer to `place`, both across and down.
spec fn toward(place: Spot, from: Spot) -> Spot {
  Spot { x: place.x.clamp(from.x - 1, from.x + 1), y: place.y.clamp(from.y - 1, from.y + 1) }
}

// Every stone is within `steps_across` of any other, so one corner can stand for all 1,519. That's
// cheap to copy and to compare, and further steps leave it as it is.
pub fn anywhere() -> Whereabouts {
  claim every spot: Spot { result.includes(spot) }

  Whereabouts { places: [Spot { x: 0, y: 0 }], steps: steps_across }
}

// Where friends could be who are known to be on the same stone.
pub fn Whereabouts.overlap(self, other: Whereabouts) -> Whereabouts {
  claim every spot: Spot {
    result.includes(spot) == (@includes(spot) and other.includes(spot))
  }

  // This is asked every second, and seldom has anything to work out.
  if self == other or other == anywhere() { return self }
  if self == anywhere() { return other }
  Whereabouts { places: @spots().filter(spot => other.includes(spot)) }
}

// What friends pool: where they could be, and the spots of the landmarks that they could have
// picked.
pub data Knowledge { whereabouts: Whereabouts, goals: List<Spot> }

pub spec fn Knowledge.fits(self, spot: Spot, goal: Landmark?) -> Bool {
  @whereabouts.includes(spot) and if goal is some(picked) { @goals.has(picked.spot) } else { true }
}

pub fn Knowledge.overlap(self, other: Knowledge) -> Knowledge {
  claim every spot: Spot {
    result.whereabouts.includes(spot)
      == (@whereabouts.includes(spot) and other.whereabouts.includes(spot))
  }

  claim every spot: Spot {
    result.goals.has(spot) == (@goals.has(spot) and other.goals.has(spot))
  }

  Knowledge {
    whereabouts: @whereabouts.overlap(other.whereabouts),
    goals: @goals.filter(goal => other.goals.has(goal)),
  }
}

// What's left, once the friend is known to be at one of these landmarks.
pub fn Whereabouts.beside_one_of(
  self,
  landmarks: [Spot],
  square: Square,
  status: Status,
) -> Whereabouts {
  claim result.steps == 0
  claim every spot: Spot {
    result.places.has(spot)
      == (@allows(spot, square, status)
        and any landmark in landmarks { spot.is_within(reach, landmark) })
  }

  places = every_spot()
    .filter(spot => landmarks.any(landmark => spot.is_within(reach, landmark)))
    .filter(spot => @allows(spot, square, status))
  Whereabouts { places }
}

pub fn Whereabouts.allow_a_step(edit self) {
  claim @places == old @places and @steps <= old @steps + 1
  claim every from: Spot {
    every to: Spot {
      if (old self).includes(from) and from.touches(to) { @includes(to) }
    }
  }

  claim every to: Spot {
    if @includes(to) {
      any from: Spot { (old self).includes(from) and from.touches(to) }
    }
  }

  spec before = self
  @steps = min(@steps + 1, steps_across)
  prove every to: Spot {
    every place in @places {
      if (place.x - to.x).abs() <= @steps and (place.y - to.y).abs() <= @steps {
        before.includes(toward(place, to)) and toward(place, to).touches(to)
      }
    }
  }
}

pub fn Whereabouts.given(
  self,
  clues: [Clue],
  square: Square,
  second: Size,
  status: Status,
) -> List<Spot> {
  claim every spot: Spot {
    result.has(spot) == (@allows(spot, square, status) and all_true(clues, square, spot, second))
  }

  places_that_fit(clues, square, second).filter(spot => @allows(spot, square, status))
}

// The spots of the landmarks that the friend might pick, if they were sent to this kind.
pub fn Whereabouts.destinations(
  self,
  kind: Kind,
  square: Square,
  second: Size,
  status: Status,
) -> List<Spot> {
  claim every spot: Spot {
    if @allows(spot, square, status) and square.nearest_seen(spot, kind, second) is some(picked) {
      result.has(picked.spot)
    }
  }

  claim every place in result {
    any spot: Spot {
      @allows(spot, square, status) and square.nearest_seen(spot, kind, second)?.spot == place
    }
  }

  picks = every_spot()
    .filter(spot => @allows(spot, square, status))
    .map(spot => square.nearest_seen(spot, kind, second))
  square.landmarks.filter(landmark => picks.has(some(landmark))).map(landmark => landmark.spot)
}
