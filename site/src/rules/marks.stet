// What the map shows of one friend, when it shows where everyone is. As in whereabouts.stet,
// nothing here is ever told a real position.
import ./spot { Spot }
import ./square { Square, reach }
import ./walk { is_open }
import ./whereabouts { Whereabouts }

// Solid marks are where they could be standing, and hollow ones are where they could stop.
pub data Marks { stones: List<Spot>, are_hollow: Bool }

pub fn solid(known: Whereabouts, square: Square) -> Marks {
  claim not result.are_hollow
  claim every spot: Spot { result.stones.has(spot) == known.allows(spot, square, :lost) }

  stones = known.spots().filter(spot => is_open(spot, square) and not square.is_home(spot))
  Marks { stones, are_hollow: false }
}

// `goals` has the spots of the landmarks that they could have picked.
pub fn hollow(goals: [Spot], square: Square) -> Marks {
  claim result.are_hollow
  claim every spot: Spot { result.stones.has(spot) == is_round(spot, goals, square) }

  Marks {
    stones: whereabouts.anywhere().beside_one_of(goals, square, :lost).places,
    are_hollow: true,
  }
}

// Whether a walk to one of these landmarks could end here, other than at the player's fountain.
pub spec fn is_round(spot: Spot, landmarks: [Spot], square: Square) -> Bool {
  is_open(spot, square)
    and not square.is_home(spot)
    and any landmark in landmarks { spot.is_within(reach, landmark) }
}
