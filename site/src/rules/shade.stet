// The places that are shaded for a message, and where a reply might send its sender.
import ./clue { all_true, places_that_fit }
import ./friend { Friend }
import ./spot { Spot }
import ./square { Kind, Square }
import ./whereabouts { can_reach }

// `possible` is everywhere that the message could have come from. `bright_dots` are the part of
// that which also fits the conversation before it, and where its sender could have been standing.
pub data Shade { possible: List<Spot>, bright_dots: List<Spot> }

pub fn of_message(sender: Friend, index: Size) -> Shade {
  require index < sender.phone.messages.size
  spec sent = sender.phone.messages[index]

  // Both areas include the place that the message really came from.
  claim result.possible.has(sender.trail[sent.second])
  claim result.bright_dots.has(sender.trail[sent.second])

  // A spot is shaded just if the message would have been true there.
  claim every spot: Spot {
    result.possible.has(spot) == all_true(sent.clues, sender.square, spot, sent.second)
  }

  claim every spot in result.bright_dots { result.possible.has(spot) }

  // No dot is on a landmark's five stones, or at the player's fountain for someone who was lost.
  claim every dot in result.bright_dots {
    every landmark in sender.square.landmarks {
      (dot.x - landmark.spot.x).abs() + (dot.y - landmark.spot.y).abs() > 1
    }
  }

  claim every dot in result.bright_dots {
    sender.square.is_home(dot) == sender.square.is_home(sender.trail[sent.second])
  }

  // From a bright dot of any earlier message, there was time to walk to each of these. So if the
  // sender has been waiting since that message, it's true of these too.
  claim every position in 0..index {
    earlier = sender.phone.messages[position]
    steps = sender.seconds_walked(earlier.second, sent.second)
    every dot in result.bright_dots { can_reach(dot, earlier.bright_dots, steps) }
  }

  claim result.bright_dots == sent.bright_dots

  message = sender.phone.messages[index]
  possible = places_that_fit(message.clues, sender.square, message.second)
  Shade { possible, bright_dots: message.bright_dots }
}

// The spots from which someone who's sent to a kind of landmark would pick the one at `landmark`.
pub data Outcome { landmark: Spot, starts: List<Spot> }

spec fn pick(from: Spot, kind: Kind, square: Square, second: Size) -> Spot? {
  square.nearest_seen(from, kind, second)?.spot
}

pub fn outcomes(places: [Spot], kind: Kind, square: Square, second: Size) -> List<Outcome> {
  claim every outcome in result {
    outcome.starts == places.filter(place => pick(place, kind, square, second) == outcome.landmark)
  }

  // The hint counts these as the landmarks that could be picked.
  claim every outcome in result { not outcome.starts.is_empty() }

  // Nobody can end up at a landmark that's given no chance.
  claim every place in places {
    if pick(place, kind, square, second) is some(picked) {
      any outcome in result { outcome.landmark == picked }
    }
  }

  var starts = Map<Spot, List<Spot>>()
  for at, place in places {
    invariant every spot: Spot {
      so_far = places[..at].filter(from => pick(from, kind, square, second) == spot)
      if starts.get(spot) is some(found) { found == so_far } else { so_far.is_empty() }
    }

    if square.nearest_seen(place, kind, second) is some(landmark) {
      starts.get_or_insert(landmark.spot, []).push(place)
    }
  }

  starts.map((landmark, spots) => Outcome { landmark, starts: spots })
}

// Rounding never turns a doubt into a certainty.
pub fn percent(part: Size, whole: Size) -> Int {
  require part <= whole and whole > 0
  claim (result == 0) == (part == 0) and (result == 100) == (part == whole)

  // It's less than one point from the exact share.
  claim (result - 1) * whole < part * 100 < (result + 1) * whole

  if part == 0 { return 0 }
  if part == whole { return 100 }
  ((part * 100 + whole / 2) / whole).clamp(1, 99)
}
