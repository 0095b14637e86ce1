// What people can say about where they are, and the places that fit what they've said.
import ./spot { Side, Spot, every_spot }
import ./square { Kind, Landmark, Square }

// A landmark is "quite close" up to this many steps away, and "a way off" beyond that.
pub const close_steps = 6

pub type Clue =
  | sees(kind: Kind)
  | cannot_see(kind: Kind)
  | nearest(kind: Kind, side: Side, is_close: Bool)
  | beside(kind: Kind)
  | by_parade
  | in_parades_way
  | with_you

pub fn Clue.is_true(self, square: Square, spot: Spot, second: Size) -> Bool {
  match self {
    :sees(kind) => square.can_see_any(spot, kind, second)
    :cannot_see(kind) => not square.can_see_any(spot, kind, second)
    :nearest(kind, side, is_close) => {
      landmark = square.nearest_seen(spot, kind, second) else return false
      side == spot.side_toward(landmark.spot)
        and is_close == spot.is_within(close_steps, landmark.spot)
    }
    :beside(kind) => square.landmarks.any(other => other.kind == kind and other.is_beside(spot))
    :by_parade => square.parade.is_passing(spot, second)
    :in_parades_way => square.parade.is_due_at(spot, second)
    :with_you => square.is_home(spot)
  }
}

pub fn all_true(clues: [Clue], square: Square, spot: Spot, second: Size) -> Bool {
  clues.all(clue => clue.is_true(square, spot, second))
}

pub fn places_that_fit(clues: [Clue], square: Square, second: Size) -> List<Spot> {
  claim every spot: Spot { result.has(spot) == all_true(clues, square, spot, second) }

  every_spot().filter(spot => all_true(clues, square, spot, second))
}

// The kind of landmark that a clue is about.
pub fn Clue.subject(self) -> Kind? {
  match self {
    :sees(kind) | :cannot_see(kind) | :nearest(kind, _, _) | :beside(kind) => kind
    :by_parade | :in_parades_way | :with_you => none
  }
}

// What someone says when they're asked whether they can see a kind of landmark.
pub fn answer(kind: Kind, square: Square, spot: Spot, second: Size) -> Clue {
  claim result.is_true(square, spot, second) and result.subject() == kind

  landmark = square.nearest_seen(spot, kind, second) else return :cannot_see(kind)
  if landmark.is_beside(spot) { return :beside(kind) }
  :nearest(kind, spot.side_toward(landmark.spot), spot.is_within(close_steps, landmark.spot))
}

// Someone who's sent somewhere doesn't stop to say which way it is.
pub fn yes_or_no(kind: Kind, square: Square, spot: Spot, second: Size) -> Clue {
  claim result.is_true(square, spot, second) and result.subject() == kind

  full = answer(kind, square, spot, second)
  if full is :nearest(_, _, _) { :sees(kind) } else { full }
}

// Adds something else that catches a person's eye, if there's anything that isn't in `clues` or
// `already_said`.
pub fn with_glimpse(
  take clues: List<Clue>,
  square: Square,
  spot: Spot,
  second: Size,
  already_said: [Clue] = [],
) -> List<Clue> {
  claim if all_true(old clues, square, spot, second) { all_true(result, square, spot, second) }

  unmentioned =
    Kind.all.filter(kind => not mentions(clues, kind) and not mentions(already_said, kind))
  var in_sight = unmentioned.filter(kind => square.can_see_any(spot, kind, second))

  // Two tall things can be seen from almost anywhere, so a second glimpse is of something small.
  in_sight.sort_by(kind => kind.sight)
  choices = if clues.is_empty() { in_sight.size } else { min(in_sight.size, 2) }
  if choices > 0 { clues.push(:sees(in_sight[spot.luck(second, choices)])) }
  clues
}

fn mentions(clues: [Clue], kind: Kind) -> Bool { clues.any(clue => clue.subject() == kind) }
