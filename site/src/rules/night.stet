// The three nights that can be played, and how each is set up.
import random { Rng }
import ./game { Game, Start }
import ./layout
import ./parade { Parade, avenue }
import ./person { Person }
import ./route { Routes }
import ./spot { Spot, every_spot }
import ./square { Kind, Square }

// Each friend starts about `distance` replies from home, with `spare_bars` more than they need.
pub table Night | title: Str | friends: Size | minutes: Size | distance: Int | spare_bars: Size
    | parade_length: Size {
  quiet  | "A quiet one"     | 2 | 3 | 2 | 5 | 40
  busy   | "The usual crowd" | 4 | 4 | 3 | 3 | 60
  packed | "Everyone came"   | 6 | 5 | 3 | 2 | 90
}

const parade_start = 40

// The same seed always gives the same game, and the same square on all three nights.
pub fn Night.new_game(self, seed: Int) -> Game {
  var dice = random.new(seed)
  made = layout.new_square(Parade { start: parade_start, length: @parade_length }, edit dice)
  Game(made, @scatter_friends(made, edit dice), @minutes * 60)
}

fn Night.scatter_friends(self, square: Square, edit dice: Rng) -> List<Start> {
  routes = Routes(square)
  var choices = every_spot()
    .filter(spot => is_lost(spot, square))
    .filter_map(spot => routes.replies_from(spot).map(replies => (spot, replies)))
  dice.shuffle(edit choices)

  var starts = List<Start>()
  for index, who in Person.all[..@friends] {
    // They're spread out, and alternate between the halves so that the parade always matters.
    (chosen, needed) = choices.min_by(
      ((spot, replies)) => (
        (spot.x < avenue) != (index % 2 == 0),
        starts.any(other => other.spot.is_within(7, spot)),
        (replies - @distance).abs(),
      )
    ) else panic("a square without dead ends has places to start")
    starts.push(Start { person: who, spot: chosen, bars: needed + @spare_bars })
  }

  starts
}

// Someone who's lost is out in the crowd, with at least two things to say about it.
fn is_lost(spot: Spot, square: Square) -> Bool {
  not parade.is_on_avenue(spot)
    and square.landmark_beside(spot) is none
    and not spot.is_within(Kind.fountain.sight, square.home)
    and Kind.all.count(kind => square.can_see_any(spot, kind, 0)) >= 2
}
