// The YOU sign over the player's fountain, and which stones it's drawn on.
import ../rules/spot { Spot }
import ./canvas { discs, point }

pub view Sign(home: Spot) {
  <g class="you" transform="translate({point(home)})">
    <circle r="46"/>
    <path d="M-24 -70h48q5 0 5 5v16q0 5 -5 5h-17l-7 8l-7 -8h-17q-5 0 -5 -5v-16q0 -5 5 -5z"/>
    <text y="-51">"YOU"</text>
  </g>
}

// The sign's board reaches 29 units to each side of the fountain, and is 44 to 70 units above it. A
// stone is 20 units wide, so these are the stones whose dots and marks can reach the word. The top
// row matters most in a small picture, where sign.css enlarges the sign.
const columns_each_side = 1
const lowest_row_above = 3
const highest_row_above = 4

fn is_on_sign(stone: Spot, home: Spot) -> Bool {
  (stone.x - home.x).abs() <= columns_each_side
    and lowest_row_above <= home.y - stone.y <= highest_row_above
}

// Two paths of discs. Those on the sign have to be drawn small, or they'd blot out its word.
pub data SizedDiscs { full_size: Text, small: Text }

pub fn discs_round_sign(stones: [Spot], home: Spot) -> SizedDiscs {
  SizedDiscs {
    full_size: discs(stones.filter(stone => not is_on_sign(stone, home))),
    small: discs(stones.filter(stone => is_on_sign(stone, home))),
  }
}
