// The picture's coordinates. It's a stack of SVGs, so that what moves doesn't repaint what doesn't.
import ../rules/spot { Spot, columns, rows }

// The width of a paving stone.
pub const stone = 20
pub const width = columns * stone
pub const height = rows * stone

// The middle of a column or a row.
pub fn middle(index: Int) -> Int { index * stone + stone / 2 }

pub fn point(at: Spot) -> Text { "{middle(at.x)} {middle(at.y)}" }

// A path that has a disc on each spot, when it's stroked with round caps.
pub fn discs(spots: [Spot]) -> Text { spots.map(at => "M{point(at)}h0").join("") }

// The margins leave room for the buildings and the river.
pub view Layer(children: view(), ...svg) {
  <svg class="layer" viewBox="-50 -80 {width + 100} {height + 130}" ...>children()</svg>
}
