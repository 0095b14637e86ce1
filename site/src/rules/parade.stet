// The parade marches down the avenue in the middle of the square, one row a second.
import ./spot { Spot, rows }

// The avenue is this column and the one on each side of it.
pub const avenue = 24

// Its head enters the square at the second `start`, and it's `length` rows long.
pub data Parade { start: Size, length: Size }

pub fn is_on_avenue(spot: Spot) -> Bool { (spot.x - avenue).abs() <= 1 }

pub fn Parade.head_row(self, second: Size) -> Int { second - @start }

fn Parade.covers_row(self, row: Int, second: Size) -> Bool {
  @head_row(second) - @length < row <= @head_row(second)
}

// The first second at which the whole parade has left the square.
pub fn Parade.end(self) -> Int { @start + @length + rows - 1 }

pub fn Parade.cuts_square(self, second: Size) -> Bool {
  @covers_row(0, second) and @covers_row(rows - 1, second)
}

pub fn Parade.occupies(self, spot: Spot, second: Size) -> Bool {
  is_on_avenue(spot) and @covers_row(spot.y, second)
}

// Whether the parade is on this stone, or has yet to march over it.
pub fn Parade.is_due_at(self, spot: Spot, second: Size) -> Bool {
  claim result == (@occupies(spot, second) or (is_on_avenue(spot) and @head_row(second) < spot.y))
  claim result or every later: Size { later < second or not @occupies(spot, later) }

  is_on_avenue(spot) and spot.y > @head_row(second) - @length
}

// Nobody walks into the parade, or gets across while it fills the avenue.
pub spec fn Parade.allows_step(self, from: Spot, to: Spot, second: Size) -> Bool {
  keeps_side = (from.x >= avenue or to.x < avenue) and (from.x <= avenue or to.x > avenue)
  (@occupies(from, second) or not @occupies(to, second))
    and (keeps_side or not @cuts_square(second))
}

// Whether the parade is on this stone or one that touches it.
pub fn Parade.is_passing(self, spot: Spot, second: Size) -> Bool {
  (spot.x - avenue).abs() <= 2
    and (@covers_row(spot.y - 1, second)
      or @covers_row(spot.y, second)
      or @covers_row(spot.y + 1, second))
}

// Whether the straight line between two spots crosses the middle of the avenue where the parade is.
pub fn Parade.comes_between(self, from: Spot, to: Spot, second: Size) -> Bool {
  if not (from.x < avenue < to.x or to.x < avenue < from.x) { return false }
  @covers_row(from.y + (to.y - from.y) * (avenue - from.x) / (to.x - from.x), second)
}
