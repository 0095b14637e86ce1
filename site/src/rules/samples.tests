// A square that's small enough to work answers out by hand.
import ./parade { Parade }
import ./spot { Column, Row, Spot }
import ./square { Landmark, Square }

pub fn at(x: Column, y: Row) -> Spot { Spot { x, y } }

// The parade cuts it in two from second 130 to second 159.
pub fn small_square() -> Square {
  Square {
    landmarks: [
      Landmark { kind: :fountain, spot: at(5, 5) },
      Landmark { kind: :clock, spot: at(12, 10) },
      Landmark { kind: :pretzels, spot: at(15, 15) },
      Landmark { kind: :pretzels, spot: at(28, 15) },
      Landmark { kind: :clock, spot: at(30, 10) },
      Landmark { kind: :fountain, spot: at(12, 22) },
    ],
    home: at(5, 5),
    parade: Parade { start: 100, length: 60 },
  }
}
