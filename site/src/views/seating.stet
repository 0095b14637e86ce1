// Where to draw friends who are on the same stone, or too near each other for their size.
import ../rules/spot { Spot }
import ./canvas { middle }

// The middle of a friend's face.
pub data Seat { x: Int, y: Int }

// Each in turn gets the middle of their stone if there's room, and otherwise moves along their row.
// `room` is how far apart two faces have to be, either across or down.
pub fn seats_for(spots: [Spot], room: Int) -> List<Seat> {
  claim result.size == spots.size
  claim if spots.size > 0 {
    result[0] == Seat { x: middle(spots[0].x), y: middle(spots[0].y) }
  }

  claim every later in 0..result.size {
    every earlier in 0..later {
      (result[later].x - result[earlier].x).abs() >= room
        or (result[later].y - result[earlier].y).abs() >= room
    }
  }

  var seats = List<Seat>()
  for index, spot in spots {
    own = seat_on(spot)
    neighbors = spots[index..].filter(other => other != spot).map(other => seat_on(other))
    choices = [-1, 1].filter_map(way => first_clear(own, way, seats, room))

    // They take the side where they push nobody off their stone, if there is one.
    best = choices.min_by(seat => (not is_clear(seat, neighbors, room), (seat.x - own.x).abs()))
    seats.push(best else panic("a row has room for everyone"))
  }

  seats
}

fn seat_on(spot: Spot) -> Seat { Seat { x: middle(spot.x), y: middle(spot.y) } }

fn is_clear(seat: Seat, others: [Seat], room: Int) -> Bool {
  others.all(other => (other.x - seat.x).abs() >= room or (other.y - seat.y).abs() >= room)
}

// Looks to the left or the right, as far as the edge of the paving.
fn first_clear(from: Seat, way: Int, taken: [Seat], room: Int) -> Seat? {
  var seat = from
  while not is_clear(seat, taken, room) {
    seat.x += way
    if not 0 <= seat.x <= canvas.width { return none }
  }

  seat
}
