// How many replies it takes to bring someone home, for a player who knows exactly where they are
// and has no parade to deal with. This is what keeps a new square fair.
import ./spot { Spot }
import ./square { Kind, Landmark, Square, reach }
import ./walk

// A landmark that's further out than this counts as a dead end.
const most_replies = 5

// For each landmark's spot, the most that it takes from any side of that landmark.
pub type Routes { square: Square, replies: Map<Spot, Int> }

pub fn Routes.new(square: Square) -> Routes {
  var routes = Routes { square, replies: Map() }
  routes.replies[square.home] = 0
  var remaining = square.landmarks
    .filter(landmark => landmark.spot != square.home)
    .map(landmark => (landmark.spot, sides_of(landmark, square)))

  // Each round adds the landmarks that are one reply further out.
  for round in 1..=most_replies {
    reached =
      remaining.filter(((_, sides)) => sides.all(side => routes.replies_from(side) is not none))
    for (landmark, _) in reached { routes.replies[landmark] = round }
    remaining.retain(((landmark, _)) => not routes.replies.has(landmark))
  }

  routes
}

// The stones on which a walk to this landmark can end.
fn sides_of(landmark: Landmark, square: Square) -> List<Spot> {
  landmark.spot.surroundings(reach)
    .filter(spot => landmark.is_beside(spot) and walk.is_open(spot, square))
}

pub fn Routes.replies_from(self, spot: Spot) -> Int? {
  Kind.all.filter_map(kind => @replies_by_way_of(kind, spot, 0)).min()
}

pub fn Routes.replies_by_way_of(self, kind: Kind, spot: Spot, second: Size) -> Int? {
  landmark = try @square.nearest_seen(spot, kind, second)
  1 + (try @replies.get(landmark.spot))
}

pub fn Routes.dead_ends(self) -> Int { @square.landmarks.size - @replies.size }
