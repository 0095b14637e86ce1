// The square's landmarks, and which of them can be seen from where.
import ./parade { Parade, avenue }
import ./spot { Spot }

// `sight` is how many steps away one can be made out over the crowd.
pub table Kind | noun: Str       | sight: Int {
  fountain     | "fountain"      | 10
  clock        | "clock"         | 13
  pretzels     | "pretzel stand" | 8
  statue       | "statue"        | 11
  tree         | "fir tree"      | 12
  carousel     | "carousel"      | 11
  balloons     | "balloon cart"  | 12
}

// Its stones are clear of the avenue and both curbs, where people jump to get out of the parade.
pub data Landmark { kind: Kind, spot: Spot } where (spot.x - avenue).abs() > 3

// `home` is the spot of the fountain where the player waits.
pub data Square { landmarks: List<Landmark>, home: Spot, parade: Parade }

// Someone who's this many steps from a landmark, or fewer, is at it.
pub const reach = 2

pub fn Landmark.is_beside(self, spot: Spot) -> Bool { spot.is_within(reach, @spot) }

pub fn Square.landmark_beside(self, spot: Spot) -> Landmark? {
  @landmarks.first_where(landmark => landmark.is_beside(spot))
}

pub fn Square.is_home(self, spot: Spot) -> Bool { spot.is_within(reach, @home) }

// Only a clock is tall enough to be seen over the parade.
pub fn Square.can_see(self, from: Spot, landmark: Landmark, second: Size) -> Bool {
  from.is_within(landmark.kind.sight, landmark.spot)
    and (landmark.kind == :clock or not @parade.comes_between(from, landmark.spot, second))
}

pub fn Square.can_see_any(self, from: Spot, kind: Kind, second: Size) -> Bool {
  @landmarks.any(landmark => landmark.kind == kind and @can_see(from, landmark, second))
}

// What the brief means by "the nearest one they can see".
pub spec fn Square.is_nearest_seen(
  self,
  chosen: Landmark,
  from: Spot,
  kind: Kind,
  second: Size,
) -> Bool {
  @landmarks.has(chosen)
    and chosen.kind == kind
    and @can_see(from, chosen, second)
    and every other in @landmarks {
      if other.kind == kind and @can_see(from, other, second) {
        from.squared_distance(chosen.spot) <= from.squared_distance(other.spot)
      }
    }
}

pub fn Square.nearest_seen(self, from: Spot, kind: Kind, second: Size) -> Landmark? {
  claim (result is none) == not @can_see_any(from, kind, second)
  claim if result is some(chosen) { @is_nearest_seen(chosen, from, kind, second) }

  @landmarks
    .filter(landmark => landmark.kind == kind and @can_see(from, landmark, second))
    .min_by(landmark => from.squared_distance(landmark.spot))
}
