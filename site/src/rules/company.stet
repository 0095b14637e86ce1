// Who is with whom, and whether the player can still reach them.
part of game

// Friends who have met hold on to each other. Being alike, they take the same steps from then on.
fn are_together(one: Friend, other: Friend) -> Bool {
  // The claims about a reply call this too, so they wouldn't notice a slip in it.
  claim result == (one.trail.last() == other.trail.last() and one.goal == other.goal)

  one.spot() == other.spot() and one.goal == other.goal
}

pub fn Game.company_of(self, one: Friend) -> List<Person> {
  claim every who: Person {
    result.has(who)
      == (who != one.person
        and any other in @friends { other.person == who and are_together(one, other) })
  }

  @friends
    .filter(other => other.person != one.person and are_together(one, other))
    .map(other => other.person)
}

// Whether a text to `other` is a way to reach `one`, who may be the same friend.
fn is_reached_through(one: Friend, other: Friend) -> Bool {
  are_together(one, other) and other.can_be_reached()
}

// Whether they're lost, and they or someone with them has a phone that works.
fn is_in_touch(one: Friend, everyone: [Friend]) -> Bool {
  everyone.any(other => is_reached_through(one, other))
}

// The first of those who are with them that can be texted.
pub fn Game.reachable_companion(self, one: Friend) -> Person? {
  index =
    try @friends.find_where(other => other.person != one.person and is_reached_through(one, other))
  @friends[index].person
}

// Whether they'll still be in touch, once they've spent a bar on the reply that they're reading.
fn Game.stays_in_touch_after_reply(self, reader: Friend) -> Bool {
  reader.phone.will_outlast_a_reply() or @reachable_companion(reader) is not none
}

// Whether they're lost, and no reply can reach them or anyone with them.
fn Game.is_stranded(self, one: Friend) -> Bool {
  not one.is_home() and not is_in_touch(one, @friends)
}

// Those with dead phones whom `guide` might find, by going to one of these landmarks.
pub fn Game.fetchable_by(self, guide: Friend, landmarks: [Spot]) -> List<Person> {
  claim every who: Person {
    result.has(who) == any other in @friends {
      other.person == who
        and other.phone.bars == 0
        and not other.is_home()
        and not are_together(guide, other)
        and any mark in other.marks.stones {
          any spot in landmarks { mark.is_within(2, spot) }
        }
    }
  }

  @friends
    .filter(
      other => other.phone.is_dead() and not other.is_home() and not are_together(guide, other)
    )
    .filter(
      other => other.marks.stones.any(mark => landmarks.any(spot => mark.is_within(reach, spot)))
    )
    .map(other => other.person)
}
