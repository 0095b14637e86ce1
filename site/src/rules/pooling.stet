// Friends who are together pool their clues, so long as one of their phones works.
part of game

spec fn have_the_same_marks(one: Friend, other: Friend) -> Bool {
  one.marks.are_hollow == other.marks.are_hollow
    and every spot: Spot { one.marks.stones.has(spot) == other.marks.stones.has(spot) }
}

// Whether all who are with this friend have their marks, if a working phone is among them.
spec fn has_pooled(one: Friend, everyone: [Friend]) -> Bool {
  not is_in_touch(one, everyone) or every other in everyone {
    if are_together(one, other) { have_the_same_marks(one, other) }
  }
}

// What's known of each of those who are together is true of them all.
fn Game.knowledge_of_group(self, member: Size) -> Knowledge {
  require member < @friends.size
  claim result.fits(@friends[member].spot(), @friends[member].goal)
  claim is_common_to(result, @friends[member], @friends)

  var shared = @friends[member].knowledge()
  for index, other in @friends {
    invariant every spot: Spot {
      shared.goals.has(spot)
        == (@friends[member].could_be_going_to(spot) and every done in 0..index {
          if are_together(@friends[member], @friends[done]) {
            @friends[done].could_be_going_to(spot)
          }
        })
    }

    invariant if @friends[member].goal is none and not @friends[member].is_home() {
      every spot: Spot {
        shared.whereabouts.allows(spot, @square, :lost)
          == (@friends[member].marks.stones.has(spot) and every done in 0..index {
            if are_together(@friends[member], @friends[done]) {
              @friends[done].marks.stones.has(spot)
            }
          })
      }
    }

    if are_together(@friends[member], other) { shared = shared.overlap(other.knowledge()) }
  }

  shared
}

// Whether `shared` has just the landmarks, and the solid marks, that all with this friend have.
spec fn is_common_to(shared: Knowledge, one: Friend, everyone: [Friend]) -> Bool {
  every spot: Spot {
    shared.goals.has(spot) == (every other in everyone {
      if are_together(one, other) { other.could_be_going_to(spot) }
    })
      and if one.goal is none and not one.is_home() {
        shared.whereabouts.allows(spot, one.square, :lost) == (every other in everyone {
          if are_together(one, other) { other.marks.stones.has(spot) }
        })
      } else {
        true
      }
  }
}

// It takes a working phone to tell that friends are together.
fn Game.pool_clues(edit self, member: Size) {
  require member < @friends.size
  spec before = old @friends
  claim @friends.size == before.size and @second == old @second
  claim every index in 0..before.size { @friends[index].has_only_learned(before[index]) }
  claim every index in 0..before.size {
    (are_together(before[member], before[index]) and is_in_touch(before[member], before))
      or identical(@friends[index], before[index])
  }

  claim has_pooled(@friends[member], @friends)
  claim every index in 0..before.size {
    before[index].marks.are_hollow or not @friends[index].marks.are_hollow
  }

  // Friends who are waiting are left with just the stones that all of them had.
  claim if is_in_touch(before[member], before) and before[member].goal is none {
    every spot: Spot {
      @friends[member].marks.stones.has(spot) == every other in before {
        if are_together(before[member], other) { other.marks.stones.has(spot) }
      }
    }
  }

  is_in_group = @friends.map(one => are_together(@friends[member], one))
  if is_in_group.count(is_in => is_in) < 2 or not is_in_touch(@friends[member], @friends) { return }
  shared = @knowledge_of_group(member)
  for index in 0..@friends.size {
    invariant every rest in index..before.size { identical(@friends[rest], before[rest]) }
    invariant every done in 0..index {
      @friends[done].has_only_learned(before[done])
        and if is_in_group[done] {
          @friends[done].has_learned(shared, before[done])
        } else {
          identical(@friends[done], before[done])
        }
    }

    if is_in_group[index] { @friends[index].learn(shared) }
  }

  // Nothing in `shared` is new to any of them, so it's all that each is left with.
  prove every index in 0..before.size {
    if is_in_group[index] and before[member].goal is none {
      every spot: Spot {
        @friends[index].marks.stones.has(spot) == shared.whereabouts.allows(spot, @square, :lost)
      }
    }
  }

  prove every index in 0..before.size {
    if is_in_group[index] {
      every goal in shared.goals { before[index].could_be_going_to(goal) }
    }
  }

  prove every index in 0..before.size {
    if is_in_group[index] and before[member].goal is not none {
      every spot: Spot {
        @friends[index].marks.stones.has(spot) == marks.is_round(spot, shared.goals, @square)
      }
    }
  }
}

fn Game.pool_everyones_clues(edit self) {
  spec before = old @friends
  claim @friends.size == before.size and @second == old @second
  claim every index in 0..before.size { @friends[index].has_only_learned(before[index]) }
  claim every index in 0..before.size {
    is_in_touch(before[index], before) or identical(@friends[index], before[index])
  }

  claim every one in @friends { has_pooled(one, @friends) }

  for index in 0..@friends.size {
    invariant every any_one in 0..before.size {
      @friends[any_one].has_only_learned(before[any_one])
        and (is_in_touch(before[any_one], before) or identical(@friends[any_one], before[any_one]))
    }

    invariant every done in 0..index { has_pooled(@friends[done], @friends) }

    @pool_clues(index)
  }
}

// Someone who's about to stop where others are waiting will join them, so the answer's dots have to
// fit that group too. The reader's own company has nothing to add, since they've pooled already.
fn Game.learn_from_hosts(edit self, to: Size) {
  require to < @friends.size
  spec before = old @friends
  claim @friends.size == before.size and @second == old @second
  claim @friends[to].has_only_learned(before[to])
  claim every index in 0..before.size { index == to or identical(@friends[index], before[index]) }

  here = @friends[to].spot()
  host = @friends.find_where(other => other.goal is none and other.spot() == here) else return
  if not @stays_in_touch_after_reply(@friends[to]) and not is_in_touch(@friends[host], @friends) {
    return
  }

  // The hosts aren't going anywhere, so they say nothing of the reader's goal.
  whereabouts_of_hosts = @knowledge_of_group(host).whereabouts
  @friends[to].learn(Knowledge { ..@friends[to].knowledge(), whereabouts: whereabouts_of_hosts })
}
