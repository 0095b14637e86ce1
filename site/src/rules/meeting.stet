// Everyone's step in a second, and whom a walker joins at a landmark.
part of game

// They move one at a time, so that of two who reach a landmark at once, the second joins the first.
fn Game.move_everyone(edit self) {
  require @second < @midnight
  claim @second == old @second + 1 and @midnight == old @midnight
  claim @friends.size == old @friends.size
  claim every index in 0..@friends.size { is_unharmed(@friends[index], (old @friends)[index]) }
  claim every index in 0..@friends.size {
    (after, before) = (@friends[index], (old @friends)[index])
    identical(after.phone, before.phone)
      and (not before.phone.is_dead() or identical(after.marks, before.marks))
      and (after.goal is none or after.goal == before.goal)
      and has_kept_their_path(after, before)
  }

  claim every index in 0..@friends.size {
    has_put_the_stranded_first(@friends[index], (old @friends)[index], old @friends)
  }

  // These come first, since anyone else who's waiting can be sent on by a reply.
  stranded = @friends.filter(one => one.goal is none and @is_stranded(one)).map(one => one.spot())
  spec start = @friends
  prove every goal: Landmark {
    every other in start {
      if is_stranded_at(goal, other, start) { stranded.has(other.spot()) }
    }
  }

  prove every goal: Landmark {
    every spot in stranded {
      if goal.is_beside(spot) {
        any other in start { is_stranded_at(goal, other, start) and other.spot() == spot }
      }
    }
  }

  // Those who are together all go by what the first of them saw, so that they take the same step.
  var seen = Map<(Spot, Landmark?), List<Spot>>()
  for index in 0..@friends.size {
    invariant every rest in index..start.size { identical(@friends[rest], start[rest]) }
    invariant every done in 0..index {
      has_put_the_stranded_first(@friends[done], start[done], start)
    }

    waiting = @friends.filter(one => one.goal is none).map(one => one.spot())
    group = (@friends[index].spot(), @friends[index].goal)
    @friends[index].advance(copy stranded + seen.get_or_insert(group, waiting))
  }

  @second += 1
}

spec fn is_stranded_at(landmark: Landmark, one: Friend, everyone: [Friend]) -> Bool {
  one.goal is none
    and landmark.is_beside(one.spot())
    and not one.is_home()
    and every other in everyone {
      if other.spot() == one.spot() and other.goal is none { other.phone.bars == 0 }
    }
}

// A walk to a landmark where anyone is stranded ends with one of them, or with the player.
// `everyone` is as they were a second ago.
spec fn has_put_the_stranded_first(after: Friend, before: Friend, everyone: [Friend]) -> Bool {
  goal = before.goal else return true
  after.goal == goal
    or after.is_home()
    or (every other in everyone { not is_stranded_at(goal, other, everyone) })
    or any other in everyone {
      is_stranded_at(goal, other, everyone) and other.spot() == after.spot()
    }
}
