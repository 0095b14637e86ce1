// Everyone's step in a second, and whom a walker joins at a landmark.
part of game

// The stone that someone who's walking to this landmark makes for, if anyone is waiting there. The
// stranded come first, since anyone else can be sent on by a reply. Otherwise it's the first in the
// list of friends.
fn host_at(landmark: Landmark, stranded: [Spot], everyone: [Friend]) -> Spot? {
  claim is_fit_host(result, landmark, stranded)

  if stranded.first_where(spot => landmark.is_beside(spot)) is some(spot) { return spot }
  everyone.first_where(one => one.goal is none and landmark.is_beside(one.spot()))?.spot()
}

// A host is at the landmark, and is stranded if anyone there is.
spec fn is_fit_host(host: Spot?, landmark: Landmark, stranded: [Spot]) -> Bool {
  is_anyone_stranded = any spot in stranded { landmark.is_beside(spot) }
  stone = host else return not is_anyone_stranded
  landmark.is_beside(stone) and (stranded.has(stone) or not is_anyone_stranded)
}

// They move one at a time, so that of two who reach a landmark at once, the second joins the first.
fn Game.move_everyone(edit self) {
  require @second < @midnight
  claim @second == old @second + 1 and @midnight == old @midnight
  claim @friends.size == old @friends.size
  claim every index in 0..@friends.size { is_unharmed(@friends[index], (old @friends)[index]) }
  claim every index in 0..@friends.size { has_only_moved(@friends[index], (old @friends)[index]) }

  claim every index in 0..@friends.size {
    has_put_the_stranded_first(@friends[index], (old @friends)[index], old @friends)
  }

  // Who counts as stranded is settled as the second begins.
  stranded = @friends.filter(one => one.goal is none and @is_stranded(one)).map(one => one.spot())
  spec start = @friends
  prove every goal: Landmark {
    every other in start {
      if is_stranded_at(goal, other, start) { stranded.has(other.spot()) }
    }
  }

  prove every goal: Landmark {
    every spot in stranded {
      if goal.is_beside(spot) {
        any other in start { is_stranded_at(goal, other, start) and other.spot() == spot }
      }
    }
  }

  // Those who are together all make for the first one's host, so that they take the same step.
  var hosts = Map<(Spot, Landmark), Spot?>()
  for index in 0..@friends.size {
    invariant every rest in index..start.size { identical(@friends[rest], start[rest]) }
    invariant every done in 0..index {
      has_put_the_stranded_first(@friends[done], start[done], start)
    }

    invariant every group, chosen in hosts { is_fit_host(chosen, group.1, stranded) }

    var host: Spot? = none
    if @friends[index].goal is some(goal) {
      host = hosts.get_or_insert((@friends[index].spot(), goal), host_at(goal, stranded, @friends))
    }

    @friends[index].advance(host)
  }

  @second += 1
}

// A step sends no text, gives nobody a new goal, and doesn't show in a dead phone's marks.
spec fn has_only_moved(after: Friend, before: Friend) -> Bool {
  identical(after.phone, before.phone)
    and (not before.phone.is_dead() or identical(after.marks, before.marks))
    and (after.goal is none or after.goal == before.goal)
    and has_kept_their_path(after, before)
}

spec fn is_stranded_at(landmark: Landmark, one: Friend, everyone: [Friend]) -> Bool {
  one.goal is none
    and landmark.is_beside(one.spot())
    and not one.is_home()
    and every other in everyone {
      if other.spot() == one.spot() and other.goal is none { other.phone.bars == 0 }
    }
}

// A walk to a landmark where anyone is stranded ends with one of them, or with the player.
// `everyone` is as they were a second ago.
spec fn has_put_the_stranded_first(after: Friend, before: Friend, everyone: [Friend]) -> Bool {
  goal = before.goal else return true
  after.goal == goal
    or after.is_home()
    or (every other in everyone { not is_stranded_at(goal, other, everyone) })
    or any other in everyone {
      is_stranded_at(goal, other, everyone) and other.spot() == after.spot()
    }
}
