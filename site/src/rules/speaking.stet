// Who texts in a second, once everyone has moved. What each of them says is in chatter.stet.
part of game

// The first messages come in one after another, this many seconds apart.
const seconds_between_hellos = 4

// Those who have just met pool first, so that their messages' dots fit the whole group.
fn Game.share_the_news(edit self) {
  spec moved = old @friends
  claim @second == old @second and @friends.size == moved.size
  claim every index in 0..moved.size { has_spoken_truly(@friends[index], moved[index], moved) }
  claim every index in 0..moved.size { is_discreet(@friends[index], moved[index], @friends) }
  claim every one in @friends { has_pooled(one, @friends) }

  @pool_everyones_clues()
  spec pooled = @friends
  @let_everyone_speak()
  spec spoken = @friends
  @pool_everyones_clues()

  prove every index in 0..moved.size {
    pooled[index].person == moved[index].person and pooled[index].spot() == moved[index].spot()
  }

  prove every who: Person {
    every spot: Spot {
      if is_at(who, spot, pooled) { is_at(who, spot, moved) }
    }
  }

  prove every index in 0..moved.size {
    @friends[index].spot() == moved[index].spot()
      and spoken[index].spot() == moved[index].spot()
      and @friends[index].can_be_reached() == moved[index].can_be_reached()
      and @friends[index].can_be_reached() == spoken[index].can_be_reached()
  }
}

fn Game.let_everyone_speak(edit self) {
  spec moved = old @friends
  claim @second == old @second and @friends.size == moved.size
  claim every index in 0..moved.size { has_spoken_truly(@friends[index], moved[index], moved) }
  claim every index in 0..moved.size {
    not moved[index].phone.is_dead() or identical(@friends[index], moved[index])
  }

  newcomers = @friends.map(one => @unheard_newcomers(one))
  for index in 0..@friends.size {
    invariant every done in 0..index { has_spoken_truly(@friends[done], moved[done], moved) }
    invariant every rest in index..moved.size { identical(@friends[rest], moved[rest]) }

    if @second == index * seconds_between_hellos and not @friends[index].is_home() {
      chatter.say_hello(edit @friends[index])
    } else if not newcomers[index].is_empty() {
      chatter.welcome(edit @friends[index], newcomers[index])
    } else {
      company = @company_of(@friends[index])
      prove every who in company { is_at(who, moved[index].spot(), moved) }
      chatter.speak_up(edit @friends[index], company)
    }
  }
}

// Those who have just joined someone who was waiting, unless one of them can text it themselves.
fn Game.unheard_newcomers(self, host: Friend) -> List<Person> {
  claim every who in result { is_at(who, host.spot(), @friends) }
  claim if host.is_home() { result.is_empty() }

  if host.goal is not none or host.is_home() or host.has_just_moved() { return [] }
  newcomers = @friends.filter(other => are_together(host, other) and other.has_just_moved())
  if newcomers.all(other => other.phone.is_dead()) {
    newcomers.map(other => other.person)
  } else {
    []
  }
}

// All that `tick` has to know of one friend's turn to speak.
spec fn has_spoken_truly(after: Friend, before: Friend, everyone: [Friend]) -> Bool {
  chatter.has_only_texted(after, before)
    and chatter.has_kept_the_record(after, before)
    and chatter.has_told_if_found(after)
    and match chatter.announced(after, before) {
      some(kind) => after.is_heading_for_nearest(kind)
      none => after.goal == before.goal
    }
    and match chatter.new_message(after, before)?.occasion {
      some(:arrived(company)) => before.has_just_stopped()
        and every who in company { is_at(who, before.spot(), everyone) }
      some(:joined(newcomers)) => every who in newcomers { is_at(who, before.spot(), everyone) }
      else => true
    }
}

spec fn is_at(who: Person, spot: Spot, friends: [Friend]) -> Bool {
  any index in 0..friends.size {
    friends[index].person == who and friends[index].spot() == spot
  }
}
