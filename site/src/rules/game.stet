// One night in the square: the clock, and all the friends together.
import ./chatter
import ./friend { Friend }
import ./marks
import ./person { Person }
import ./phone { Reply }
import ./spot { Spot }
import ./square { Landmark, Square, reach }
import ./whereabouts { Knowledge }

// The first messages come in one after another, this many seconds apart.
const seconds_between_hellos = 4

pub data Start { person: Person, spot: Spot, bars: Size }

// `second` counts up from 0 to `midnight`.
pub type Game {
  pub readonly square: Square,
  pub readonly friends: List<Friend>,
  pub readonly second: Size = 0,
  pub readonly midnight: Size,
}
  claim @second <= @midnight
  // Everyone is in the square that's drawn, at the time that the clock shows.
  claim every one in @friends { identical(one.square, @square) and one.now() == @second }

pub fn Game.new(square: Square, starts: [Start], midnight: Size) -> Game {
  var friends = starts.map(start => Friend(start.person, square, start.spot, start.bars))
  if friends.size > 0 and not friends[0].is_home() { chatter.say_hello(edit friends[0]) }
  Game { square, friends, midnight }
}

pub fn Game.is_over(self) -> Bool { @second == @midnight }
pub fn Game.found_count(self) -> Size { @friends.count(one => one.is_home()) }

pub fn Game.reply_count(self) -> Int {
  @friends.sum(one => one.phone.starting_bars - one.phone.bars)
}

// Whether there's nobody left for the player to reply to.
pub fn Game.is_settled(self) -> Bool { not @friends.any(one => one.can_be_reached()) }

// Friends who have met hold on to each other. Being alike, they take the same steps from then on.
fn are_together(one: Friend, other: Friend) -> Bool {
  // The claims about a reply call this too, so they wouldn't notice a slip in it.
  claim result == (one.trail.last() == other.trail.last() and one.goal == other.goal)

  one.spot() == other.spot() and one.goal == other.goal
}

pub fn Game.company_of(self, one: Friend) -> List<Person> {
  claim every who: Person {
    result.has(who)
      == (who != one.person
        and any other in @friends { other.person == who and are_together(one, other) })
  }

  @friends
    .filter(other => other.person != one.person and are_together(one, other))
    .map(other => other.person)
}

// Those with dead phones whom `guide` might find, by going to one of these landmarks.
pub fn Game.fetchable_by(self, guide: Friend, landmarks: [Spot]) -> List<Person> {
  claim every who: Person {
    result.has(who) == any other in @friends {
      other.person == who
        and other.phone.bars == 0
        and not other.is_home()
        and not are_together(guide, other)
        and any mark in other.marks.stones {
          any spot in landmarks { mark.is_within(2, spot) }
        }
    }
  }

  @friends
    .filter(
      other => other.phone.is_dead() and not other.is_home() and not are_together(guide, other)
    )
    .filter(
      other => other.marks.stones.any(mark => landmarks.any(spot => mark.is_within(reach, spot)))
    )
    .map(other => other.person)
}

// Those who have just joined someone who was waiting, unless one of them can text it themselves.
fn Game.unheard_newcomers(self, host: Friend) -> List<Person> {
  claim every who in result { is_at(who, host.spot(), @friends) }
  claim if host.is_home() { result.is_empty() }

  if host.goal is not none or host.is_home() or host.has_just_moved() { return [] }
  newcomers = @friends.filter(other => are_together(host, other) and other.has_just_moved())
  if newcomers.all(other => other.phone.is_dead()) {
    newcomers.map(other => other.person)
  } else {
    []
  }
}

// Returns false if the reply couldn't be sent.
pub fn Game.reply(edit self, to: Size, reply: Reply) -> Bool {
  require to < @friends.size
  spec before = old @friends
  claim @friends.size == before.size
  claim result
    == (not old @is_over()
      and before[to].phone.bars > 0
      and not before[to].is_home()
      and (reply is not :stop(_) or before[to].goal is not none))
  claim if not result { identical(self, old self) }

  // It costs exactly one bar, and only to the friend that it's for.
  claim if result { @friends[to].phone.bars == before[to].phone.bars - 1 }
  claim every index in 0..before.size {
    index == to or identical(@friends[index].phone, before[index].phone)
  }

  // It's answered at once, and a Phone's claims say that the answer is about the same kind.
  claim if result { @friends[to].has_answered(reply, before[to]) }

  // Whoever is sent to a kind of landmark picks the nearest one that they can see.
  claim if result and reply is :send(kind) {
    every index in 0..before.size {
      if are_together(before[to], before[index]) { @friends[index].has_obeyed(kind, before[index]) }
    }
  }

  // A stop leaves its reader and their company waiting on solid marks, and ends no other walk.
  claim if result and reply is :stop(_) {
    every index in 0..before.size {
      if are_together(before[to], before[index]) {
        @friends[index].has_heeded_stop(before[index])
      } else {
        @friends[index].goal == before[index].goal
      }
    }
  }

  // No reply leaves a walker standing where the parade is, or is ever going to be.
  claim every index in 0..before.size {
    if before[index].goal is not none and @friends[index].goal is none {
      every second in @second..=@midnight {
        not @square.parade.occupies(@friends[index].spot(), second)
      }
    }
  }

  // Anyone else is left just as they were, unless the reader has joined them, and they've pooled
  // their clues. A question turns nobody from their goal.
  claim every index in 0..before.size {
    are_together(before[to], before[index])
      or identical(@friends[index], before[index])
      or (are_together(@friends[to], @friends[index])
        and is_in_touch(@friends[index], @friends)
        and @friends[index].has_only_learned(before[index]))
  }

  claim if reply is :ask(_) {
    every index in 0..before.size { @friends[index].goal == before[index].goal }
  }

  // All who are with the reader then share their marks, if one of their phones still works.
  claim if result { has_pooled(@friends[to], @friends) }

  // It takes no time, and moves nobody.
  claim @second == old @second and @midnight == old @midnight and identical(@square, old @square)
  claim every index in 0..before.size { identical(@friends[index].trail, before[index].trail) }

  if @is_over() or not @friends[to].can_be_told(reply) { return false }
  if reply is :stop(_) { @learn_from_hosts(to) }
  @deliver(to, reply)

  // They may have set off in step with a passer-by, or stopped where someone was waiting.
  @pool_clues(to)
  true
}

// Someone who stops where others are waiting joins them, so the answer's dots have to fit them too.
// As ever, that takes a phone that will still work.
fn Game.learn_from_hosts(edit self, to: Size) {
  require to < @friends.size
  spec before = old @friends
  claim @friends.size == before.size and @second == old @second
  claim @friends[to].has_only_learned(before[to])
  claim every index in 0..before.size { index == to or identical(@friends[index], before[index]) }

  reader = copy @friends[to]
  group = @friends.filter(
    other => other.spot() == reader.spot() and (other.goal is none or other.goal == reader.goal)
  )
  if group.sum(one => one.phone.bars) < 2 { return }
  var shared = reader.knowledge()
  for one in group {
    shared.whereabouts = shared.whereabouts.overlap(one.knowledge().whereabouts)
  }

  @friends[to].learn(shared)
}

// Those who are with the reader go along with them, and what the answer gives away is true of all.
fn Game.deliver(edit self, to: Size, reply: Reply) {
  proved require to < @friends.size and @friends[to].can_be_reached()
  spec before = old @friends
  claim @friends.size == before.size and @second == old @second
  claim @friends[to].has_answered(reply, before[to])
    and @friends[to].phone.bars == before[to].phone.bars - 1
  claim every index in 0..before.size {
    has_gone_along(@friends[index], before[index], before[to], reply)
      and (index == to or identical(@friends[index].phone, before[index].phone))
  }

  is_with_reader = @friends.map(one => are_together(@friends[to], one))
  @friends[to].receive(reply)
  heard = @friends[to].latest_word()
  spec reader = @friends[to]
  for index in 0..@friends.size {
    invariant identical(@friends[to], reader)
    invariant every rest in index..before.size {
      rest == to or identical(@friends[rest], before[rest])
    }

    invariant every done in 0..index {
      has_gone_along(@friends[done], before[done], before[to], reply)
        and (done == to or identical(@friends[done].phone, before[done].phone))
    }

    if index != to and is_with_reader[index] { @friends[index].go_along(reply, heard) }
  }
}

// All that `reply` has to know of what its delivery does to one friend.
spec fn has_gone_along(after: Friend, before: Friend, reader: Friend, reply: Reply) -> Bool {
  if not are_together(reader, before) { return identical(after, before) }
  identical(after.trail, before.trail) and after.has_done_as_told(reply, before)
}

// Whether they're lost, and they or someone with them has a phone that works.
fn is_in_touch(one: Friend, everyone: [Friend]) -> Bool {
  everyone.any(other => are_together(one, other) and other.can_be_reached())
}

// Whether they're lost, and no reply can reach them or anyone with them.
fn Game.is_stranded(self, one: Friend) -> Bool {
  not one.is_home() and not is_in_touch(one, @friends)
}

spec fn have_the_same_marks(one: Friend, other: Friend) -> Bool {
  one.marks.are_hollow == other.marks.are_hollow
    and every spot: Spot { one.marks.stones.has(spot) == other.marks.stones.has(spot) }
}

// Whether all who are with this friend have their marks, if a working phone is among them.
spec fn has_pooled(one: Friend, everyone: [Friend]) -> Bool {
  not is_in_touch(one, everyone) or every other in everyone {
    if are_together(one, other) { have_the_same_marks(one, other) }
  }
}

// What's known of each of those who are together is true of them all.
fn Game.knowledge_of_group(self, member: Size) -> Knowledge {
  require member < @friends.size
  claim result.fits(@friends[member].spot(), @friends[member].goal)
  claim is_common_to(result, @friends[member], @friends)

  var shared = @friends[member].knowledge()
  for index, other in @friends {
    invariant every spot: Spot {
      shared.goals.has(spot)
        == (@friends[member].could_be_going_to(spot) and every done in 0..index {
          if are_together(@friends[member], @friends[done]) {
            @friends[done].could_be_going_to(spot)
          }
        })
    }

    invariant if @friends[member].goal is none and not @friends[member].is_home() {
      every spot: Spot {
        shared.whereabouts.allows(spot, @square, false)
          == (@friends[member].marks.stones.has(spot) and every done in 0..index {
            if are_together(@friends[member], @friends[done]) {
              @friends[done].marks.stones.has(spot)
            }
          })
      }
    }

    if are_together(@friends[member], other) { shared = shared.overlap(other.knowledge()) }
  }

  shared
}

// Whether `shared` has just the landmarks, and the solid marks, that all with this friend have.
spec fn is_common_to(shared: Knowledge, one: Friend, everyone: [Friend]) -> Bool {
  every spot: Spot {
    shared.goals.has(spot) == (every other in everyone {
      if are_together(one, other) { other.could_be_going_to(spot) }
    })
      and if one.goal is none and not one.is_home() {
        shared.whereabouts.allows(spot, one.square, false) == (every other in everyone {
          if are_together(one, other) { other.marks.stones.has(spot) }
        })
      } else {
        true
      }
  }
}

// It takes a working phone to tell that friends are together.
fn Game.pool_clues(edit self, member: Size) {
  require member < @friends.size
  spec before = old @friends
  claim @friends.size == before.size and @second == old @second
  claim every index in 0..before.size { @friends[index].has_only_learned(before[index]) }
  claim every index in 0..before.size {
    (are_together(before[member], before[index]) and is_in_touch(before[member], before))
      or identical(@friends[index], before[index])
  }

  claim has_pooled(@friends[member], @friends)
  claim every index in 0..before.size {
    before[index].marks.are_hollow or not @friends[index].marks.are_hollow
  }

  // Friends who are waiting are left with just the stones that all of them had.
  claim if is_in_touch(before[member], before) and before[member].goal is none {
    every spot: Spot {
      @friends[member].marks.stones.has(spot) == every other in before {
        if are_together(before[member], other) { other.marks.stones.has(spot) }
      }
    }
  }

  is_in_group = @friends.map(one => are_together(@friends[member], one))
  if is_in_group.count(is_in => is_in) < 2 or not is_in_touch(@friends[member], @friends) { return }
  shared = @knowledge_of_group(member)
  for index in 0..@friends.size {
    invariant every rest in index..before.size { identical(@friends[rest], before[rest]) }
    invariant every done in 0..index {
      @friends[done].has_only_learned(before[done])
        and if is_in_group[done] {
          @friends[done].has_learned(shared, before[done])
        } else {
          identical(@friends[done], before[done])
        }
    }

    if is_in_group[index] { @friends[index].learn(shared) }
  }

  // Nothing in `shared` is new to any of them, so it's all that each is left with.
  prove every index in 0..before.size {
    if is_in_group[index] and before[member].goal is none {
      every spot: Spot {
        @friends[index].marks.stones.has(spot) == shared.whereabouts.allows(spot, @square, false)
      }
    }
  }

  prove every index in 0..before.size {
    if is_in_group[index] {
      every goal in shared.goals { before[index].could_be_going_to(goal) }
    }
  }

  prove every index in 0..before.size {
    if is_in_group[index] and before[member].goal is not none {
      every spot: Spot {
        @friends[index].marks.stones.has(spot) == marks.is_round(spot, shared.goals, @square)
      }
    }
  }
}

fn Game.pool_everyones_clues(edit self) {
  spec before = old @friends
  claim @friends.size == before.size and @second == old @second
  claim every index in 0..before.size { @friends[index].has_only_learned(before[index]) }
  claim every index in 0..before.size {
    is_in_touch(before[index], before) or identical(@friends[index], before[index])
  }

  claim every one in @friends { has_pooled(one, @friends) }

  for index in 0..@friends.size {
    invariant every any_one in 0..before.size {
      @friends[any_one].has_only_learned(before[any_one])
        and (is_in_touch(before[any_one], before) or identical(@friends[any_one], before[any_one]))
    }

    invariant every done in 0..index { has_pooled(@friends[done], @friends) }

    @pool_clues(index)
  }
}

// What the mere passing of time may never do to someone.
pub spec fn is_unharmed(after: Friend, before: Friend) -> Bool {
  // It costs no battery, and a friend who has been found isn't lost again.
  after.phone.bars == before.phone.bars
    and (after.is_home() or not before.is_home())
    // Nobody forgets where they were sent until they're there, or have run into the player.
    and if before.goal is some(goal) {
      after.goal == goal or goal.is_beside(after.spot()) or after.is_home()
    } else {
      true
    }
}

// Someone who says that they're off to a kind of landmark picks the nearest one that they can see.
// Nobody else gets a new goal without a reply.
spec fn keeps_their_word(after: Friend, before: Friend) -> Bool {
  match chatter.announced(after, before) {
    some(kind) => after.is_heading_for_nearest(kind)
    none => after.goal is none or after.goal == before.goal
  }
}

// Their path so far stays as it was, and only someone who has a goal takes a step.
spec fn has_kept_their_path(after: Friend, before: Friend) -> Bool {
  after.trail == before.trail + [after.spot()]
    and (before.goal is not none or after.spot() == before.spot())
}

spec fn is_at(who: Person, spot: Spot, friends: [Friend]) -> Bool {
  any index in 0..friends.size {
    friends[index].person == who and friends[index].spot() == spot
  }
}

spec fn is_stranded_at(landmark: Landmark, one: Friend, everyone: [Friend]) -> Bool {
  one.goal is none
    and landmark.is_beside(one.spot())
    and not one.is_home()
    and every other in everyone {
      if other.spot() == one.spot() and other.goal is none { other.phone.bars == 0 }
    }
}

// A walk to a landmark where anyone is stranded ends with one of them, or with the player.
// `everyone` is as they were a second ago.
spec fn has_put_the_stranded_first(after: Friend, before: Friend, everyone: [Friend]) -> Bool {
  goal = before.goal else return true
  after.goal == goal
    or after.is_home()
    or (every other in everyone { not is_stranded_at(goal, other, everyone) })
    or any other in everyone {
      is_stranded_at(goal, other, everyone) and other.spot() == after.spot()
    }
}

pub fn Game.tick(edit self) {
  claim @second == min(old @second + 1, @midnight) and @friends.size == old @friends.size
  claim @midnight == old @midnight and identical(@square, old @square)
  claim if old @is_over() { identical(self, old self) }
  claim every index in 0..@friends.size { is_unharmed(@friends[index], (old @friends)[index]) }
  claim every index in 0..@friends.size {
    (after, before) = (@friends[index], (old @friends)[index])
    keeps_their_word(after, before)
      and chatter.has_kept_the_record(after, before)
      and (old @is_over() or has_kept_their_path(after, before))
  }

  claim every index in 0..@friends.size {
    has_put_the_stranded_first(@friends[index], (old @friends)[index], old @friends)
  }

  // Whoever has been found has said so by the end of that second, if their phone works.
  claim old @is_over() or every one in @friends { chatter.has_told_if_found(one) }

  // Whoever says "Made it" is at their goal, and on the same stone as everyone that they name.
  claim every index in 0..@friends.size {
    (after, before) = (@friends[index], (old @friends)[index])
    if chatter.new_message(after, before) is some(sent) and sent.occasion is :arrived(company) {
      before.goal is some(goal)
        and goal.is_beside(after.spot())
        and every who in company { is_at(who, after.spot(), @friends) }
    }
  }

  // Whoever says that someone "is here" is on the same stone as them.
  claim every index in 0..@friends.size {
    (after, before) = (@friends[index], (old @friends)[index])
    if chatter.new_message(after, before) is some(sent) and sent.occasion is :joined(newcomers) {
      every who in newcomers { is_at(who, after.spot(), @friends) }
    }
  }

  // Whoever stops, other than at the player's fountain, does so on one of the marks that they had.
  claim every index in 0..@friends.size {
    (after, before) = (@friends[index], (old @friends)[index])
    if after.goal is none and not after.is_home() { before.marks.stones.has(after.spot()) }
  }

  // Friends who are together share their marks, if one of their phones works.
  claim old @is_over() or every one in @friends { has_pooled(one, @friends) }

  // The marks of a dead phone give nothing away, unless a working one is there to see.
  claim every index in 0..@friends.size {
    is_discreet(@friends[index], (old @friends)[index], @friends)
  }

  if @is_over() { return }
  @move_everyone()
  @share_the_news()
}

spec fn is_watched(spot: Spot, everyone: [Friend]) -> Bool {
  any index in 0..everyone.size {
    everyone[index].spot() == spot and everyone[index].can_be_reached()
  }
}

spec fn is_discreet(after: Friend, before: Friend, everyone: [Friend]) -> Bool {
  not before.phone.is_dead()
    or is_watched(after.spot(), everyone)
    or identical(after.marks, before.marks)
}

// Those who have just met pool first, so that their messages' dots fit the whole group.
fn Game.share_the_news(edit self) {
  spec moved = old @friends
  claim @second == old @second and @friends.size == moved.size
  claim every index in 0..moved.size { has_spoken_truly(@friends[index], moved[index], moved) }
  claim every index in 0..moved.size { is_discreet(@friends[index], moved[index], @friends) }
  claim every one in @friends { has_pooled(one, @friends) }

  @pool_everyones_clues()
  spec pooled = @friends
  @let_everyone_speak()
  spec spoken = @friends
  @pool_everyones_clues()

  prove every index in 0..moved.size {
    pooled[index].person == moved[index].person and pooled[index].spot() == moved[index].spot()
  }

  prove every who: Person {
    every spot: Spot {
      if is_at(who, spot, pooled) { is_at(who, spot, moved) }
    }
  }

  prove every index in 0..moved.size {
    @friends[index].spot() == moved[index].spot()
      and spoken[index].spot() == moved[index].spot()
      and @friends[index].can_be_reached() == moved[index].can_be_reached()
      and @friends[index].can_be_reached() == spoken[index].can_be_reached()
  }
}

fn Game.let_everyone_speak(edit self) {
  spec moved = old @friends
  claim @second == old @second and @friends.size == moved.size
  claim every index in 0..moved.size { has_spoken_truly(@friends[index], moved[index], moved) }
  claim every index in 0..moved.size {
    not moved[index].phone.is_dead() or identical(@friends[index], moved[index])
  }

  newcomers = @friends.map(one => @unheard_newcomers(one))
  for index in 0..@friends.size {
    invariant every done in 0..index { has_spoken_truly(@friends[done], moved[done], moved) }
    invariant every rest in index..moved.size { identical(@friends[rest], moved[rest]) }

    if @second == index * seconds_between_hellos and not @friends[index].is_home() {
      chatter.say_hello(edit @friends[index])
    } else if not newcomers[index].is_empty() {
      chatter.welcome(edit @friends[index], newcomers[index])
    } else {
      company = @company_of(@friends[index])
      prove every who in company { is_at(who, moved[index].spot(), moved) }
      chatter.speak_up(edit @friends[index], company)
    }
  }
}

// All that `tick` has to know of one friend's turn to speak.
spec fn has_spoken_truly(after: Friend, before: Friend, everyone: [Friend]) -> Bool {
  chatter.has_only_texted(after, before)
    and chatter.has_kept_the_record(after, before)
    and chatter.has_told_if_found(after)
    and match chatter.announced(after, before) {
      some(kind) => after.is_heading_for_nearest(kind)
      none => after.goal == before.goal
    }
    and match chatter.new_message(after, before)?.occasion {
      some(:arrived(company)) => before.has_just_stopped()
        and every who in company { is_at(who, before.spot(), everyone) }
      some(:joined(newcomers)) => every who in newcomers { is_at(who, before.spot(), everyone) }
      else => true
    }
}

// They move one at a time, so that of two who reach a landmark at once, the second joins the first.
fn Game.move_everyone(edit self) {
  require @second < @midnight
  claim @second == old @second + 1 and @midnight == old @midnight
  claim @friends.size == old @friends.size
  claim every index in 0..@friends.size { is_unharmed(@friends[index], (old @friends)[index]) }
  claim every index in 0..@friends.size {
    (after, before) = (@friends[index], (old @friends)[index])
    identical(after.phone, before.phone)
      and (not before.phone.is_dead() or identical(after.marks, before.marks))
      and (after.goal is none or after.goal == before.goal)
      and has_kept_their_path(after, before)
  }

  claim every index in 0..@friends.size {
    has_put_the_stranded_first(@friends[index], (old @friends)[index], old @friends)
  }

  // These come first, since anyone else who's waiting can be sent on by a reply.
  stranded = @friends.filter(one => one.goal is none and @is_stranded(one)).map(one => one.spot())
  spec start = @friends
  prove every goal: Landmark {
    every other in start {
      if is_stranded_at(goal, other, start) { stranded.has(other.spot()) }
    }
  }

  prove every goal: Landmark {
    every spot in stranded {
      if goal.is_beside(spot) {
        any other in start { is_stranded_at(goal, other, start) and other.spot() == spot }
      }
    }
  }

  // Those who are together all go by what the first of them saw, so that they take the same step.
  var seen = Map<(Spot, Landmark?), List<Spot>>()
  for index in 0..@friends.size {
    invariant every rest in index..start.size { identical(@friends[rest], start[rest]) }
    invariant every done in 0..index {
      has_put_the_stranded_first(@friends[done], start[done], start)
    }

    waiting = @friends.filter(one => one.goal is none).map(one => one.spot())
    group = (@friends[index].spot(), @friends[index].goal)
    @friends[index].advance(copy stranded + seen.get_or_insert(group, waiting))
  }

  @second += 1
}
