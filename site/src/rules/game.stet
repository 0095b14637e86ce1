// One night in the square: the clock, and all the friends together.
import ./chatter
import ./friend { Friend }
import ./person { Person }
import ./phone { Reply }
import ./spot { Spot }
import ./square { Landmark, Square, reach }

// The first messages come in one after another, this many seconds apart.
const seconds_between_hellos = 4

pub data Start { person: Person, spot: Spot, bars: Size }

// `second` counts up from 0 to `midnight`.
pub type Game {
  pub readonly square: Square,
  pub readonly friends: List<Friend>,
  pub readonly second: Size = 0,
  pub readonly midnight: Size,
}
  claim @second <= @midnight
  // Everyone is in the square that's drawn, at the time that the clock shows.
  claim every one in @friends { identical(one.square, @square) and one.now() == @second }

pub fn Game.new(square: Square, starts: [Start], midnight: Size) -> Game {
  var friends = starts.map(start => Friend(start.person, square, start.spot, start.bars))
  if friends.size > 0 { chatter.say_hello(edit friends[0]) }
  Game { square, friends, midnight }
}

pub fn Game.is_over(self) -> Bool { @second == @midnight }
pub fn Game.found_count(self) -> Size { @friends.count(one => one.is_home()) }

pub fn Game.reply_count(self) -> Int {
  @friends.sum(one => one.phone.starting_bars - one.phone.bars)
}

// Whether there's nobody left for the player to reply to.
pub fn Game.is_settled(self) -> Bool { not @friends.any(one => one.can_be_reached()) }

// Friends who have met hold on to each other. Being alike, they take the same steps from then on.
fn are_together(one: Friend, other: Friend) -> Bool {
  // The claims about a reply call this too, so they wouldn't notice a slip in it.
  claim result == (one.trail.last() == other.trail.last() and one.goal == other.goal)

  one.spot() == other.spot() and one.goal == other.goal
}

pub fn Game.company_of(self, one: Friend) -> List<Person> {
  claim every who: Person {
    result.has(who)
      == (who != one.person
        and any other in @friends { other.person == who and are_together(one, other) })
  }

  @friends
    .filter(other => other.person != one.person and are_together(one, other))
    .map(other => other.person)
}

// Those with dead phones whom `guide` might find, by going to one of these landmarks.
pub fn Game.fetchable_by(self, guide: Friend, landmarks: [Spot]) -> List<Person> {
  claim every who: Person {
    result.has(who) == any other in @friends {
      other.person == who
        and other.phone.bars == 0
        and not other.is_home()
        and not are_together(guide, other)
        and any mark in other.marks.stones {
          any spot in landmarks { mark.is_within(2, spot) }
        }
    }
  }

  @friends
    .filter(
      other => other.phone.is_dead() and not other.is_home() and not are_together(guide, other)
    )
    .filter(
      other => other.marks.stones.any(mark => landmarks.any(spot => mark.is_within(reach, spot)))
    )
    .map(other => other.person)
}

// Those who have just joined someone who was waiting, unless one of them can text it themselves.
fn Game.unheard_newcomers(self, host: Friend) -> List<Person> {
  claim every who in result { is_at(who, host.spot(), @friends) }

  if host.goal is not none or host.is_home() or host.has_just_moved() { return [] }
  newcomers = @friends.filter(other => are_together(host, other) and other.has_just_moved())
  if newcomers.all(other => other.phone.is_dead()) {
    newcomers.map(other => other.person)
  } else {
    []
  }
}

// Returns false if the reply couldn't be sent.
pub fn Game.reply(edit self, to: Size, reply: Reply) -> Bool {
  require to < @friends.size
  spec before = old @friends
  claim @friends.size == before.size
  claim result == (not old @is_over() and before[to].phone.bars > 0 and not before[to].is_home())
  claim if not result { identical(self, old self) }

  // It costs exactly one bar, and only to the friend that it's for.
  claim if result { @friends[to].phone.bars == before[to].phone.bars - 1 }
  claim every index in 0..before.size {
    index == to or identical(@friends[index].phone, before[index].phone)
  }

  // It's answered at once, and a Phone's claims say that the answer is about the same kind.
  claim if result { @friends[to].has_answered(reply, before[to]) }

  // Whoever is sent to a kind of landmark picks the nearest one that they can see.
  claim if result and reply is :send(kind) {
    every index in 0..before.size {
      if are_together(before[to], before[index]) { @friends[index].has_obeyed(kind, before[index]) }
    }
  }

  // Anyone else is left just as they were, unless the reader has fallen in step with them. A
  // question turns nobody from their goal.
  claim every index in 0..before.size {
    are_together(before[to], before[index])
      or identical(@friends[index], before[index])
      or (are_together(@friends[to], @friends[index])
        and @friends[index].goal == before[index].goal)
  }

  claim if reply is :ask(_) {
    every index in 0..before.size { @friends[index].goal == before[index].goal }
  }

  // It takes no time, and moves nobody.
  claim @second == old @second and @midnight == old @midnight and identical(@square, old @square)
  claim every index in 0..before.size { identical(@friends[index].trail, before[index].trail) }

  if @is_over() or not @friends[to].can_be_reached() { return false }
  company = @group_of(to).filter(index => index != to)
  @friends[to].receive(reply)
  heard = @friends[to].latest_word()
  for index in company {
    if reply is :send(kind) { @friends[index].head_for(kind) }
    @friends[index].learn(heard)
  }

  // They may have set off in step with someone who was passing over their stone.
  @pool_clues(to)
  true
}

// The places in the list of a friend and of all who are with them.
fn Game.group_of(self, member: Size) -> List<Size> {
  List
    .filled_by(@friends.size, index => Size(index))
    .filter(index => are_together(@friends[member], @friends[index]))
}

// What's known of each of a group is true of them all, but it takes a working phone to tell of it.
fn Game.pool_clues(edit self, member: Size) {
  group = @group_of(member)
  if group.size < 2 or not group.any(index => @friends[index].can_be_reached()) { return }
  var shared = @friends[member].knowledge()
  for index in group { shared = shared.overlap(@friends[index].knowledge()) }
  for index in group { @friends[index].learn(shared) }
}

fn Game.pool_everyones_clues(edit self) {
  for index in 0..@friends.size { @pool_clues(index) }
}

// What the mere passing of time may never do to someone.
pub spec fn is_unharmed(after: Friend, before: Friend) -> Bool {
  // It costs no battery, and a friend who has been found isn't lost again.
  after.phone.bars == before.phone.bars
    and (after.is_home() or not before.is_home())
    // Nobody forgets where they were sent until they're there, or have run into the player.
    and if before.goal is some(goal) {
      after.goal == goal or goal.is_beside(after.spot()) or after.is_home()
    } else {
      true
    }
}

// Someone who says that they're off to a kind of landmark picks the nearest one that they can see.
// Nobody else gets a new goal without a reply.
spec fn keeps_their_word(after: Friend, before: Friend) -> Bool {
  match chatter.announced(after, before) {
    some(kind) => after.is_heading_for_nearest(kind)
    none => after.goal is none or after.goal == before.goal
  }
}

// Their path so far stays as it was, and only someone who has a goal takes a step.
spec fn has_kept_their_path(after: Friend, before: Friend) -> Bool {
  after.trail == before.trail + [after.spot()]
    and (before.goal is not none or after.spot() == before.spot())
}

spec fn is_at(who: Person, spot: Spot, friends: [Friend]) -> Bool {
  any index in 0..friends.size {
    friends[index].person == who and friends[index].spot() == spot
  }
}

pub fn Game.tick(edit self) {
  claim @second == min(old @second + 1, @midnight) and @friends.size == old @friends.size
  claim @midnight == old @midnight and identical(@square, old @square)
  claim if old @is_over() { identical(self, old self) }
  claim every index in 0..@friends.size { is_unharmed(@friends[index], (old @friends)[index]) }
  claim every index in 0..@friends.size {
    (after, before) = (@friends[index], (old @friends)[index])
    keeps_their_word(after, before)
      and chatter.has_kept_the_record(after, before)
      and (old @is_over() or has_kept_their_path(after, before))
  }

  // Whoever says "Made it" is at their goal, and on the same stone as everyone that they name.
  claim every index in 0..@friends.size {
    (after, before) = (@friends[index], (old @friends)[index])
    if chatter.new_message(after, before) is some(sent) and sent.occasion is :arrived(company) {
      before.goal is some(goal)
        and goal.is_beside(after.spot())
        and every who in company { is_at(who, after.spot(), @friends) }
    }
  }

  // Whoever says that someone "is here" is on the same stone as them.
  claim every index in 0..@friends.size {
    (after, before) = (@friends[index], (old @friends)[index])
    if chatter.new_message(after, before) is some(sent) and sent.occasion is :joined(newcomers) {
      every who in newcomers { is_at(who, after.spot(), @friends) }
    }
  }

  if @is_over() { return }
  @move_everyone()

  // Those who have just met pool first, so that their messages' dots fit the whole group.
  @pool_everyones_clues()
  @let_everyone_speak()
  @pool_everyones_clues()
}

fn Game.let_everyone_speak(edit self) {
  spec moved = old @friends
  claim @second == old @second and @friends.size == moved.size
  claim every index in 0..moved.size { has_spoken_truly(@friends[index], moved[index], moved) }

  for index in 0..@friends.size {
    invariant every done in 0..index { has_spoken_truly(@friends[done], moved[done], moved) }
    invariant every rest in index..moved.size { identical(@friends[rest], moved[rest]) }

    newcomers = @unheard_newcomers(@friends[index])
    if @second == index * seconds_between_hellos {
      chatter.say_hello(edit @friends[index])
    } else if not newcomers.is_empty() {
      chatter.welcome(edit @friends[index], newcomers)
    } else {
      company = @company_of(@friends[index])
      prove every who in company { is_at(who, moved[index].spot(), moved) }
      chatter.speak_up(edit @friends[index], company)
    }
  }
}

// All that `tick` has to know of one friend's turn to speak.
spec fn has_spoken_truly(after: Friend, before: Friend, everyone: [Friend]) -> Bool {
  chatter.has_only_texted(after, before)
    and chatter.has_kept_the_record(after, before)
    and match chatter.announced(after, before) {
      some(kind) => after.is_heading_for_nearest(kind)
      none => after.goal == before.goal
    }
    and match chatter.new_message(after, before)?.occasion {
      some(:arrived(company)) => before.has_just_stopped()
        and every who in company { is_at(who, before.spot(), everyone) }
      some(:joined(newcomers)) => every who in newcomers { is_at(who, before.spot(), everyone) }
      else => true
    }
}

// They move one at a time, so that of two who reach a landmark at once, the second joins the first.
fn Game.move_everyone(edit self) {
  require @second < @midnight
  claim @second == old @second + 1 and @midnight == old @midnight
  claim @friends.size == old @friends.size
  claim every index in 0..@friends.size { is_unharmed(@friends[index], (old @friends)[index]) }
  claim every index in 0..@friends.size {
    (after, before) = (@friends[index], (old @friends)[index])
    identical(after.phone, before.phone)
      and (after.goal is none or after.goal == before.goal)
      and has_kept_their_path(after, before)
  }

  // Those who are together all go by what the first of them saw, so that they take the same step.
  var seen = Map<(Spot, Landmark?), List<Spot>>()
  for index in 0..@friends.size {
    waiting = @friends.filter(one => one.goal is none).map(one => one.spot())
    group = (@friends[index].spot(), @friends[index].goal)
    @friends[index].advance(seen.get_or_insert(group, waiting))
  }

  @second += 1
}
