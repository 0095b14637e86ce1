// One night in the square: all the friends, and the clock. Each of its other rules has a part.
import ./chatter
import ./friend { Friend }
import ./marks
import ./person { Person }
import ./phone { Reply }
import ./spot { Spot }
import ./square { Landmark, Square, reach }
import ./whereabouts { Knowledge }

part company, meeting, pooling, replies, speaking

pub data Start { person: Person, spot: Spot, bars: Size }

// `second` counts up from 0 to `midnight`.
pub type Game {
  pub readonly square: Square,
  pub readonly friends: List<Friend>,
  pub readonly second: Size = 0,
  pub readonly midnight: Size,
}
  claim @second <= @midnight
  // Everyone is in the square that's drawn, at the time that the clock shows.
  claim every one in @friends { identical(one.square, @square) and one.now() == @second }

pub fn Game.new(square: Square, starts: [Start], midnight: Size) -> Game {
  var friends = starts.map(start => Friend(start.person, square, start.spot, start.bars))
  if friends.size > 0 and not friends[0].is_home() { chatter.say_hello(edit friends[0]) }
  Game { square, friends, midnight }
}

pub fn Game.is_over(self) -> Bool { @second == @midnight }
pub fn Game.found_count(self) -> Size { @friends.count(one => one.is_home()) }

pub fn Game.reply_count(self) -> Int {
  @friends.sum(one => one.phone.starting_bars - one.phone.bars)
}

// Whether there's nobody left for the player to reply to.
pub fn Game.is_settled(self) -> Bool { not @friends.any(one => one.can_be_reached()) }

pub fn Game.tick(edit self) {
  claim @second == min(old @second + 1, @midnight) and @friends.size == old @friends.size
  claim @midnight == old @midnight and identical(@square, old @square)
  claim if old @is_over() { identical(self, old self) }
  claim every index in 0..@friends.size { is_unharmed(@friends[index], (old @friends)[index]) }
  claim every index in 0..@friends.size {
    (after, before) = (@friends[index], (old @friends)[index])
    keeps_their_word(after, before)
      and chatter.has_kept_the_record(after, before)
      and (old @is_over() or has_kept_their_path(after, before))
  }

  claim every index in 0..@friends.size {
    has_put_the_stranded_first(@friends[index], (old @friends)[index], old @friends)
  }

  // Whoever has been found has said so by the end of that second, if their phone works.
  claim old @is_over() or every one in @friends { chatter.has_told_if_found(one) }

  // Whoever says "Made it" is at their goal, and on the same stone as everyone that they name.
  claim every index in 0..@friends.size {
    (after, before) = (@friends[index], (old @friends)[index])
    if chatter.new_message(after, before) is some(sent) and sent.occasion is :arrived(company) {
      before.goal is some(goal)
        and goal.is_beside(after.spot())
        and every who in company { is_at(who, after.spot(), @friends) }
    }
  }

  // Whoever says that someone "is here" is on the same stone as them.
  claim every index in 0..@friends.size {
    (after, before) = (@friends[index], (old @friends)[index])
    if chatter.new_message(after, before) is some(sent) and sent.occasion is :joined(newcomers) {
      every who in newcomers { is_at(who, after.spot(), @friends) }
    }
  }

  // Whoever stops, other than at the player's fountain, does so on one of the marks that they had.
  claim every index in 0..@friends.size {
    (after, before) = (@friends[index], (old @friends)[index])
    if after.goal is none and not after.is_home() { before.marks.stones.has(after.spot()) }
  }

  // Friends who are together share their marks, if one of their phones works.
  claim old @is_over() or every one in @friends { has_pooled(one, @friends) }

  // The marks of a dead phone give nothing away, unless a working one is there to see.
  claim every index in 0..@friends.size {
    is_discreet(@friends[index], (old @friends)[index], @friends)
  }

  if @is_over() { return }
  @move_everyone()
  @share_the_news()
}

// What the mere passing of time may never do to someone.
pub spec fn is_unharmed(after: Friend, before: Friend) -> Bool {
  // It costs no battery, and a friend who has been found isn't lost again.
  after.phone.bars == before.phone.bars
    and (after.is_home() or not before.is_home())
    // Nobody forgets where they were sent until they're there, or have run into the player.
    and if before.goal is some(goal) {
      after.goal == goal or goal.is_beside(after.spot()) or after.is_home()
    } else {
      true
    }
}

// Someone who says that they're off to a kind of landmark picks the nearest one that they can see.
// Nobody else gets a new goal without a reply.
spec fn keeps_their_word(after: Friend, before: Friend) -> Bool {
  match chatter.announced(after, before) {
    some(kind) => after.is_heading_for_nearest(kind)
    none => after.goal is none or after.goal == before.goal
  }
}

// Their path so far stays as it was, and only someone who has a goal takes a step.
spec fn has_kept_their_path(after: Friend, before: Friend) -> Bool {
  after.trail == before.trail + [after.spot()]
    and (before.goal is not none or after.spot() == before.spot())
}

spec fn is_watched(spot: Spot, everyone: [Friend]) -> Bool {
  any index in 0..everyone.size {
    everyone[index].spot() == spot and everyone[index].can_be_reached()
  }
}

spec fn is_discreet(after: Friend, before: Friend, everyone: [Friend]) -> Bool {
  not before.phone.is_dead()
    or is_watched(after.spot(), everyone)
    or identical(after.marks, before.marks)
}
