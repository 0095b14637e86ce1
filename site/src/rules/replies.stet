// What a reply does to its reader, and to those who are with them.
part of game

// Returns false if the reply couldn't be sent.
pub fn Game.reply(edit self, to: Size, reply: Reply) -> Bool {
  require to < @friends.size
  spec before = old @friends
  claim @friends.size == before.size
  claim result
    == (not old @is_over()
      and before[to].phone.bars > 0
      and not before[to].is_home()
      and (reply is not :stop(_) or before[to].goal is not none))
  claim if not result { identical(self, old self) }

  // It costs exactly one bar, and only to the friend that it's for.
  claim if result { @friends[to].phone.bars == before[to].phone.bars - 1 }
  claim every index in 0..before.size {
    index == to or identical(@friends[index].phone, before[index].phone)
  }

  // It's answered at once, and a Phone's claims say that the answer is about the same kind.
  claim if result { @friends[to].has_answered(reply, before[to]) }

  // Whoever is sent to a kind of landmark picks the nearest one that they can see.
  claim if result and reply is :send(kind) {
    every index in 0..before.size {
      if are_together(before[to], before[index]) { @friends[index].has_obeyed(kind, before[index]) }
    }
  }

  // A stop leaves its reader and their company waiting on solid marks, and ends no other walk.
  claim if result and reply is :stop(_) {
    every index in 0..before.size {
      if are_together(before[to], before[index]) {
        @friends[index].has_heeded_stop(before[index])
      } else {
        @friends[index].goal == before[index].goal
      }
    }
  }

  // No reply leaves a walker standing where the parade is, or is ever going to be.
  claim every index in 0..before.size {
    if before[index].goal is not none and @friends[index].goal is none {
      every second in @second..=@midnight {
        not @square.parade.occupies(@friends[index].spot(), second)
      }
    }
  }

  // Anyone else is left just as they were, unless the reader has joined them, and they've pooled
  // their clues. A question turns nobody from their goal.
  claim every index in 0..before.size {
    are_together(before[to], before[index])
      or identical(@friends[index], before[index])
      or (are_together(@friends[to], @friends[index])
        and is_in_touch(@friends[index], @friends)
        and @friends[index].has_only_learned(before[index]))
  }

  claim if reply is :ask(_) {
    every index in 0..before.size { @friends[index].goal == before[index].goal }
  }

  // All who are with the reader then share their marks, if one of their phones still works.
  claim if result { has_pooled(@friends[to], @friends) }

  // It takes no time, and moves nobody.
  claim @second == old @second and @midnight == old @midnight and identical(@square, old @square)
  claim every index in 0..before.size { identical(@friends[index].trail, before[index].trail) }

  if @is_over() or not @friends[to].can_be_told(reply) { return false }
  if reply is :stop(_) { @learn_from_hosts(to) }
  @deliver(to, reply)

  // They may have set off in step with a passer-by, or stopped where someone was waiting.
  @pool_clues(to)
  true
}

// Those who are with the reader go along with them, and what the answer gives away is true of all.
fn Game.deliver(edit self, to: Size, reply: Reply) {
  proved require to < @friends.size and @friends[to].can_be_reached()
  spec before = old @friends
  claim @friends.size == before.size and @second == old @second
  claim @friends[to].has_answered(reply, before[to])
    and @friends[to].phone.bars == before[to].phone.bars - 1
  claim every index in 0..before.size {
    has_gone_along(@friends[index], before[index], before[to], reply)
      and (index == to or identical(@friends[index].phone, before[index].phone))
  }

  is_with_reader = @friends.map(one => are_together(@friends[to], one))
  @friends[to].receive(reply)
  heard = @friends[to].latest_word()
  spec reader = @friends[to]
  for index in 0..@friends.size {
    invariant identical(@friends[to], reader)
    invariant every rest in index..before.size {
      rest == to or identical(@friends[rest], before[rest])
    }

    invariant every done in 0..index {
      has_gone_along(@friends[done], before[done], before[to], reply)
        and (done == to or identical(@friends[done].phone, before[done].phone))
    }

    if index != to and is_with_reader[index] { @friends[index].go_along(reply, heard) }
  }
}

// All that `reply` has to know of what its delivery does to one friend.
spec fn has_gone_along(after: Friend, before: Friend, reader: Friend, reply: Reply) -> Bool {
  if not are_together(reader, before) { return identical(after, before) }
  identical(after.trail, before.trail) and after.has_done_as_told(reply, before)
}
