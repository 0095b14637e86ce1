// One lost friend. Only this file can move a friend or send from their phone, so the claims here
// cover everything that they ever do.
import ./clue { Clue, all_true }
import ./marks { Marks }
import ./parade { avenue }
import ./person { Person }
import ./phone { Message, Occasion, Phone, Reply }
import ./spot { Spot, rows }
import ./square { Kind, Landmark, Square, reach }
import ./walk { is_open, step_toward }
import ./whereabouts { Knowledge, Status, Whereabouts }

// `trail` has where they were at each second so far, and `goal` is where they're going. `known` and
// `possible_goals` are as much of that as their messages and their companions' have given away, and
// `marks` is what the map shows of it. `walked` has, for each second, how many seconds they had
// spent on the way to a goal by then.
pub type Friend {
  pub readonly person: Person,
  pub readonly square: Square,
  pub readonly trail: List<Spot>,
  pub readonly goal: Landmark? = none,
  pub readonly phone: Phone,
  pub readonly marks: Marks,
  known: Whereabouts,
  possible_goals: List<Spot> = [],
  walked: List<Int> = [0],
}
  claim @trail.size > 0
  claim @walked.size == @trail.size
  // Every message is true of where its sender was when it was sent.
  claim every message in @phone.messages {
    message.second < @trail.size
      and all_true(message.clues, @square, @trail[message.second], message.second)
  }
  // It says that they've found the player just if it's sent from the player's fountain.
  claim every message in @phone.messages {
    (message.occasion == :found_you) == @square.is_home(@trail[message.second])
  }
  // What's worked out from the messages never rules out the truth.
  claim @known.includes(@trail[@trail.size - 1])
  claim if @goal is some(goal) { @possible_goals.has(goal.spot) }
  claim every message in @phone.messages { message.bright_dots.has(@trail[message.second]) }
  // Nor does it keep a place from which the message would be false.
  claim every message in @phone.messages {
    every spot in message.bright_dots { all_true(message.clues, @square, spot, message.second) }
  }
  // Nor one that's on a landmark, or at the player's fountain for someone who was still lost.
  claim every message in @phone.messages {
    every spot in message.bright_dots {
      is_open(spot, @square) and @square.is_home(spot) == @square.is_home(@trail[message.second])
    }
  }
  // Nor one that they had no time to walk to, from the places that any earlier message left.
  claim every later in 0..@phone.messages.size {
    every earlier in 0..later {
      follows(@phone.messages[later], @phone.messages[earlier], @walked)
    }
  }
  claim every message in @phone.messages {
    @phone.is_dead()
      or @known.follows_from(
        message.bright_dots,
        @walked[@trail.size - 1] - @walked[message.second],
      )
  }
  // Someone who's lost and has stopped is on one of their marks.
  claim @goal is not none
    or @square.is_home(@trail[@trail.size - 1])
    or @marks.stones.has(@trail[@trail.size - 1])
  // On the way, their marks are hollow, and go round the landmarks that could have been picked.
  claim if @goal is not none {
    @marks.are_hollow and every spot: Spot {
      @marks.stones.has(spot) == marks.is_round(spot, @possible_goals, @square)
    }
  }
  // While their phone works, the marks are solid as soon as they stop, and show all that's known.
  claim if @goal is none and not @phone.is_dead() and not @square.is_home(@trail[@trail.size - 1]) {
    not @marks.are_hollow and every spot: Spot {
      @marks.stones.has(spot) == @known.allows(spot, @square, :lost)
    }
  }
  // No mark is on a landmark, or at the player's fountain.
  claim every spot in @marks.stones { is_open(spot, @square) and not @square.is_home(spot) }
  // The path that's shown at midnight has no jumps in it.
  claim every second in 1..@trail.size { @trail[second - 1].touches(@trail[second]) }
  // Nor does it go through a landmark, or the parade.
  claim every spot in @trail { is_open(spot, @square) }
  claim every second in 1..@trail.size {
    @square.parade.allows_step(@trail[second - 1], @trail[second], second)
  }

spec fn follows(later: Message, earlier: Message, walked: [Int]) -> Bool {
  steps = walked[later.second] - walked[earlier.second]
  every dot in later.bright_dots { whereabouts.can_reach(dot, earlier.bright_dots, steps) }
}

// How many of the seconds between these two they spent on the way to a goal.
pub spec fn Friend.seconds_walked(self, from: Size, until: Size) -> Int {
  @walked[until] - @walked[from]
}

pub fn Friend.new(person: Person, square: Square, start: Spot, bars: Size) -> Friend {
  require is_open(start, square)

  known = whereabouts.anywhere()
  Friend {
    person,
    square,
    trail: [start],
    phone: Phone(bars),
    marks: marks.solid(known, square),
    known,
  }
}

pub fn Friend.now(self) -> Size { @trail.size - 1 }
pub fn Friend.spot(self) -> Spot { @trail[@now()] }
pub fn Friend.is_home(self) -> Bool { @square.is_home(@spot()) }

fn Friend.status(self) -> Status {
  if @is_home() { :found } else { :lost }
}

pub fn Friend.can_be_reached(self) -> Bool { not @phone.is_dead() and not @is_home() }
pub fn Friend.has_just_moved(self) -> Bool { @now() > 0 and @trail[@now() - 1] != @spot() }

pub fn Friend.is_in_parades_way(self) -> Bool { @square.parade.is_due_at(@spot(), @now()) }

// Only someone who's on the way can be told to stop.
pub fn Friend.can_be_told(self, reply: Reply) -> Bool {
  @can_be_reached() and (reply is not :stop(_) or @goal is not none)
}

pub fn Friend.has_marks(self) -> Bool {
  not @phone.messages.is_empty() and not @is_home() and not @marks.stones.is_empty()
}

// All that they've said since they last moved.
pub fn Friend.clues_from_here(self) -> List<Clue> {
  @phone.messages
    .filter(message => @stood_still_since(message.second))
    .flat_map(message => message.clues)
}

// Whether they're still standing where they sent the message at `index` from.
pub fn Friend.has_stayed_since(self, index: Size) -> Bool {
  @goal is none and @stood_still_since(@phone.messages[index].second)
}

fn Friend.stood_still_since(self, second: Size) -> Bool {
  @trail[second..].all(spot => spot == @spot())
}

// Sets their goal and what's known of them, and brings the marks up to date. It's the only place
// where marks change, so all that the player hears of them comes through here.
fn Friend.make_known(edit self, goal: Landmark?, take known: Whereabouts, take goals: List<Spot>) {
  proved require known.includes(@spot())
  proved require if goal is some(picked) { goals.has(picked.spot) }
  proved require @phone.is_dead() or every spot: Spot {
    if known.includes(spot) { @known.includes(spot) }
  }

  // Hollow marks go by the goals alone, so they needn't be made again at each step of a walk.
  if goal is none {
    @marks = marks.solid(known, @square)
  } else if @goal is none or goals != @possible_goals {
    @marks = marks.hollow(goals, @square)
  }

  (@goal, @known, @possible_goals) = (goal, known, goals)
}

pub fn Friend.say(edit self, occasion: Occasion, clues: List<Clue>) {
  proved require all_true(clues, @square, @spot(), @now())
  proved require occasion.is_backed_by(clues)
  proved require (occasion == :found_you) == @is_home()

  // Its bright dots are just the places that were still possible, and from which it's true.
  claim if @phone.messages.get(old @phone.messages.size) is some(sent) {
    every spot: Spot {
      sent.bright_dots.has(spot)
        == ((old @known).allows(spot, @square, @status())
          and all_true(clues, @square, spot, @now()))
    }
  }

  // What nobody hears narrows nothing.
  if @phone.is_dead() { return }
  bright_dots = @known.given(clues, @square, @now(), @status())

  // Without this, the prover needs a long search to see that the dots follow from earlier ones.
  prove every dot in bright_dots { @known.includes(dot) }
  @make_known(@goal, Whereabouts { places: bright_dots }, @possible_goals)
  @phone.send(Message { second: @now(), occasion, clues, bright_dots })
}

// Someone who can't see any carries on as they were.
pub fn Friend.head_for(edit self, kind: Kind) {
  claim if @square.can_see_any(@spot(), kind, @now()) {
    @possible_goals == (old @known).destinations(kind, @square, @now(), @status())
  } else {
    identical(self, old self)
  }

  now = @now()
  nearest = @square.nearest_seen(@spot(), kind, now) else return
  @make_known(nearest, @known, @known.destinations(kind, @square, now, @status()))
}

// Someone who's waiting never moves, so anyone who's in the parade's way has to carry on.
fn Friend.stop(edit self) {
  claim @has_heeded_stop(old self)
  claim if @is_in_parades_way() { identical(self, old self) }

  if not @is_in_parades_way() { @make_known(none, @known, @possible_goals) }
}

// What they bring to a group. A dead phone brings only its marks, since `known` goes by how long
// its owner walked, which nobody was told. Hollow marks don't say how far along the way anyone is.
pub fn Friend.knowledge(self) -> Knowledge {
  claim result.fits(@spot(), @goal)
  claim every spot: Spot { result.goals.has(spot) == @could_be_going_to(spot) }
  claim if @goal is none and not @is_home() {
    every spot: Spot {
      result.whereabouts.allows(spot, @square, :lost) == @marks.stones.has(spot)
    }
  }

  told = if not @phone.is_dead() or @is_home() {
    @known
  } else if @goal is none {
    Whereabouts { places: @marks.stones }
  } else {
    whereabouts.anywhere()
  }

  Knowledge { whereabouts: told, goals: @possible_goals }
}

// What they've just told those who are with them, even if it took their last bar.
pub fn Friend.latest_word(self) -> Knowledge {
  require @phone.messages.last()?.second == @now()
  claim result.fits(@spot(), @goal)

  bright_dots = @phone.messages[@phone.messages.size - 1].bright_dots
  Knowledge { whereabouts: Whereabouts { places: bright_dots }, goals: @possible_goals }
}

pub spec fn Friend.could_be_going_to(self, landmark: Spot) -> Bool { @possible_goals.has(landmark) }

// Nothing has changed but what's known of them.
pub spec fn Friend.has_only_learned(self, before: Friend) -> Bool {
  @person == before.person
    and identical(@square, before.square)
    and identical(@trail, before.trail)
    and @goal == before.goal
    and identical(@phone, before.phone)
}

// They've kept just the marks that also fit `shared`.
pub spec fn Friend.has_learned(self, shared: Knowledge, before: Friend) -> Bool {
  @marks.are_hollow == (@goal is not none) and every spot: Spot {
    if @goal is not none {
      goals = shared.goals.filter(goal => before.could_be_going_to(goal))
      @marks.stones.has(spot) == marks.is_round(spot, goals, @square)
    } else {
      @is_home()
        or @marks.stones.has(spot)
          == (before.marks.stones.has(spot) and shared.whereabouts.includes(spot))
    }
  }
}

// Takes in what's known of those who are with them.
pub fn Friend.learn(edit self, shared: Knowledge) {
  proved require shared.fits(@spot(), @goal)
  claim @has_only_learned(old self)
  claim @has_learned(shared, old self)

  spec before = self
  pooled = @knowledge().overlap(shared)

  // Without these, the prover needs a long search to see which marks are left.
  spec goals = shared.goals.filter(goal => before.could_be_going_to(goal))
  prove every goal: Spot { pooled.goals.has(goal) == goals.has(goal) }
  prove every spot: Spot {
    marks.is_round(spot, pooled.goals, @square) == marks.is_round(spot, goals, @square)
  }

  @make_known(@goal, pooled.whereabouts, pooled.goals)
}

pub spec fn Friend.has_just_stopped(self) -> Bool {
  @goal is none and not @is_home() and @has_just_moved()
}

pub spec fn Friend.is_heading_for_nearest(self, kind: Kind) -> Bool {
  @goal is some(goal) and @square.is_nearest_seen(goal, @spot(), kind, @now())
}

// What has to be so of someone who was `before`, and has just been sent to a kind of landmark.
pub spec fn Friend.has_obeyed(self, kind: Kind, before: Friend) -> Bool {
  if before.square.can_see_any(before.spot(), kind, before.now()) {
    @goal is some(goal) and before.square.is_nearest_seen(goal, before.spot(), kind, before.now())
  } else {
    @goal == before.goal
  }
}

// What has to be so of someone who was `before`, and has just been told to stop.
pub spec fn Friend.has_heeded_stop(self, before: Friend) -> Bool {
  if before.is_in_parades_way() {
    @goal == before.goal
  } else {
    @goal is none and not @marks.are_hollow
  }
}

pub spec fn Friend.has_done_as_told(self, reply: Reply, before: Friend) -> Bool {
  match reply {
    :ask(_) => @goal == before.goal
    :send(kind) => @has_obeyed(kind, before)
    :stop(_) => @has_heeded_stop(before)
  }
}

// It's the same for all who are together, so a reply never parts them.
pub spec fn Friend.goal_after(self, reply: Reply) -> Landmark? {
  match reply {
    :send(kind) if @square.nearest_seen(@spot(), kind, @now()) is some(picked) => picked
    :stop(_) if not @is_in_parades_way() => none
    else => @goal
  }
}

// They've sent just one more message, which answers this reply and is stamped with this second.
pub spec fn Friend.has_answered(self, reply: Reply, before: Friend) -> Bool {
  count = before.phone.messages.size
  @phone.messages.size == count + 1
    and @phone.messages[..count] == before.phone.messages
    and @phone.messages[count].occasion == :answer(reply)
    and @phone.messages[count].second == before.now()
    and before.would_answer(reply, @phone.messages[count].clues)
}

// A stop gets the clue that the plain question would have, and says so if it can't be heeded.
spec fn Friend.would_answer(self, reply: Reply, said: [Clue]) -> Bool {
  seen = clue.answer(reply.subject(), @square, @spot(), @now())
  match reply {
    :stop(_) if @is_in_parades_way() => said == [:in_parades_way, seen]
    :ask(_) | :stop(_) => said == [seen]
    :send(_) => true
  }
}

pub fn Friend.receive(edit self, reply: Reply) {
  proved require @can_be_reached()
  claim @has_answered(reply, old self)
  claim @phone.bars == old @phone.bars - 1
  claim @has_done_as_told(reply, old self) and @goal == (old self).goal_after(reply)

  match reply {
    :ask(kind) => @say(:answer(reply), [clue.answer(kind, @square, @spot(), @now())])
    :send(kind) => {
      @say(:answer(reply), [clue.yes_or_no(kind, @square, @spot(), @now())])
      @head_for(kind)
    }
    :stop(kind) => {
      seen = clue.answer(kind, @square, @spot(), @now())
      @say(:answer(reply), if @is_in_parades_way() { [:in_parades_way, seen] } else { [seen] })
      @stop()
    }
  }
}

// Someone who's with a reply's reader does the same, and has `heard` the answer.
pub fn Friend.go_along(edit self, reply: Reply, heard: Knowledge) {
  proved require heard.fits(@spot(), @goal_after(reply))
  claim @has_done_as_told(reply, old self)
  claim identical(@trail, old @trail) and identical(@phone, old @phone)

  if reply is :send(kind) { @head_for(kind) }
  if reply is :stop(_) { @stop() }
  @learn(heard)
}

// Lets a second pass. `host` is the stone of a friend who's waiting at their goal, if they're to go
// over and join one.
pub fn Friend.advance(edit self, host: Spot? = none) {
  proved require if @goal is some(goal) and host is some(stone) { goal.is_beside(stone) }
  claim @trail.size == old @trail.size + 1 and @trail[..@now()] == old @trail
  claim if old @is_home() or old @goal is none { @spot() == old @spot() }
  claim identical(@phone, old @phone) and (@goal is none or @goal == old @goal)

  // A dead phone's marks don't show that its owner has moved or stopped, and nor do a walker's.
  claim if old @phone.is_dead() or @goal is not none { identical(@marks, old @marks) }

  // Nobody gives up on their landmark until they're at it, or have run into the player.
  claim if old @goal is some(goal) { @goal == goal or goal.is_beside(@spot()) or @is_home() }

  // A walk to a host ends on their stone, or with the player.
  claim if old @goal is some(goal) and host is some(stone) {
    @goal == goal or @spot() == stone or @is_home()
  }

  // A second counts as walked just if they were on their way somewhere.
  spec is_walking = old @goal is not none and not old @is_home()
  claim @walked[..@now()] == old @walked
  claim @seconds_walked(old @now(), @now()) == if is_walking { 1 } else { 0 }

  // When they stop, they're known to be at one of the landmarks that they might have picked.
  claim if @has_just_stopped() { @is_known_to_be_at_one_of(old @possible_goals) }

  if @goal is some(goal) and not @is_home() { @walk_to(goal, host) } else { @stand_still() }
}

fn Friend.stand_still(edit self) {
  (here, walked_so_far) = (@spot(), @walked[@now()])
  @trail.push(here)
  @walked.push(walked_so_far)
}

fn Friend.walk_to(edit self, goal: Landmark, host: Spot?) {
  proved require @goal == goal
  proved require if host is some(stone) { goal.is_beside(stone) }
  claim @goal == goal or @is_home() or @is_known_to_be_at_one_of(old @possible_goals)

  @take_a_step(host else goal.spot)
  has_arrived = if host is some(stone) { @spot() == stone } else { goal.is_beside(@spot()) }
  if has_arrived { @arrive() } else if @is_home() { @goal = none }
}

// Nobody is told which way the step went, so it could have been any.
fn Friend.take_a_step(edit self, target: Spot) {
  proved require @goal is not none

  (next, walked_so_far) = (step_toward(target, @spot(), @square, @now() + 1), @walked[@now()])
  @trail.push(next)
  @walked.push(walked_so_far + 1)
  @known.allow_a_step()
}

fn Friend.arrive(edit self) {
  proved require @goal is some(goal) and goal.is_beside(@spot())
  claim @is_known_to_be_at_one_of(old @possible_goals)

  @known = @known.beside_one_of(@possible_goals, @square, @status())

  // Nobody hears that a dead phone has arrived, so its marks stay as they were.
  if @phone.is_dead() { @goal = none } else { @make_known(none, @known, @possible_goals) }
}

spec fn Friend.is_known_to_be_at_one_of(self, landmarks: [Spot]) -> Bool {
  every spot: Spot {
    if @known.includes(spot) {
      any landmark in landmarks { spot.is_within(reach, landmark) }
    }
  }
}

// From when the parade's head reaches the last row until its tail leaves the first, everyone stays
// in their own half of the square.
pub proof fn stays_on_one_side(walker: Friend, from: Size, until: Size) {
  require from <= until < walker.trail.size
  require walker.square.parade.start + rows - 1 <= from
  require until < walker.square.parade.start + walker.square.parade.length
  claim if walker.trail[from].x < avenue { walker.trail[until].x < avenue }
  claim if walker.trail[from].x > avenue { walker.trail[until].x > avenue }

  if from < until { stays_on_one_side(walker, from, until - 1) }
}
