// The messages that friends send without being asked.
import ./clue { Clue, with_glimpse }
import ./friend { Friend }
import ./person { Person }
import ./phone { Message }
import ./square { Kind }

// A text costs nothing, takes nobody anywhere, and doesn't turn them from where they were going.
pub spec fn has_only_texted(after: Friend, before: Friend) -> Bool {
  after.phone.bars == before.phone.bars
    and after.person == before.person
    and identical(after.square, before.square)
    and identical(after.trail, before.trail)
    and (before.goal is none or after.goal == before.goal)
}

// The message that's been sent since `before`, if there is one.
pub spec fn new_message(after: Friend, before: Friend) -> Message? {
  after.phone.messages.get(before.phone.messages.size)
}

// What was said before still stands, and at most one message follows it, stamped with this second.
pub spec fn has_kept_the_record(after: Friend, before: Friend) -> Bool {
  count = before.phone.messages.size
  count <= after.phone.messages.size <= count + 1
    and after.phone.messages[..count] == before.phone.messages
    and if new_message(after, before) is some(sent) { sent.second == after.now() } else { true }
}

// The kind of landmark that they've just said they're off to.
pub spec fn announced(after: Friend, before: Friend) -> Kind? {
  if new_message(after, before) is some(sent) and sent.occasion is :wandering(kind) {
    kind
  } else {
    none
  }
}

pub spec fn has_told_if_found(one: Friend) -> Bool {
  not one.is_home() or one.phone.is_dead() or one.phone.messages.last()?.occasion == :found_you
}

// Called once a second, after everyone has taken their step. `company` is who else is with them.
pub fn speak_up(edit sender: Friend, company: List<Person>) {
  claim has_only_texted(sender, old sender)
  claim if (old sender).phone.is_dead() { identical(sender, old sender) }
  claim has_kept_the_record(sender, old sender)
  claim match announced(sender, old sender) {
    some(kind) => sender.is_heading_for_nearest(kind)
    none => sender.goal == (old sender).goal
  }

  claim if new_message(sender, old sender) is some(sent) and sent.occasion is :arrived(named) {
    named == company and (old sender).has_just_stopped()
  }

  claim if new_message(sender, old sender) is some(sent) { sent.occasion is not :joined(_) }
  claim has_told_if_found(sender)

  if sender.is_home() {
    has_said_so = sender.phone.messages.last()?.occasion == :found_you
    if not has_said_so { sender.say(:found_you, [:with_you]) }
    return
  }

  last = copy sender.phone.messages.last() else return
  has_moved = sender.has_just_moved()
  is_restless = sender.now() - last.second >= sender.person.patience

  if sender.goal is not none {
    if not has_moved and last.occasion != :held_up { complain_of_parade(edit sender) }
  } else if has_moved {
    sender.say(:arrived(company), look_around(sender))
  } else if is_restless and company.is_empty() {
    if last.occasion == :nag { wander(edit sender) } else { nag(edit sender) }
  }
}

// Everyone was told to meet by the fountain, so they all say whether they can see one.
pub fn say_hello(edit sender: Friend) {
  proved require not sender.is_home()
  claim has_only_texted(sender, old sender)
  claim if (old sender).phone.is_dead() { identical(sender, old sender) }
  claim has_kept_the_record(sender, old sender) and sender.goal == (old sender).goal
  claim if new_message(sender, old sender) is some(sent) { sent.occasion == :hello }

  (here, now) = (sender.spot(), sender.now())
  if sender.square.can_see_any(here, :fountain, now) {
    sender.say(:hello, with_glimpse([:sees(:fountain)], sender.square, here, now))
  } else {
    sender.say(:hello, look_around(sender) + [:cannot_see(:fountain)])
  }
}

// Someone who's waiting speaks for those who have come to them with dead phones.
pub fn welcome(edit sender: Friend, newcomers: List<Person>) {
  proved require not sender.is_home()
  claim has_only_texted(sender, old sender)
  claim if (old sender).phone.is_dead() { identical(sender, old sender) }
  claim has_kept_the_record(sender, old sender) and sender.goal == (old sender).goal
  claim if new_message(sender, old sender) is some(sent) { sent.occasion == :joined(newcomers) }

  landmark = sender.square.landmark_beside(sender.spot()) else panic("a walk ends at a landmark")
  sender.say(:joined(newcomers), [:beside(landmark.kind)])
}

// Two things: the landmark that they're at and one in sight, or else two in sight.
fn look_around(sender: Friend) -> List<Clue> {
  claim clue.all_true(result, sender.square, sender.spot(), sender.now())

  (here, now) = (sender.spot(), sender.now())
  first: List<Clue> = match sender.square.landmark_beside(here) {
    some(landmark) => [:beside(landmark.kind)]
    none => with_glimpse([], sender.square, here, now)
  }

  with_glimpse(first, sender.square, here, now)
}

fn complain_of_parade(edit sender: Friend) {
  proved require not sender.is_home()

  if sender.square.parade.is_passing(sender.spot(), sender.now()) {
    sender.say(:held_up, [:by_parade])
  }
}

fn nag(edit sender: Friend) {
  proved require not sender.is_home()

  said = sender.clues_from_here()
  sender.say(:nag, with_glimpse([], sender.square, sender.spot(), sender.now(), already_said: said))
}

// Nobody wanders to a fountain, or the game might win itself.
fn wander(edit sender: Friend) {
  proved require not sender.is_home()

  (here, now) = (sender.spot(), sender.now())
  sights = Kind.all.filter(
    kind => kind != :fountain and clue.yes_or_no(kind, sender.square, here, now) is :sees(_)
  )
  if sights.is_empty() { return }
  kind = sights[here.luck(now, sights.size)]
  sender.say(:wandering(kind), [clue.yes_or_no(kind, sender.square, here, now)])
  sender.head_for(kind)
}
