// Square 1, on the usual crowd.
import ./game { Game }
import ./night { Night }
import ./square { Kind }
import ./wording

const mia = 0
const jonas = 1
const priya = 2

fn wait_until(edit played: Game, second: Size) {
  while played.second < second { played.tick() }
}

fn send(edit played: Game, who: Size, kind: Kind, at: Size) {
  wait_until(edit played, at)
  expect played.reply(who, :send(kind))
}

fn ask(edit played: Game, who: Size, kind: Kind, at: Size) {
  wait_until(edit played, at)
  expect played.reply(who, :ask(kind))
}

// The eight stones at each landmark where someone can stand, row by row.
fn round(landmarks: [(Int, Int)]) -> List<Spot> {
  spot.every_spot()
    .filter(one => landmarks.any(((x, y)) => [2, 4].has((one.x - x).pow(2) + (one.y - y).pow(2))))
}

fn hollow_round(landmarks: [(Int, Int)]) -> Marks {
  Marks { stones: round(landmarks), are_hollow: true }
}

fn on_last_dots(played: Game, who: Size) -> Marks {
  last = played.friends[who].phone.messages.last() else panic("nothing was sent")
  Marks { stones: last.bright_dots, are_hollow: false }
}

test "someone who's waiting has solid marks on their bright dots" {
  var played = Night.busy.new_game(1)
  wait_until(edit played, 12)
  expect played.friends.map(one => one.marks.stones.size) == [353, 315, 557, 572]
  for who in 0..4 {
    expect played.friends[who].marks == on_last_dots(played, who)
  }
}

test "someone who's sent has hollow marks until they arrive, whatever else they're told" {
  var played = Night.busy.new_game(1)
  send(edit played, mia, :clock, 0)
  if each(false, true) {
    ask(edit played, mia, :fountain, 1)
    send(edit played, mia, :statue, 4)
    expect played.friends[mia].phone.messages.last()?.clues == [:cannot_see(:statue)]
  }

  wait_until(edit played, 8)
  expect played.friends[mia].marks == hollow_round([(20, 8), (20, 21), (37, 17)])
  wait_until(edit played, 9)
  expect played.friends[mia].marks == on_last_dots(played, mia)
}

test "so has someone who wanders off" {
  var played = Night.busy.new_game(1)
  wait_until(edit played, 68)
  trees = played.square.landmarks.filter(one => one.kind == :tree)
  expect played.friends[mia].marks == hollow_round(trees.map(one => (one.spot.x, one.spot.y)))
  expect played.friends[mia].marks.stones.size == 32
  wait_until(edit played, 72)
  expect played.friends[mia].marks == on_last_dots(played, mia)
  expect played.friends[mia].marks.stones.size == 25
}

test "someone who can only be coming to the player has no marks" {
  var played = Night.busy.new_game(1)
  for (kind, second, count) in [(Kind.statue, 4, 24), (:pretzels, 14, 16), (:fountain, 24, 0)] {
    send(edit played, jonas, kind, second)
    expect played.friends[jonas].marks.are_hollow
      and played.friends[jonas].marks.stones.size == count
  }
}

test "a dead phone keeps the solid marks of its last answer, though its owner grows restless" {
  var played = Night.busy.new_game(1)
  for _ in 0..6 { ask(edit played, mia, :tree, 0) }
  wait_until(edit played, 239)
  expect played.friends[mia].marks == on_last_dots(played, mia)
}

// Mia spends her last bar on going to a clock, and Priya is already waiting there.
fn with_mia_sent_on_her_last_bar(wasted_by_priya: Size = 0) -> Game {
  var played = Night.busy.new_game(1)
  for _ in 0..5 { ask(edit played, mia, :tree, 0) }
  for _ in 0..wasted_by_priya { send(edit played, priya, :statue, 8) }
  send(edit played, priya, :clock, 8)
  send(edit played, mia, :clock, 10)
  played
}

test "dead phones that meet unheard keep their hollow marks" {
  var played = with_mia_sent_on_her_last_bar(wasted_by_priya: 5)
  wait_until(edit played, 21)
  expect played.friends[mia].spot() == Spot { x: 19, y: 22 }
  expect played.company_of(played.friends[mia]) == [:priya]
  wait_until(edit played, 239)
  expect played.friends[mia].marks == hollow_round([(20, 8), (20, 21)])
  expect played.friends[priya].marks == hollow_round([(20, 8), (20, 21), (28, 27), (37, 17)])
  expect [mia, priya].map(who => played.friends[who].phone.messages.size) == [7, 7]
}

fn solid_round(landmarks: [(Int, Int)]) -> Marks {
  Marks { stones: round(landmarks), are_hollow: false }
}

fn marks_of_both(played: Game) -> Marks {
  expect played.friends[mia].marks == played.friends[priya].marks
  played.friends[mia].marks
}

fn solid_on(stones: [(Int, Int)]) -> Marks {
  Marks { stones: spot.every_spot().filter(one => stones.has((one.x, one.y))), are_hollow: false }
}

test "friends who have met share their marks, and what one says narrows both" {
  var played = Night.busy.new_game(1)
  send(edit played, mia, :clock, 0)
  send(edit played, priya, :clock, 10)
  wait_until(edit played, 13)
  expect played.friends[priya].phone.messages.last()?.occasion == :arrived([:mia])
  expect marks_of_both(played) == on_last_dots(played, priya)
  expect marks_of_both(played).stones.size == 20

  ask(edit played, priya, :statue, 14)
  expect marks_of_both(played) == solid_round([(20, 21)])
  expect on_last_dots(played, mia).stones.size == 20

  send(edit played, priya, :carousel, 16)
  expect marks_of_both(played) == hollow_round([(19, 15)])
  wait_until(edit played, 20)
  bright_dots = solid_on([(17, 15), (18, 16), (19, 17), (20, 16), (21, 15)])
  for who in [mia, priya] { expect on_last_dots(played, who) == bright_dots }
  expect marks_of_both(played) == bright_dots
}

test "a dead phone adds just its marks, when it comes to someone who can say so" {
  var played = with_mia_sent_on_her_last_bar()
  wait_until(edit played, 20)
  expect played.friends[priya].marks == solid_round([(20, 8), (20, 21), (28, 27), (37, 17)])
  expect played.friends[mia].marks == hollow_round([(20, 8), (20, 21)])

  wait_until(edit played, 21)
  expect played.friends[priya].phone.messages.last()?.occasion == :joined([:mia])
  expect marks_of_both(played) == solid_round([(20, 8), (20, 21)])
  expect marks_of_both(played) == on_last_dots(played, priya)

  send(edit played, priya, :carousel, 22)
  expect marks_of_both(played) == hollow_round([(19, 15)])
  wait_until(edit played, 27)
  expect marks_of_both(played) == solid_on([(19, 13), (20, 14), (21, 15), (20, 16), (19, 17)])
}

test "the answer that takes a group's last bar narrows them all, and they keep those marks" {
  var played = with_mia_sent_on_her_last_bar(wasted_by_priya: 4)
  is_sent = each(false, true)
  if is_sent {
    send(edit played, priya, :carousel, 22)
  } else {
    ask(edit played, priya, :statue, 22)
  }

  wait_until(edit played, 239)
  expect played.friends[priya].phone.is_dead()
  expect marks_of_both(played)
    == if is_sent { hollow_round([(19, 15)]) } else { solid_round([(20, 21)]) }
}

fn stop(edit played: Game, who: Size, kind: Kind, at: Size) {
  wait_until(edit played, at)
  expect played.reply(who, :stop(kind))
}

// The second of their latest message, and its words.
fn last_text(played: Game, who: Size) -> (Int, Text) {
  sender = played.friends[who]
  last = sender.phone.messages.last() else panic("nothing was sent")
  (last.second, wording.of_message(last, sender.person))
}

fn with_mia_stopped() -> Game {
  var played = Night.busy.new_game(1)
  send(edit played, mia, :clock, 0)
  stop(edit played, mia, :balloons, 3)
  played
}

test "someone who's stopped answers, and has solid marks on that answer's dots" {
  played = with_mia_stopped()
  expect last_text(played, mia)
    == (3, "OK, stopping. The nearest balloon cart I can see is quite close, toward the cathedral.")
  expect played.friends[mia].marks == on_last_dots(played, mia)
  expect played.friends[mia].marks.stones.size == 55
  expect played.friends[mia].spot() == Spot { x: 12, y: 17 }
  expect played.friends.map(one => one.phone.bars) == [4, 6, 6, 6]
}

test "someone who's stopped and ignored never says that they made it, but nags and wanders" {
  var played = with_mia_stopped()
  wait_until(edit played, 70)
  expect played.friends[mia].phone.messages[3..].map(sent => (sent.second, sent.occasion))
    == [(37, :nag)]
  expect played.friends[mia].trail[3..].all(one => one == Spot { x: 12, y: 17 })
  expect played.friends[mia].marks == on_last_dots(played, mia)
  expect played.friends[mia].marks.stones.size == 38
  wait_until(edit played, 71)
  expect played.friends[mia].phone.messages.last()?.occasion == :wandering(:statue)
}

test "someone who's stopped can be sent on" {
  var played = with_mia_stopped()
  send(edit played, mia, :statue, 5)
  expect played.friends[mia].phone.bars == 3
  expect played.friends[mia].marks == hollow_round([(12, 6), (37, 7), (5, 28)])
  wait_until(edit played, 14)
  expect last_text(played, mia).0 == 14 and last_text(played, mia).1.starts_with("Made it.")
  expect played.friends[mia].spot() == Spot { x: 12, y: 8 }
  expect on_last_dots(played, mia).stones.size == 13
}

test "a companion stops too, for no bar and without texting" {
  var played = Night.busy.new_game(1)
  send(edit played, mia, :clock, 0)
  for (kind, second) in [(Kind.clock, 10), (:carousel, 14), (:balloons, 20)] {
    send(edit played, priya, kind, second)
  }

  stop(edit played, mia, :balloons, 22)
  wait_until(edit played, 30)
  expect [mia, priya].all(who => played.friends[who].spot() == Spot { x: 17, y: 16 })
  expect marks_of_both(played) == on_last_dots(played, mia)
  expect played.friends.map(one => one.phone.bars) == [4, 6, 3, 6]
  expect last_text(played, priya).0 == 20

  send(edit played, priya, :balloons, 30)
  wait_until(edit played, 35)
  for (who, other) in [(mia, "Priya"), (priya, "Mia")] {
    (second, words) = last_text(played, who)
    expect second == 35 and words.starts_with("Made it, and I'm with {other}!")
  }
}

test "a stop that takes the last bar is obeyed, and leaves solid marks for the rest of the night" {
  var played = Night.busy.new_game(1)
  send(edit played, jonas, :statue, 4)
  for _ in 0..4 { ask(edit played, jonas, :balloons, 4) }
  stop(edit played, jonas, :clock, 5)
  left = copy played.friends[jonas].marks
  expect left == on_last_dots(played, jonas) and left.stones.size == 44
  wait_until(edit played, 240)
  expect last_text(played, jonas) == (5, "OK, stopping. I can't see any clock.")
  expect played.friends[jonas].marks == left
  expect played.friends[jonas].spot() == Spot { x: 39, y: 2 }
}

test "a wanderer can be stopped" {
  var played = Night.busy.new_game(1)
  stop(edit played, mia, :balloons, 69)
  wait_until(edit played, 100)
  expect played.friends[mia].spot() == Spot { x: 8, y: 14 } and played.friends[mia].phone.bars == 5
  expect played.friends[mia].marks == on_last_dots(played, mia)
  expect played.friends[mia].marks.stones.size == 12
}

test "a last bar that can't stop someone in the parade's way leaves her marks hollow" {
  var played = Night.busy.new_game(1)
  send(edit played, mia, :clock, 0)
  send(edit played, mia, :tree, 12)
  for _ in 0..3 { ask(edit played, mia, :clock, 18) }
  stop(edit played, mia, :clock, 18)
  expect last_text(played, mia).1
    == "I can't stop here! I'm on the avenue, in the parade's way. "
      + "The nearest clock I can see is quite close, toward the river."
  left = copy played.friends[mia].marks
  expect played.friends[mia].phone.bars == 0 and left.are_hollow and left.stones.size == 24
  wait_until(edit played, 21)
  expect played.friends[mia].goal is not none
  wait_until(edit played, 22)
  expect played.friends[mia].spot() == Spot { x: 27, y: 14 } and played.friends[mia].goal is none
  expect played.friends[mia].marks == left
}
