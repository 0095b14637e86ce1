// Square 1, on the usual crowd.
import ./game { Game }
import ./night { Night }
import ./square { Kind }

const mia = 0
const jonas = 1
const priya = 2

fn wait_until(edit played: Game, second: Size) {
  while played.second < second { played.tick() }
}

fn send(edit played: Game, who: Size, kind: Kind, at: Size) {
  wait_until(edit played, at)
  expect played.reply(who, :send(kind))
}

fn ask(edit played: Game, who: Size, kind: Kind, at: Size) {
  wait_until(edit played, at)
  expect played.reply(who, :ask(kind))
}

// The eight stones at each landmark where someone can stand, row by row.
fn round(landmarks: [(Int, Int)]) -> List<Spot> {
  spot.every_spot()
    .filter(one => landmarks.any(((x, y)) => [2, 4].has((one.x - x).pow(2) + (one.y - y).pow(2))))
}

fn hollow_round(landmarks: [(Int, Int)]) -> Marks {
  Marks { stones: round(landmarks), are_hollow: true }
}

fn on_last_dots(played: Game, who: Size) -> Marks {
  last = played.friends[who].phone.messages.last() else panic("nothing was sent")
  Marks { stones: last.narrowed, are_hollow: false }
}

test "someone who's waiting has solid marks on their bright dots" {
  var played = Night.busy.new_game(1)
  wait_until(edit played, 12)
  expect played.friends.map(one => one.marks.stones.size) == [353, 315, 557, 572]
  for who in 0..4 {
    expect played.friends[who].marks == on_last_dots(played, who)
  }
}

test "someone who's sent has hollow marks until they arrive, whatever else they're told" {
  var played = Night.busy.new_game(1)
  send(edit played, mia, :clock, 0)
  if each(false, true) {
    ask(edit played, mia, :fountain, 1)
    send(edit played, mia, :statue, 4)
    expect played.friends[mia].phone.messages.last()?.clues == [:cannot_see(:statue)]
  }

  wait_until(edit played, 8)
  expect played.friends[mia].marks == hollow_round([(20, 8), (20, 21), (37, 17)])
  wait_until(edit played, 9)
  expect played.friends[mia].marks == on_last_dots(played, mia)
}

test "so has someone who wanders off" {
  var played = Night.busy.new_game(1)
  wait_until(edit played, 68)
  trees = played.square.landmarks.filter(one => one.kind == :tree)
  expect played.friends[mia].marks == hollow_round(trees.map(one => (one.spot.x, one.spot.y)))
  expect played.friends[mia].marks.stones.size == 32
  wait_until(edit played, 72)
  expect played.friends[mia].marks == on_last_dots(played, mia)
  expect played.friends[mia].marks.stones.size == 25
}

test "someone who can only be coming to the player has no marks" {
  var played = Night.busy.new_game(1)
  for (kind, second, count) in [(Kind.statue, 4, 24), (:pretzels, 14, 16), (:fountain, 24, 0)] {
    send(edit played, jonas, kind, second)
    expect played.friends[jonas].marks.are_hollow
      and played.friends[jonas].marks.stones.size == count
  }
}

test "a dead phone keeps the solid marks of its last answer, though its owner grows restless" {
  var played = Night.busy.new_game(1)
  for _ in 0..6 { ask(edit played, mia, :tree, 0) }
  wait_until(edit played, 239)
  expect played.friends[mia].marks == on_last_dots(played, mia)
}

// Mia spends her last bar on going to a clock, and Priya is already waiting there.
fn with_mia_sent_on_her_last_bar(wasted_by_priya: Size = 0) -> Game {
  var played = Night.busy.new_game(1)
  for _ in 0..5 { ask(edit played, mia, :tree, 0) }
  for _ in 0..wasted_by_priya { send(edit played, priya, :statue, 8) }
  send(edit played, priya, :clock, 8)
  send(edit played, mia, :clock, 10)
  played
}

test "dead phones that meet unheard keep their hollow marks" {
  var played = with_mia_sent_on_her_last_bar(wasted_by_priya: 5)
  wait_until(edit played, 21)
  expect played.friends[mia].spot() == Spot { x: 19, y: 22 }
  expect played.company_of(played.friends[mia]) == [:priya]
  wait_until(edit played, 239)
  expect played.friends[mia].marks == hollow_round([(20, 8), (20, 21)])
  expect played.friends[priya].marks == hollow_round([(20, 8), (20, 21), (28, 27), (37, 17)])
  expect [mia, priya].map(who => played.friends[who].phone.messages.size) == [7, 7]
}

fn solid_round(landmarks: [(Int, Int)]) -> Marks {
  Marks { stones: round(landmarks), are_hollow: false }
}

fn marks_of_both(played: Game) -> Marks {
  expect played.friends[mia].marks == played.friends[priya].marks
  played.friends[mia].marks
}

fn solid_on(stones: [(Int, Int)]) -> Marks {
  Marks { stones: spot.every_spot().filter(one => stones.has((one.x, one.y))), are_hollow: false }
}

test "friends who have met share their marks, and what one says narrows both" {
  var played = Night.busy.new_game(1)
  send(edit played, mia, :clock, 0)
  send(edit played, priya, :clock, 10)
  wait_until(edit played, 13)
  expect played.friends[priya].phone.messages.last()?.occasion == :arrived([:mia])
  expect marks_of_both(played) == on_last_dots(played, priya)
  expect marks_of_both(played).stones.size == 20

  ask(edit played, priya, :statue, 14)
  expect marks_of_both(played) == solid_round([(20, 21)])
  expect on_last_dots(played, mia).stones.size == 20

  send(edit played, priya, :carousel, 16)
  expect marks_of_both(played) == hollow_round([(19, 15)])
  wait_until(edit played, 20)
  dots = solid_on([(17, 15), (18, 16), (19, 17), (20, 16), (21, 15)])
  for who in [mia, priya] { expect on_last_dots(played, who) == dots }
  expect marks_of_both(played) == dots
}

test "a dead phone adds just its marks, when it comes to someone who can say so" {
  var played = with_mia_sent_on_her_last_bar()
  wait_until(edit played, 20)
  expect played.friends[priya].marks == solid_round([(20, 8), (20, 21), (28, 27), (37, 17)])
  expect played.friends[mia].marks == hollow_round([(20, 8), (20, 21)])

  wait_until(edit played, 21)
  expect played.friends[priya].phone.messages.last()?.occasion == :joined([:mia])
  expect marks_of_both(played) == solid_round([(20, 8), (20, 21)])
  expect marks_of_both(played) == on_last_dots(played, priya)

  send(edit played, priya, :carousel, 22)
  expect marks_of_both(played) == hollow_round([(19, 15)])
  wait_until(edit played, 27)
  expect marks_of_both(played) == solid_on([(19, 13), (20, 14), (21, 15), (20, 16), (19, 17)])
}

test "the answer that takes a group's last bar narrows them all, and they keep those marks" {
  var played = with_mia_sent_on_her_last_bar(wasted_by_priya: 4)
  is_sent = each(false, true)
  if is_sent {
    send(edit played, priya, :carousel, 22)
  } else {
    ask(edit played, priya, :statue, 22)
  }

  wait_until(edit played, 239)
  expect played.friends[priya].phone.is_dead()
  expect marks_of_both(played)
    == if is_sent { hollow_round([(19, 15)]) } else { solid_round([(20, 21)]) }
}
