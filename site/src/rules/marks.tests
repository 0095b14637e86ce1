// Square 1, on the usual crowd.
import ./game { Game }
import ./night { Night }
import ./playing {
  ask, hollow_round, jonas, marks_of_both, mia, on_last_dots, priya, send, solid_on, solid_round,
  stop, texts_since, wait_until, with_mia_sent_on_her_last_bar,
}
import ./samples { at }
import ./square { Kind }

test "someone who's waiting has solid marks on their bright dots" {
  var played = Night.busy.new_game(1)
  wait_until(edit played, 12)
  expect played.friends.map(one => one.marks.stones.size) == [353, 315, 557, 572]
  for who in 0..4 {
    expect played.friends[who].marks == on_last_dots(played, who)
  }
}

test "someone who's sent has hollow marks until they arrive, whatever else they're told" {
  var played = Night.busy.new_game(1)
  send(edit played, mia, :clock, 0)
  if each(false, true) {
    ask(edit played, mia, :fountain, 1)
    send(edit played, mia, :statue, 4)
    expect played.friends[mia].phone.messages.last()?.clues == [:cannot_see(:statue)]
  }

  wait_until(edit played, 8)
  expect played.friends[mia].marks == hollow_round([(20, 8), (20, 21), (37, 17)])
  wait_until(edit played, 9)
  expect played.friends[mia].marks == on_last_dots(played, mia)
}

test "so has someone who wanders off" {
  var played = Night.busy.new_game(1)
  wait_until(edit played, 68)
  trees = played.square.landmarks.filter(one => one.kind == :tree)
  expect played.friends[mia].marks == hollow_round(trees.map(one => (one.spot.x, one.spot.y)))
  expect played.friends[mia].marks.stones.size == 32
  wait_until(edit played, 72)
  expect played.friends[mia].marks == on_last_dots(played, mia)
  expect played.friends[mia].marks.stones.size == 25
}

test "someone who can only be coming to the player has no marks" {
  var played = Night.busy.new_game(1)
  for (kind, second, count) in [(Kind.statue, 4, 24), (:pretzels, 14, 16), (:fountain, 24, 0)] {
    send(edit played, jonas, kind, second)
    expect played.friends[jonas].marks.are_hollow
      and played.friends[jonas].marks.stones.size == count
  }
}

test "a dead phone keeps the solid marks of its last answer, though its owner grows restless" {
  var played = Night.busy.new_game(1)
  for _ in 0..6 { ask(edit played, mia, :tree, 0) }
  wait_until(edit played, 239)
  expect played.friends[mia].marks == on_last_dots(played, mia)
}

test "dead phones that meet unheard keep their hollow marks" {
  var played = with_mia_sent_on_her_last_bar(wasted_by_priya: 5)
  wait_until(edit played, 21)
  expect played.friends[mia].spot() == at(19, 22)
  expect played.company_of(played.friends[mia]) == [:priya]
  wait_until(edit played, 239)
  expect played.friends[mia].marks == hollow_round([(20, 8), (20, 21)])
  expect played.friends[priya].marks == hollow_round([(20, 8), (20, 21), (28, 27), (37, 17)])
  expect [mia, priya].map(who => played.friends[who].phone.messages.size) == [7, 7]
}

test "friends who have met share their marks, and what one says narrows both" {
  var played = Night.busy.new_game(1)
  send(edit played, mia, :clock, 0)
  send(edit played, priya, :clock, 10)
  wait_until(edit played, 13)
  expect played.friends[priya].phone.messages.last()?.occasion == :arrived([:mia])
  expect marks_of_both(played) == on_last_dots(played, priya)
  expect marks_of_both(played).stones.size == 20

  ask(edit played, priya, :statue, 14)
  expect marks_of_both(played) == solid_round([(20, 21)])
  expect on_last_dots(played, mia).stones.size == 20

  send(edit played, priya, :carousel, 16)
  expect marks_of_both(played) == hollow_round([(19, 15)])
  wait_until(edit played, 20)
  bright_dots = solid_on([(17, 15), (18, 16), (19, 17), (20, 16), (21, 15)])
  for who in [mia, priya] { expect on_last_dots(played, who) == bright_dots }
  expect marks_of_both(played) == bright_dots
}

test "a dead phone adds just its marks, when it comes to someone who can say so" {
  var played = with_mia_sent_on_her_last_bar()
  wait_until(edit played, 20)
  expect played.friends[priya].marks == solid_round([(20, 8), (20, 21), (28, 27), (37, 17)])
  expect played.friends[mia].marks == hollow_round([(20, 8), (20, 21)])

  wait_until(edit played, 21)
  expect played.friends[priya].phone.messages.last()?.occasion == :joined([:mia])
  expect marks_of_both(played) == solid_round([(20, 8), (20, 21)])
  expect marks_of_both(played) == on_last_dots(played, priya)

  send(edit played, priya, :carousel, 22)
  expect marks_of_both(played) == hollow_round([(19, 15)])
  wait_until(edit played, 27)
  expect marks_of_both(played) == solid_on([(19, 13), (20, 14), (21, 15), (20, 16), (19, 17)])
}

test "the answer that takes a group's last bar narrows them all, and they keep those marks" {
  var played = with_mia_sent_on_her_last_bar(wasted_by_priya: 4)
  is_sent = each(false, true)
  if is_sent {
    send(edit played, priya, :carousel, 22)
  } else {
    ask(edit played, priya, :statue, 22)
  }

  wait_until(edit played, 239)
  expect played.friends[priya].phone.is_dead()
  expect marks_of_both(played)
    == if is_sent { hollow_round([(19, 15)]) } else { solid_round([(20, 21)]) }
}

fn with_mia_stopped() -> Game {
  var played = Night.busy.new_game(1)
  send(edit played, mia, :clock, 0)
  stop(edit played, mia, :balloons, 3)
  played
}

test "someone who's stopped answers, and has solid marks on that answer's dots" {
  played = with_mia_stopped()
  expect texts_since(played, mia, 3) == [
    (3, "OK, stopping. The nearest balloon cart I can see is quite close, toward the cathedral."),
  ]
  expect played.friends[mia].marks == on_last_dots(played, mia)
  expect played.friends[mia].marks.stones.size == 55
  expect played.friends[mia].spot() == at(12, 17)
  expect played.friends.map(one => one.phone.bars) == [4, 6, 6, 6]
}

test "someone who's stopped and ignored never says that they made it, but nags and wanders" {
  var played = with_mia_stopped()
  wait_until(edit played, 70)
  expect played.friends[mia].phone.messages[3..].map(sent => (sent.second, sent.occasion))
    == [(37, :nag)]
  expect played.friends[mia].trail[3..].all(one => one == at(12, 17))
  expect played.friends[mia].marks == on_last_dots(played, mia)
  expect played.friends[mia].marks.stones.size == 38
  wait_until(edit played, 71)
  expect played.friends[mia].phone.messages.last()?.occasion == :wandering(:statue)
}

test "someone who's stopped can be sent on" {
  var played = with_mia_stopped()
  send(edit played, mia, :statue, 5)
  expect played.friends[mia].phone.bars == 3
  expect played.friends[mia].marks == hollow_round([(12, 6), (37, 7), (5, 28)])
  wait_until(edit played, 14)
  expect texts_since(played, mia, 14) is [(14, words)] and words.starts_with("Made it.")
  expect played.friends[mia].spot() == at(12, 8)
  expect on_last_dots(played, mia).stones.size == 13
}

test "a companion stops too, for no bar and without texting" {
  var played = Night.busy.new_game(1)
  send(edit played, mia, :clock, 0)
  for (kind, second) in [(Kind.clock, 10), (:carousel, 14), (:balloons, 20)] {
    send(edit played, priya, kind, second)
  }

  stop(edit played, mia, :balloons, 22)
  wait_until(edit played, 30)
  expect [mia, priya].all(who => played.friends[who].spot() == at(17, 16))
  expect marks_of_both(played) == on_last_dots(played, mia)
  expect played.friends.map(one => one.phone.bars) == [4, 6, 3, 6]
  expect texts_since(played, priya, 20) is [(20, _)]

  send(edit played, priya, :balloons, 30)
  wait_until(edit played, 35)
  for (who, other) in [(mia, "Priya"), (priya, "Mia")] {
    expect texts_since(played, who, 35) is [(35, words)]
      and words.starts_with("Made it, and I'm with {other}!")
  }
}

test "a stop that takes the last bar is obeyed, and leaves solid marks for the rest of the night" {
  var played = Night.busy.new_game(1)
  send(edit played, jonas, :statue, 4)
  for _ in 0..4 { ask(edit played, jonas, :balloons, 4) }
  stop(edit played, jonas, :clock, 5)
  left = copy played.friends[jonas].marks
  expect left == on_last_dots(played, jonas) and left.stones.size == 44
  wait_until(edit played, 240)
  expect texts_since(played, jonas, 5) == [(5, "OK, stopping. I can't see any clock.")]
  expect played.friends[jonas].marks == left
  expect played.friends[jonas].spot() == at(39, 2)
}

test "a wanderer can be stopped" {
  var played = Night.busy.new_game(1)
  stop(edit played, mia, :balloons, 69)
  wait_until(edit played, 100)
  expect played.friends[mia].spot() == at(8, 14) and played.friends[mia].phone.bars == 5
  expect played.friends[mia].marks == on_last_dots(played, mia)
  expect played.friends[mia].marks.stones.size == 12
}

test "a last bar that can't stop someone in the parade's way leaves her marks hollow" {
  var played = Night.busy.new_game(1)
  send(edit played, mia, :clock, 0)
  send(edit played, mia, :tree, 12)
  for _ in 0..3 { ask(edit played, mia, :clock, 18) }
  stop(edit played, mia, :clock, 18)
  expect texts_since(played, mia, 18).last()?.1
    == "I can't stop here! I'm on the avenue, in the parade's way. "
      + "The nearest clock I can see is quite close, toward the river."
  left = copy played.friends[mia].marks
  expect played.friends[mia].phone.bars == 0 and left.are_hollow and left.stones.size == 24
  wait_until(edit played, 21)
  expect played.friends[mia].goal is not none
  wait_until(edit played, 22)
  expect played.friends[mia].spot() == at(27, 14) and played.friends[mia].goal is none
  expect played.friends[mia].marks == left
}
