// What "Stop!" does. How it pools clues is in pooling.tests.
import ./game { Game }
import ./marks { Marks }
import ./night { Night }
import ./playing {
  ask, hollow_round, jonas, marks_of_both, mia, mia_and_jonas, on_last_dots, priya, send, stop,
  texts_since, wait_until, with_mia_on_jonass_way,
}
import ./samples { at }
import ./square { Kind }

// In square 1, Mia is stopped three seconds into a walk.
fn with_mia_stopped() -> Game {
  var played = Night.busy.new_game(1)
  send(edit played, mia, :clock, 0)
  stop(edit played, mia, :balloons, 3)
  played
}

// Mia and Jonas set off together for the far clock, and a second later they're on the avenue.
fn on_the_avenue(second: Int) -> Game {
  var played = mia_and_jonas(at(22, 10), at(22, 10))
  send(edit played, mia, :clock, second - 1)
  wait_until(edit played, second)
  expect played.friends[mia].spot().x == 23
  played
}

test "a stop is refused for someone who's waiting, or who's walking with a dead phone" {
  var played = mia_and_jonas(at(18, 10), at(8, 8), mias_bars: 1)
  expect played.reply(mia, :send(:clock))
  before = copy played
  expect not played.reply(each(mia, jonas), :stop(:clock)) and played == before
}

test "someone who's stopped answers, and has solid marks on that answer's dots" {
  played = with_mia_stopped()
  expect texts_since(played, mia, 3) == [
    (3, "OK, stopping. The nearest balloon cart I can see is quite close, toward the cathedral."),
  ]
  expect played.friends[mia].marks == on_last_dots(played, mia)
  expect played.friends[mia].marks.stones.size == 55
  expect played.friends[mia].spot() == at(12, 17)
  expect played.friends.map(one => one.phone.bars) == [4, 6, 6, 6]
}

test "someone who's stopped and ignored never says that they made it, but nags and wanders" {
  var played = with_mia_stopped()
  wait_until(edit played, 70)
  expect played.friends[mia].phone.messages[3..].map(sent => (sent.second, sent.occasion))
    == [(37, :nag)]
  expect played.friends[mia].trail[3..].all(one => one == at(12, 17))
  expect played.friends[mia].marks == on_last_dots(played, mia)
  expect played.friends[mia].marks.stones.size == 38
  wait_until(edit played, 71)
  expect played.friends[mia].phone.messages.last()?.occasion == :wandering(:statue)
}

test "someone who's stopped can be sent on" {
  var played = with_mia_stopped()
  send(edit played, mia, :statue, 5)
  expect played.friends[mia].phone.bars == 3
  expect played.friends[mia].marks == hollow_round([(12, 6), (37, 7), (5, 28)])
  wait_until(edit played, 14)
  expect texts_since(played, mia, 14) is [(14, words)] and words.starts_with("Made it.")
  expect played.friends[mia].spot() == at(12, 8)
  expect on_last_dots(played, mia).stones.size == 13
}

test "a wanderer can be stopped" {
  var played = Night.busy.new_game(1)
  stop(edit played, mia, :balloons, 69)
  wait_until(edit played, 100)
  expect played.friends[mia].spot() == at(8, 14) and played.friends[mia].phone.bars == 5
  expect played.friends[mia].marks == on_last_dots(played, mia)
  expect played.friends[mia].marks.stones.size == 12
}

test "a stop that takes the last bar is obeyed, and leaves solid marks for the rest of the night" {
  var played = Night.busy.new_game(1)
  send(edit played, jonas, :statue, 4)
  for _ in 0..4 { ask(edit played, jonas, :balloons, 4) }
  stop(edit played, jonas, :clock, 5)
  left = copy played.friends[jonas].marks
  expect left == on_last_dots(played, jonas) and left.stones.size == 44
  wait_until(edit played, 240)
  expect texts_since(played, jonas, 5) == [(5, "OK, stopping. I can't see any clock.")]
  expect played.friends[jonas].marks == left
  expect played.friends[jonas].spot() == at(39, 2)
}

test "a companion stops too, for no bar and without texting" {
  var played = Night.busy.new_game(1)
  send(edit played, mia, :clock, 0)
  for (kind, second) in [(Kind.clock, 10), (:carousel, 14), (:balloons, 20)] {
    send(edit played, priya, kind, second)
  }

  stop(edit played, mia, :balloons, 22)
  wait_until(edit played, 30)
  expect [mia, priya].all(who => played.friends[who].spot() == at(17, 16))
  expect marks_of_both(played) == on_last_dots(played, mia)
  expect played.friends.map(one => one.phone.bars) == [4, 6, 3, 6]
  expect texts_since(played, priya, 20) is [(20, _)]

  send(edit played, priya, :balloons, 30)
  wait_until(edit played, 35)
  for (who, other) in [(mia, "Priya"), (priya, "Mia")] {
    expect texts_since(played, who, 35) is [(35, words)]
      and words.starts_with("Made it, and I'm with {other}!")
  }
}

test "a dead phone that's being led stops with its guide, and has the same marks" {
  var played = mia_and_jonas(at(20, 10), at(20, 10), mias_bars: 1)
  expect played.reply(mia, :send(:clock))
  stop(edit played, jonas, :pretzels, 2)
  bright_dots = copy played.friends[jonas].phone.messages[0].bright_dots
  wait_until(edit played, 3)
  for one in played.friends {
    expect one.goal is none and one.marks == Marks { stones: bright_dots, are_hollow: false }
  }
}

test "a stop doesn't end the walk of someone on the same stone who's going elsewhere" {
  var played = with_mia_on_jonass_way()
  expect played.reply(jonas, :send(:clock))
  wait_until(edit played, 2)
  expect played.reply(mia, :send(:pretzels)) and played.reply(mia, :stop(:clock))
  expect played.friends[mia].goal is none and played.friends[jonas].goal?.spot == at(12, 10)
}

test "those who are in the parade's way say so for a bar, and walk on" {
  var played = on_the_avenue(each(10, 109))
  expect played.reply(mia, :stop(:clock))
  answer = played.friends[mia].phone.messages.last() else panic("nothing was sent")
  expect answer.clues == [:in_parades_way, :nearest(:clock, :east, false)]
  expect answer.bright_dots.all(dot => 23 <= dot.x <= 25)
  expect played.friends.map(one => one.phone.bars) == [1, 3]
  expect played.friends.all(one => one.goal?.spot == at(30, 10) and one.marks.are_hollow)
}

test "a last bar that can't stop someone in the parade's way leaves her marks hollow" {
  var played = Night.busy.new_game(1)
  send(edit played, mia, :clock, 0)
  send(edit played, mia, :tree, 12)
  for _ in 0..3 { ask(edit played, mia, :clock, 18) }
  stop(edit played, mia, :clock, 18)
  expect texts_since(played, mia, 18).last()?.1
    == "I can't stop here! I'm on the avenue, in the parade's way. "
      + "The nearest clock I can see is quite close, toward the river."
  left = copy played.friends[mia].marks
  expect played.friends[mia].phone.bars == 0 and left.are_hollow and left.stones.size == 24
  wait_until(edit played, 21)
  expect played.friends[mia].goal is not none
  wait_until(edit played, 22)
  expect played.friends[mia].spot() == at(27, 14) and played.friends[mia].goal is none
  expect played.friends[mia].marks == left
}

test "once the parade has gone by, they can wait on the avenue" {
  var played = on_the_avenue(170)
  expect played.reply(mia, :stop(:clock))
  wait_until(edit played, 190)
  expect played.friends[mia].phone.messages.last()?.clues == [:nearest(:clock, :east, false)]
  expect played.friends.all(one => one.spot().x == 23 and not one.marks.are_hollow)
}
