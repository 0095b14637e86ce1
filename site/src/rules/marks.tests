// The marks of someone who's on their own, in square 1 with the usual crowd.
import ./night { Night }
import ./playing { ask, hollow_round, jonas, mia, on_last_dots, send, wait_until }
import ./square { Kind }

test "someone who's waiting has solid marks on their bright dots" {
  var played = Night.busy.new_game(1)
  wait_until(edit played, 12)
  expect played.friends.map(one => one.marks.stones.size) == [353, 315, 557, 572]
  for who in 0..4 {
    expect played.friends[who].marks == on_last_dots(played, who)
  }
}

test "someone who's sent has hollow marks until they arrive, whatever else they're told" {
  var played = Night.busy.new_game(1)
  send(edit played, mia, :clock, 0)
  if each(false, true) {
    ask(edit played, mia, :fountain, 1)
    send(edit played, mia, :statue, 4)
    expect played.friends[mia].phone.messages.last()?.clues == [:cannot_see(:statue)]
  }

  wait_until(edit played, 8)
  expect played.friends[mia].marks == hollow_round([(20, 8), (20, 21), (37, 17)])
  wait_until(edit played, 9)
  expect played.friends[mia].marks == on_last_dots(played, mia)
}

test "so has someone who wanders off" {
  var played = Night.busy.new_game(1)
  wait_until(edit played, 68)
  trees = played.square.landmarks.filter(one => one.kind == :tree)
  expect played.friends[mia].marks == hollow_round(trees.map(one => (one.spot.x, one.spot.y)))
  expect played.friends[mia].marks.stones.size == 32
  wait_until(edit played, 72)
  expect played.friends[mia].marks == on_last_dots(played, mia)
  expect played.friends[mia].marks.stones.size == 25
}

test "someone who can only be coming to the player has no marks" {
  var played = Night.busy.new_game(1)
  for (kind, second, count) in [(Kind.statue, 4, 24), (:pretzels, 14, 16), (:fountain, 24, 0)] {
    send(edit played, jonas, kind, second)
    expect played.friends[jonas].marks.are_hollow
      and played.friends[jonas].marks.stones.size == count
  }
}

test "a dead phone keeps the solid marks of its last answer, though its owner grows restless" {
  var played = Night.busy.new_game(1)
  for _ in 0..6 { ask(edit played, mia, :tree, 0) }
  wait_until(edit played, 239)
  expect played.friends[mia].marks == on_last_dots(played, mia)
}
