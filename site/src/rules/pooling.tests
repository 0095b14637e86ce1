import ./night { Night }
import ./playing {
  ask, hollow_round, jonas, marks_of_both, mia, on_last_dots, priya, send, small_game, solid_on,
  solid_round, stop, wait_until, with_mia_on_jonass_way,
}
import ./samples { at }

// In square 1, Mia spends her last bar on going to a clock, and Priya is already waiting there.
fn with_mia_sent_on_her_last_bar(wasted_by_priya: Size = 0) -> Game {
  var played = Night.busy.new_game(1)
  for _ in 0..5 { ask(edit played, mia, :tree, 0) }
  for _ in 0..wasted_by_priya { send(edit played, priya, :statue, 8) }
  send(edit played, priya, :clock, 8)
  send(edit played, mia, :clock, 10)
  played
}

test "friends who have met share their marks, and what one says narrows both" {
  var played = Night.busy.new_game(1)
  send(edit played, mia, :clock, 0)
  send(edit played, priya, :clock, 10)
  wait_until(edit played, 13)
  expect played.friends[priya].phone.messages.last()?.occasion == :arrived([:mia])
  expect marks_of_both(played) == on_last_dots(played, priya)
  expect marks_of_both(played).stones.size == 20

  ask(edit played, priya, :statue, 14)
  expect marks_of_both(played) == solid_round([(20, 21)])
  expect on_last_dots(played, mia).stones.size == 20

  send(edit played, priya, :carousel, 16)
  expect marks_of_both(played) == hollow_round([(19, 15)])
  wait_until(edit played, 20)
  bright_dots = solid_on([(17, 15), (18, 16), (19, 17), (20, 16), (21, 15)])
  for who in [mia, priya] { expect on_last_dots(played, who) == bright_dots }
  expect marks_of_both(played) == bright_dots
}

test "a dead phone adds just its marks, when it comes to someone who can say so" {
  var played = with_mia_sent_on_her_last_bar()
  wait_until(edit played, 20)
  expect played.friends[priya].marks == solid_round([(20, 8), (20, 21), (28, 27), (37, 17)])
  expect played.friends[mia].marks == hollow_round([(20, 8), (20, 21)])

  wait_until(edit played, 21)
  expect played.friends[priya].phone.messages.last()?.occasion == :joined([:mia])
  expect marks_of_both(played) == solid_round([(20, 8), (20, 21)])
  expect marks_of_both(played) == on_last_dots(played, priya)

  send(edit played, priya, :carousel, 22)
  expect marks_of_both(played) == hollow_round([(19, 15)])
  wait_until(edit played, 27)
  expect marks_of_both(played) == solid_on([(19, 13), (20, 14), (21, 15), (20, 16), (19, 17)])
}

test "the answer that takes a group's last bar narrows them all, and they keep those marks" {
  var played = with_mia_sent_on_her_last_bar(wasted_by_priya: 4)
  is_sent = each(false, true)
  if is_sent {
    send(edit played, priya, :carousel, 22)
  } else {
    ask(edit played, priya, :statue, 22)
  }

  wait_until(edit played, 239)
  expect played.friends[priya].phone.is_dead()
  expect marks_of_both(played)
    == if is_sent { hollow_round([(19, 15)]) } else { solid_round([(20, 21)]) }
}

test "dead phones that meet unheard keep their hollow marks" {
  var played = with_mia_sent_on_her_last_bar(wasted_by_priya: 5)
  wait_until(edit played, 21)
  expect played.friends[mia].spot() == at(19, 22)
  expect played.company_of(played.friends[mia]) == [:priya]
  wait_until(edit played, 239)
  expect played.friends[mia].marks == hollow_round([(20, 8), (20, 21)])
  expect played.friends[priya].marks == hollow_round([(20, 8), (20, 21), (28, 27), (37, 17)])
  expect [mia, priya].map(who => played.friends[who].phone.messages.size) == [7, 7]
}

test "a reply that puts its reader in step with a passer-by pools them, unless both phones are dead" {
  (mias_bars, jonass_bars) = each((1, 1), (1, 2), (2, 1))
  var played = with_mia_on_jonass_way(mias_bars: mias_bars, jonass_bars: jonass_bars + 2)
  for reply in [Reply.ask(:clock), :ask(:pretzels), :send(:clock)] {
    expect played.reply(jonas, reply)
  }

  wait_until(edit played, 2)
  expect played.reply(mia, :send(:clock)) and played.company_of(played.friends[mia]) == [:jonas]
  is_heard = mias_bars + jonass_bars > 2
  expect played.friends.map(one => one.marks.stones.size) == [if is_heard { 8 } else { 16 }, 8]
}

test "someone who's stopped on another's stone pools with them, unless both phones are dead" {
  (mias_bars, jonass_bars) = each((0, 0), (0, 1), (1, 0))
  var played = with_mia_on_jonass_way(mias_bars: mias_bars + 1, jonass_bars: jonass_bars + 2)
  expect played.reply(mia, :ask(:pretzels)) and played.reply(jonas, :send(:clock))
  wait_until(edit played, 2)
  hers = copy played.friends[mia].marks.stones
  expect played.reply(jonas, :stop(:clock)) and played.company_of(played.friends[mia]) == [:jonas]
  bright_dots = copy played.friends[jonas].phone.messages[1].bright_dots
  is_heard = mias_bars + jonass_bars > 0
  expect bright_dots.size < hers.size or not is_heard
  expect bright_dots.all(dot => hers.has(dot)) == is_heard

  // They're at no landmark, and nobody texts of it.
  wait_until(edit played, 3)
  expect played.friends.map(one => one.marks.stones)
    == [if is_heard { bright_dots } else { hers }, bright_dots]
  expect played.friends.map(one => one.phone.messages.size) == [2, 2]
}

test "a last bar's stop on a dead phone's stone pools with it, if a companion's phone works" {
  priyas_bars = each(0, 1)
  his_start = at(20, 10)
  var played = small_game([
    Start { person: :mia, spot: with_mia_on_jonass_way().friends[mia].spot(), bars: 1 },
    Start { person: :jonas, spot: his_start, bars: 2 },
    Start { person: :priya, spot: his_start, bars: priyas_bars },
  ])
  ask(edit played, mia, :pretzels, 0)
  send(edit played, jonas, :clock, 0)
  hers = copy played.friends[mia].marks.stones
  stop(edit played, jonas, :clock, 2)
  expect played.company_of(played.friends[mia]) == [:jonas, :priya]
  expect on_last_dots(played, jonas).stones.all(dot => hers.has(dot)) == (priyas_bars > 0)
}
