import ./phone { Occasion }
import ./playing {
  jonas, mia, mia_and_jonas, otto, priya, send, small_game, stop, wait_until,
  with_mia_on_jonass_way, zoe,
}
import ./samples { at }

test "the first messages come in one after another" {
  var played = mia_and_jonas(at(18, 10), at(8, 8))
  wait_until(edit played, 3)
  expect played.friends.map(one => one.phone.messages.size) == [1, 0]
  wait_until(edit played, 4)
  expect played.friends.map(one => one.phone.messages.size) == [1, 1]
}

test "a reply moves only the friend that it's for" {
  var played = mia_and_jonas(at(18, 10), at(8, 8))
  expect played.reply(mia, :send(:clock))
  wait_until(edit played, 10)
  expect played.friends[mia].spot().is_within(2, at(12, 10))
    and played.friends[jonas].spot() == at(8, 8)
}

test "a reply doesn't turn someone who's only passing over its reader's stone" {
  var played = with_mia_on_jonass_way()
  expect played.reply(jonas, :send(:clock))
  wait_until(edit played, 2)
  expect played.friends[mia].spot() == played.friends[jonas].spot()
  expect played.reply(mia, :send(:pretzels))
  expect played.friends.map(one => one.goal?.spot) == [some(at(15, 15)), at(12, 10)]
}

test "a friend whose phone is dead can be fetched by another" {
  var played = mia_and_jonas(at(8, 8), at(20, 10), mias_bars: 1)
  expect played.reply(mia, :send(:clock))
  wait_until(edit played, 10)
  expect not played.reply(mia, :send(:fountain))

  expect played.reply(jonas, :send(:clock))
  wait_until(edit played, 30)
  expect played.friends[jonas].phone.messages.last()?.occasion == :arrived([:mia])

  expect played.reply(jonas, :send(:fountain)) and not played.is_settled()
  wait_until(edit played, 50)
  expect played.found_count() == 2 and played.is_settled()
  expect played.friends.map(one => one.phone.bars) == [0, 1]
}

test "two who reach a landmark in the same second, from opposite sides, still meet" {
  var played = mia_and_jonas(at(9, 10), at(15, 10))
  expect played.reply(mia, :send(:clock)) and played.reply(jonas, :send(:clock))
  wait_until(edit played, 10)
  expect played.company_of(played.friends[mia]) == [:jonas]
}

test "nothing happens after midnight" {
  var played = mia_and_jonas(at(18, 10), at(40, 8))
  wait_until(edit played, 200)
  at_midnight = copy played
  for _ in 0..5 { played.tick() }
  expect not played.reply(jonas, :ask(:clock))
  expect played.is_over() and played == at_midnight
}

test "a pair isn't split up when someone else reaches their landmark first" {
  starts = [
    Start { person: :mia, spot: at(12, 14), bars: 3 },
    Start { person: :jonas, spot: at(15, 10), bars: 3 },
    Start { person: :priya, spot: at(12, 14), bars: 3 },
  ]
  var played = small_game(starts)
  expect played.reply(mia, :send(:clock)) and played.reply(jonas, :send(:clock))
  for _ in 0..8 {
    played.tick()
    expect played.company_of(played.friends[mia]).has(:priya)
  }

  expect played.company_of(played.friends[mia]) == [:jonas, :priya]
}

// Mia and Jonas wait at a clock, and from second 20 Priya and Otto walk there together.
fn news_of_a_meeting(bars: [Size]) -> List<List<Occasion>> {
  spots = [at(8, 8), at(8, 8), at(20, 10), at(20, 10)]
  starts =
    List.filled_by(4, who => Start { person: Person.all[who], spot: spots[who], bars: bars[who] })
  var played = small_game(starts)
  expect played.reply(mia, :send(:clock))
  wait_until(edit played, 20)
  expect played.reply(priya, :send(:clock)) and played.reply(otto, :ask(:clock))
  left = played.friends.map(one => one.phone.bars)
  while played.friends[priya].goal is not none { played.tick() }
  met = played.second
  wait_until(edit played, met + 60)
  expect played.friends.map(one => one.phone.bars) == left
  expect played.friends.all(one => one.phone.messages.all(sent => sent.second <= met))
  played.friends.map(
    one => one.phone.messages.filter(sent => sent.second > 20).map(sent => sent.occasion)
  )
}

test "each waiting friend whose phone works texts once, for no bar, of dead phones that join them" {
  here = Occasion.joined([:priya, :otto])
  expect news_of_a_meeting([3, 3, 1, 1]) == [[here], [here], [], []]
  expect news_of_a_meeting([1, 3, 1, 1]) == [[], [here], [], []]
}

test "nobody does if one of those who came can text" {
  expect news_of_a_meeting([3, 3, 1, 2]) == [[], [], [], [:arrived([:mia, :jonas, :priya])]]
}

test "nor does someone who's been found, when a dead phone stops on their stone" {
  var played = mia_and_jonas(at(5, 12), at(5, 7), mias_bars: 1)
  expect played.reply(mia, :send(:fountain))
  wait_until(edit played, 20)
  expect played.friends[mia].spot() == at(5, 7) and played.friends[jonas].phone.messages.size == 1
}

test "only lost friends with dead phones and a mark at one of the landmarks can be fetched" {
  starts = [
    Start { person: :mia, spot: at(8, 8), bars: 1 },
    Start { person: :jonas, spot: at(20, 10), bars: 3 },
    Start { person: :priya, spot: at(12, 12), bars: 3 },
    Start { person: :otto, spot: at(5, 12), bars: 1 },
    Start { person: :zoe, spot: at(32, 10), bars: 1 },
  ]
  var played = small_game(starts)
  wait_until(edit played, 16)
  expect played.reply(mia, :send(:clock)) and played.reply(otto, :send(:fountain))
  expect played.reply(zoe, :ask(:clock))
  guide = copy played.friends[jonas]
  expect played.fetchable_by(guide, [at(12, 10), at(30, 10)]) == [:mia, :zoe]
  expect played.fetchable_by(guide, [at(30, 10)]) == [:zoe]

  // Otto's marks are at the other fountain, until he turns up at the player's.
  expect played.fetchable_by(guide, [at(12, 22)]) == [:otto]
  wait_until(edit played, 26)
  expect played.fetchable_by(guide, [at(12, 22)]) == []
}

test "a reply that puts its reader in step with a passer-by pools them, unless both phones are dead" {
  (mias_bars, jonass_bars) = each((1, 1), (1, 2), (2, 1))
  var played = with_mia_on_jonass_way(mias_bars: mias_bars, jonass_bars: jonass_bars + 2)
  for reply in [Reply.ask(:clock), :ask(:pretzels), :send(:clock)] {
    expect played.reply(jonas, reply)
  }

  wait_until(edit played, 2)
  expect played.reply(mia, :send(:clock)) and played.company_of(played.friends[mia]) == [:jonas]
  is_heard = mias_bars + jonass_bars > 2
  expect played.friends.map(one => one.marks.stones.size) == [if is_heard { 8 } else { 16 }, 8]
}

test "a stop is refused for someone who's waiting, or who's walking with a dead phone" {
  var played = mia_and_jonas(at(18, 10), at(8, 8), mias_bars: 1)
  expect played.reply(mia, :send(:clock))
  before = copy played
  expect not played.reply(each(mia, jonas), :stop(:clock)) and played == before
}

test "a stop doesn't end the walk of someone on the same stone who's going elsewhere" {
  var played = with_mia_on_jonass_way()
  expect played.reply(jonas, :send(:clock))
  wait_until(edit played, 2)
  expect played.reply(mia, :send(:pretzels)) and played.reply(mia, :stop(:clock))
  expect played.friends[mia].goal is none and played.friends[jonas].goal?.spot == at(12, 10)
}

test "a dead phone that's being led stops with its guide, and has the same marks" {
  var played = mia_and_jonas(at(20, 10), at(20, 10), mias_bars: 1)
  expect played.reply(mia, :send(:clock))
  stop(edit played, jonas, :pretzels, 2)
  bright_dots = copy played.friends[jonas].phone.messages[0].bright_dots
  wait_until(edit played, 3)
  for one in played.friends {
    expect one.goal is none and one.marks == marks.Marks { stones: bright_dots, are_hollow: false }
  }
}

// Mia and Jonas set off together for the far clock, and a second later they're on the avenue.
fn on_the_avenue(second: Int) -> Game {
  var played = mia_and_jonas(at(22, 10), at(22, 10))
  send(edit played, mia, :clock, second - 1)
  wait_until(edit played, second)
  expect played.friends[mia].spot().x == 23
  played
}

test "those who are in the parade's way say so for a bar, and walk on" {
  var played = on_the_avenue(each(10, 109))
  expect played.reply(mia, :stop(:clock))
  answer = played.friends[mia].phone.messages.last() else panic("nothing was sent")
  expect answer.clues == [:in_parades_way, :nearest(:clock, :east, false)]
  expect answer.bright_dots.all(dot => 23 <= dot.x <= 25)
  expect played.friends.map(one => one.phone.bars) == [1, 3]
  expect played.friends.all(one => one.goal?.spot == at(30, 10) and one.marks.are_hollow)
}

test "once the parade has gone by, they can wait on the avenue" {
  var played = on_the_avenue(170)
  expect played.reply(mia, :stop(:clock))
  wait_until(edit played, 190)
  expect played.friends[mia].phone.messages.last()?.clues == [:nearest(:clock, :east, false)]
  expect played.friends.all(one => one.spot().x == 23 and not one.marks.are_hollow)
}

test "someone who's stopped on another's stone pools with them, unless both phones are dead" {
  (mias_bars, jonass_bars) = each((0, 0), (0, 1), (1, 0))
  var played = with_mia_on_jonass_way(mias_bars: mias_bars + 1, jonass_bars: jonass_bars + 2)
  expect played.reply(mia, :ask(:pretzels)) and played.reply(jonas, :send(:clock))
  wait_until(edit played, 2)
  hers = copy played.friends[mia].marks.stones
  expect played.reply(jonas, :stop(:clock)) and played.company_of(played.friends[mia]) == [:jonas]
  bright_dots = copy played.friends[jonas].phone.messages[1].bright_dots
  is_heard = mias_bars + jonass_bars > 0
  expect bright_dots.size < hers.size or not is_heard
  expect bright_dots.all(dot => hers.has(dot)) == is_heard

  // They're at no landmark, and nobody texts of it.
  wait_until(edit played, 3)
  expect played.friends.map(one => one.marks.stones)
    == [if is_heard { bright_dots } else { hers }, bright_dots]
  expect played.friends.map(one => one.phone.messages.size) == [2, 2]
}

test "whenever someone is led home, they say so in that second, and greet only if still lost" {
  starts = [
    Start { person: :mia, spot: at(5, 12), bars: 3 },
    Start { person: :jonas, spot: at(40, 8), bars: 3 },
    Start { person: :priya, spot: at(5, 12), bars: 3 },
  ]
  var played = small_game(starts)
  send(edit played, mia, :fountain, each(0..10))
  wait_until(edit played, played.second + 60)

  // Priya's turn to greet is at second 8.
  led = played.friends[priya]
  found_at = led.trail.find_where(spot => spot.is_within(2, at(5, 5))) else panic("still lost")
  greeting: List<(Size, Occasion)> = if found_at > 8 { [(8, :hello)] } else { [] }
  expect led.phone.messages.map(sent => (sent.second, sent.occasion))
    == greeting + [(found_at, :found_you)]
}
