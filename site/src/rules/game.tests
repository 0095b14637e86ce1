import ./phone { Occasion }
import ./samples { at, small_square }

fn game_of(mia: Spot, jonas: Spot, mias_bars: Size = 3) -> Game {
  starts = [
    Start { person: :mia, spot: mia, bars: mias_bars },
    Start { person: :jonas, spot: jonas, bars: 3 },
  ]
  Game(small_square(), starts, 200)
}

fn pass(edit night: Game, seconds: Int) {
  for _ in 0..seconds { night.tick() }
}

test "the first messages come in one after another" {
  var night = game_of(at(18, 10), at(8, 8))
  pass(edit night, 3)
  expect night.friends.map(one => one.phone.messages.size) == [1, 0]
  pass(edit night, 1)
  expect night.friends.map(one => one.phone.messages.size) == [1, 1]
}

test "a reply moves only the friend that it's for" {
  var night = game_of(at(18, 10), at(8, 8))
  expect night.reply(0, :send(:clock))
  pass(edit night, 10)
  expect night.friends[0].spot().is_within(2, at(12, 10)) and night.friends[1].spot() == at(8, 8)
}

test "a reply doesn't turn someone who's only passing over its reader's stone" {
  var alone = game_of(at(40, 8), at(20, 10))
  expect alone.reply(1, :send(:clock))
  pass(edit alone, 2)

  var night = game_of(alone.friends[1].spot(), at(20, 10))
  expect night.reply(1, :send(:clock))
  pass(edit night, 2)
  expect night.friends[0].spot() == night.friends[1].spot()
  expect night.reply(0, :send(:pretzels))
  expect night.friends.map(one => one.goal?.spot) == [some(at(15, 15)), at(12, 10)]
}

test "a friend whose phone is dead can be fetched by another" {
  var night = game_of(at(8, 8), at(20, 10), mias_bars: 1)
  expect night.reply(0, :send(:clock))
  pass(edit night, 10)
  expect not night.reply(0, :send(:fountain))

  expect night.reply(1, :send(:clock))
  pass(edit night, 20)
  expect night.friends[1].phone.messages.last()?.occasion == :arrived([:mia])

  expect night.reply(1, :send(:fountain)) and not night.is_settled()
  pass(edit night, 20)
  expect night.found_count() == 2 and night.is_settled()
  expect night.friends.map(one => one.phone.bars) == [0, 1]
}

test "two who reach a landmark in the same second, from opposite sides, still meet" {
  var night = game_of(at(9, 10), at(15, 10))
  expect night.reply(0, :send(:clock)) and night.reply(1, :send(:clock))
  pass(edit night, 10)
  expect night.company_of(night.friends[0]) == [:jonas]
}

test "nothing happens after midnight" {
  var night = game_of(at(18, 10), at(40, 8))
  pass(edit night, 200)
  at_midnight = copy night
  pass(edit night, 5)
  expect not night.reply(1, :ask(:clock))
  expect night.is_over() and night == at_midnight
}

test "a pair isn't split up when someone else reaches their landmark first" {
  starts = [
    Start { person: :mia, spot: at(12, 14), bars: 3 },
    Start { person: :jonas, spot: at(15, 10), bars: 3 },
    Start { person: :priya, spot: at(12, 14), bars: 3 },
  ]
  var night = Game(small_square(), starts, 200)
  expect night.reply(0, :send(:clock)) and night.reply(1, :send(:clock))
  for _ in 0..8 {
    night.tick()
    expect night.company_of(night.friends[0]).has(:priya)
  }

  expect night.company_of(night.friends[0]) == [:jonas, :priya]
}

// Mia and Jonas wait at a clock, and from second 20 Priya and Otto walk there together.
fn news_of_a_meeting(bars: [Size]) -> List<List<Occasion>> {
  spots = [at(8, 8), at(8, 8), at(20, 10), at(20, 10)]
  starts =
    List.filled_by(4, who => Start { person: Person.all[who], spot: spots[who], bars: bars[who] })
  var night = Game(small_square(), starts, 200)
  expect night.reply(0, :send(:clock))
  pass(edit night, 20)
  expect night.reply(2, :send(:clock)) and night.reply(3, :ask(:clock))
  left = night.friends.map(one => one.phone.bars)
  while night.friends[2].goal is not none { night.tick() }
  met = night.second
  pass(edit night, 60)
  expect night.friends.map(one => one.phone.bars) == left
  expect night.friends.all(one => one.phone.messages.all(sent => sent.second <= met))
  night.friends.map(
    one => one.phone.messages.filter(sent => sent.second > 20).map(sent => sent.occasion)
  )
}

test "each waiting friend whose phone works texts once, for no bar, of dead phones that join them" {
  here = Occasion.joined([:priya, :otto])
  expect news_of_a_meeting([3, 3, 1, 1]) == [[here], [here], [], []]
  expect news_of_a_meeting([1, 3, 1, 1]) == [[], [here], [], []]
}

test "nobody does if one of those who came can text" {
  expect news_of_a_meeting([3, 3, 1, 2]) == [[], [], [], [:arrived([:mia, :jonas, :priya])]]
}

test "nor does someone who's been found, when a dead phone stops on their stone" {
  var night = game_of(at(5, 12), at(5, 7), mias_bars: 1)
  expect night.reply(0, :send(:fountain))
  pass(edit night, 20)
  expect night.friends[0].spot() == at(5, 7) and night.friends[1].phone.messages.size == 1
}

test "only lost friends with dead phones and a mark at one of the landmarks can be fetched" {
  starts = [
    Start { person: :mia, spot: at(8, 8), bars: 1 },
    Start { person: :jonas, spot: at(20, 10), bars: 3 },
    Start { person: :priya, spot: at(12, 12), bars: 3 },
    Start { person: :otto, spot: at(5, 12), bars: 1 },
    Start { person: :zoe, spot: at(32, 10), bars: 1 },
  ]
  var night = Game(small_square(), starts, 200)
  pass(edit night, 16)
  expect night.reply(0, :send(:clock)) and night.reply(3, :send(:fountain))
  expect night.reply(4, :ask(:clock))
  jonas = copy night.friends[1]
  expect night.fetchable_by(jonas, [at(12, 10), at(30, 10)]) == [:mia, :zoe]
  expect night.fetchable_by(jonas, [at(30, 10)]) == [:zoe]

  // Otto's marks are at the other fountain, until he turns up at the player's.
  expect night.fetchable_by(jonas, [at(12, 22)]) == [:otto]
  pass(edit night, 10)
  expect night.fetchable_by(jonas, [at(12, 22)]) == []
}

test "a reply that puts its reader in step with a passer-by pools them, unless both phones are dead" {
  var alone = game_of(at(40, 8), at(20, 10))
  expect alone.reply(1, :send(:clock))
  pass(edit alone, 2)

  (mias_bars, jonass_bars) = each((1, 1), (1, 2), (2, 1))
  starts = [
    Start { person: :mia, spot: alone.friends[1].spot(), bars: mias_bars },
    Start { person: :jonas, spot: at(20, 10), bars: jonass_bars + 2 },
  ]
  var night = Game(small_square(), starts, 200)
  for reply in [Reply.ask(:clock), :ask(:pretzels), :send(:clock)] { expect night.reply(1, reply) }
  pass(edit night, 2)
  expect night.reply(0, :send(:clock)) and night.company_of(night.friends[0]) == [:jonas]
  is_heard = mias_bars + jonass_bars > 2
  expect night.friends.map(one => one.marks.stones.size) == [if is_heard { 8 } else { 16 }, 8]
}

test "a stop is refused for someone who's waiting, or who's walking with a dead phone" {
  var night = game_of(at(18, 10), at(8, 8), mias_bars: 1)
  expect night.reply(0, :send(:clock))
  before = copy night
  expect not night.reply(each(0, 1), :stop(:clock)) and night == before
}

test "a stop doesn't end the walk of someone on the same stone who's going elsewhere" {
  var alone = game_of(at(40, 8), at(20, 10))
  expect alone.reply(1, :send(:clock))
  pass(edit alone, 2)

  var night = game_of(alone.friends[1].spot(), at(20, 10))
  expect night.reply(1, :send(:clock))
  pass(edit night, 2)
  expect night.reply(0, :send(:pretzels)) and night.reply(0, :stop(:clock))
  expect night.friends[0].goal is none and night.friends[1].goal?.spot == at(12, 10)
}

test "a dead phone that's being led stops with its guide, and has the same marks" {
  var night = game_of(at(20, 10), at(20, 10), mias_bars: 1)
  expect night.reply(0, :send(:clock))
  pass(edit night, 2)
  expect night.reply(1, :stop(:pretzels))
  bright_dots = copy night.friends[1].phone.messages[0].bright_dots
  pass(edit night, 1)
  for one in night.friends {
    expect one.goal is none and one.marks == marks.Marks { stones: bright_dots, are_hollow: false }
  }
}

// Mia and Jonas set off together for the far clock, and a second later they're on the avenue.
fn on_the_avenue(second: Int) -> Game {
  var night = game_of(at(22, 10), at(22, 10))
  pass(edit night, second - 1)
  expect night.reply(0, :send(:clock))
  pass(edit night, 1)
  expect night.friends[0].spot().x == 23
  night
}

test "those who are in the parade's way say so for a bar, and walk on" {
  var night = on_the_avenue(each(10, 109))
  expect night.reply(0, :stop(:clock))
  answer = night.friends[0].phone.messages.last() else panic("nothing was sent")
  expect answer.clues == [:in_parades_way, :nearest(:clock, :east, false)]
  expect answer.bright_dots.all(dot => 23 <= dot.x <= 25)
  expect night.friends.map(one => one.phone.bars) == [1, 3]
  expect night.friends.all(one => one.goal?.spot == at(30, 10) and one.marks.are_hollow)
}

test "once the parade has gone by, they can wait on the avenue" {
  var night = on_the_avenue(170)
  expect night.reply(0, :stop(:clock))
  pass(edit night, 20)
  expect night.friends[0].phone.messages.last()?.clues == [:nearest(:clock, :east, false)]
  expect night.friends.all(one => one.spot().x == 23 and not one.marks.are_hollow)
}

test "someone who's stopped on another's stone pools with them, unless both phones are dead" {
  var alone = game_of(at(40, 8), at(20, 10))
  expect alone.reply(1, :send(:clock))
  pass(edit alone, 2)

  (mias_bars, jonass_bars) = each((0, 0), (0, 1), (1, 0))
  starts = [
    Start { person: :mia, spot: alone.friends[1].spot(), bars: mias_bars + 1 },
    Start { person: :jonas, spot: at(20, 10), bars: jonass_bars + 2 },
  ]
  var night = Game(small_square(), starts, 200)
  expect night.reply(0, :ask(:pretzels)) and night.reply(1, :send(:clock))
  pass(edit night, 2)
  hers = copy night.friends[0].marks.stones
  expect night.reply(1, :stop(:clock)) and night.company_of(night.friends[0]) == [:jonas]
  bright_dots = copy night.friends[1].phone.messages[1].bright_dots
  is_heard = mias_bars + jonass_bars > 0
  expect bright_dots.size < hers.size or not is_heard
  expect bright_dots.all(dot => hers.has(dot)) == is_heard

  // They're at no landmark, and nobody texts of it.
  pass(edit night, 1)
  expect night.friends.map(one => one.marks.stones)
    == [if is_heard { bright_dots } else { hers }, bright_dots]
  expect night.friends.map(one => one.phone.messages.size) == [2, 2]
}

test "whenever someone is led home, they say so in that second, and greet only if still lost" {
  starts = [
    Start { person: :mia, spot: at(5, 12), bars: 3 },
    Start { person: :jonas, spot: at(40, 8), bars: 3 },
    Start { person: :priya, spot: at(5, 12), bars: 3 },
  ]
  var night = Game(small_square(), starts, 200)
  pass(edit night, each(0..10))
  expect night.reply(0, :send(:fountain))
  pass(edit night, 60)

  // Priya's turn to greet is at second 8.
  priya = night.friends[2]
  found_at = priya.trail.find_where(spot => spot.is_within(2, at(5, 5))) else panic("still lost")
  greeting: List<(Size, Occasion)> = if found_at > 8 { [(8, :hello)] } else { [] }
  expect priya.phone.messages.map(sent => (sent.second, sent.occasion))
    == greeting + [(found_at, :found_you)]
}
