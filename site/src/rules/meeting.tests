// Whom a walker joins at a landmark.
import random { Rng }
import ./night { Night }
import ./playing {
  ask, jonas, mia, mia_and_jonas, priya, send, small_game, stop, texts_since, wait_until, zoe,
}
import ./samples { at, small_square }

// In square 37, Mia waits at a statue, and at second 28 Priya is stopped a stone away. Three
// questions leave Priya just the bar for that.
fn with_two_apart_at_a_statue(questions_for_priya: Size) -> Game {
  var played = Night.packed.new_game(37)
  send(edit played, mia, :statue, 20)
  send(edit played, priya, :statue, 22)
  for _ in 0..questions_for_priya { ask(edit played, priya, :statue, 22) }
  stop(edit played, priya, :statue, 28)
  expect played.friends[mia].spot() == at(9, 18) and played.friends[priya].spot() == at(8, 19)
  played
}

// Some wait at a clock, often with dead phones, and the rest are sent there from near and far.
fn crowd_round_a_clock(edit dice: Rng) -> Game {
  clock = at(12, 10)
  sides = clock.surroundings(2).filter(spot => 2 <= spot.squared_distance(clock) <= 4)
  afar = clock.surroundings(4).filter(spot => small_square().landmark_beside(spot) is none)
  starts = Person.all.map(person => if dice.chance(0.6) {
    Start { person, spot: sides[dice.below(sides.size)], bars: dice.below(2) }
  } else {
    Start { person, spot: afar[dice.below(afar.size)], bars: 1 + dice.below(2) }
  })

  var played = small_game(starts)
  for who, start in starts {
    if afar.has(start.spot) { expect played.reply(who, :send(:clock)) }
  }

  played
}

test "a friend whose phone is dead can be fetched by another" {
  var played = mia_and_jonas(at(8, 8), at(20, 10), mias_bars: 1)
  expect played.reply(mia, :send(:clock))
  wait_until(edit played, 10)
  expect not played.reply(mia, :send(:fountain))

  expect played.reply(jonas, :send(:clock))
  wait_until(edit played, 30)
  expect played.friends[jonas].phone.messages.last()?.occasion == :arrived([:mia])

  expect played.reply(jonas, :send(:fountain)) and not played.is_settled()
  wait_until(edit played, 50)
  expect played.found_count() == 2 and played.is_settled()
  expect played.friends.map(one => one.phone.bars) == [0, 1]
}

test "two who reach a landmark in the same second, from opposite sides, still meet" {
  var played = mia_and_jonas(at(9, 10), at(15, 10))
  expect played.reply(mia, :send(:clock)) and played.reply(jonas, :send(:clock))
  wait_until(edit played, 10)
  expect played.company_of(played.friends[mia]) == [:jonas]
}

test "a pair isn't split up when someone else reaches their landmark first" {
  starts = [
    Start { person: :mia, spot: at(12, 14), bars: 3 },
    Start { person: :jonas, spot: at(15, 10), bars: 3 },
    Start { person: :priya, spot: at(12, 14), bars: 3 },
  ]
  var played = small_game(starts)
  expect played.reply(mia, :send(:clock)) and played.reply(jonas, :send(:clock))
  for _ in 0..8 {
    played.tick()
    expect played.company_of(played.friends[mia]).has(:priya)
  }

  expect played.company_of(played.friends[mia]) == [:jonas, :priya]
}

test "someone who's waiting at another landmark of that kind isn't joined, even if stranded" {
  starts = [
    Start { person: :mia, spot: at(22, 10), bars: 3 },
    Start { person: :jonas, spot: at(12, 12), bars: each(0, 3) },
    Start { person: :priya, spot: at(32, 10), bars: 3 },
  ]
  var played = small_game(starts)
  expect played.reply(mia, :send(:clock))
  wait_until(edit played, 20)
  expect played.friends[mia].spot() == at(32, 10) and played.friends[mia].goal is none
}

test "someone who's sent to fetch a stranded friend joins her, and not the one beside her" {
  var played = with_two_apart_at_a_statue(3)
  send(edit played, zoe, :statue, 28)
  wait_until(edit played, 43)
  expect texts_since(played, zoe, 38)
    == [(38, "Made it, and I'm with Priya! I'm at a statue. I can see a pretzel stand.")]
  expect played.reply(zoe, :send(:balloons))
  wait_until(edit played, 50)
  expect [zoe, priya].all(who => played.friends[who].spot() == at(4, 26))
  expect played.friends[mia].spot() == at(9, 18)
}

test "sending them there again joins the other" {
  var played = with_two_apart_at_a_statue(3)
  send(edit played, zoe, :statue, 28)
  send(edit played, zoe, :statue, 40)
  wait_until(edit played, 41)
  expect texts_since(played, zoe, 41) is [(41, words)]
    and words.starts_with("Made it, and I'm with Mia and Priya!")
  expect [mia, priya, zoe].all(who => played.friends[who].spot() == at(9, 18))
}

test "if both phones work, the walker joins the first in the list of friends" {
  var played = with_two_apart_at_a_statue(0)
  send(edit played, zoe, :statue, 28)
  wait_until(edit played, 39)
  expect texts_since(played, zoe, 39) is [(39, words)]
    and words.starts_with("Made it, and I'm with Mia!")
}

test "a walker whose own phone is dead joins the stranded too, and nobody hears until they're met" {
  var played = with_two_apart_at_a_statue(3)
  for _ in 0..4 { ask(edit played, zoe, :statue, 28) }
  send(edit played, zoe, :statue, 28)
  expect played.friends[zoe].phone.is_dead()
  (priyas, zoes) = (copy played.friends[priya].marks, copy played.friends[zoe].marks)
  expect priyas.stones.size == 22 and not priyas.are_hollow
  expect zoes.stones.size == 24 and zoes.are_hollow

  wait_until(edit played, 38)
  expect played.company_of(played.friends[zoe]) == [:priya]
  expect played.friends[zoe].spot() == at(8, 19) and played.friends[mia].spot() == at(9, 18)
  expect [mia, priya, zoe].all(who => texts_since(played, who, 38) == [])
  expect played.friends[priya].marks == priyas and played.friends[zoe].marks == zoes

  send(edit played, mia, :statue, 45)
  wait_until(edit played, 46)
  expect texts_since(played, mia, 46)
    == [(46, "Made it, and I'm with Priya and Zoe! I'm at a statue. I can see a pretzel stand.")]
  shared = played.friends[mia].marks
  expect shared.stones.size == 7 and not shared.are_hollow
  expect [priya, zoe].all(who => played.friends[who].marks == shared)
}

test "every walk ends, with someone who's stranded there or else with anyone who's waiting" {
  set_time_limit(120s)
  var dice = random.new(each(1..=150))
  var played = crowd_round_a_clock(edit dice)
  for _ in 0..20 {
    before = copy played.friends
    waiting = before.filter(one => one.goal is none)
    stranded = waiting.filter(
      one => waiting.all(other => other.spot() != one.spot() or other.phone.bars == 0)
    )
    hosts = if stranded.is_empty() { waiting } else { stranded }
    played.tick()
    for who, one in played.friends {
      has_arrived = before[who].goal is not none and one.goal is none
      expect not has_arrived or hosts.is_empty() or hosts.any(host => host.spot() == one.spot())
    }
  }

  expect played.friends.all(one => one.goal is none)
}
