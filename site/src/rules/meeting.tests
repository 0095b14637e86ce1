// Whom a walker joins, where friends are waiting apart at one landmark.
import random { Rng }
import ./game { Game, Start }
import ./night { Night }
import ./person { Person }
import ./samples { at, small_square }
import ./spot { Spot }
import ./wording

const mia = 0
const priya = 2
const zoe = 4

fn wait_until(edit played: Game, second: Size) {
  while played.second < second { played.tick() }
}

fn texts_at(played: Game, who: Size, second: Size) -> List<Text> {
  sender = played.friends[who]
  sender.phone.messages
    .filter(sent => sent.second == second)
    .map(sent => wording.of_message(sent, sender.person))
}

// Mia waits at a statue, Priya is stopped a stone away, and Zoe is sent there at second 28.
fn with_zoe_sent(questions_for_priya: Size) -> Game {
  var played = Night.packed.new_game(37)
  wait_until(edit played, 20)
  expect played.reply(mia, :send(:statue))
  wait_until(edit played, 22)
  expect played.reply(priya, :send(:statue))
  for _ in 0..questions_for_priya { expect played.reply(priya, :ask(:statue)) }
  wait_until(edit played, 28)
  expect played.reply(priya, :stop(:statue)) and played.reply(zoe, :send(:statue))
  expect played.friends[mia].spot() == Spot { x: 9, y: 18 }
  expect played.friends[priya].spot() == Spot { x: 8, y: 19 }
  played
}

test "someone who's sent to fetch a stranded friend joins her, and not the one beside her" {
  var played = with_zoe_sent(3)
  wait_until(edit played, 43)
  expect texts_at(played, zoe, 38)
    == ["Made it, and I'm with Priya! I'm at a statue. I can see a pretzel stand."]
  expect played.reply(zoe, :send(:balloons))
  wait_until(edit played, 50)
  expect [zoe, priya].all(who => played.friends[who].spot() == Spot { x: 4, y: 26 })
  expect played.friends[mia].spot() == Spot { x: 9, y: 18 }
}

test "sending them there again joins the other" {
  var played = with_zoe_sent(3)
  wait_until(edit played, 40)
  expect played.reply(zoe, :send(:statue))
  wait_until(edit played, 41)
  expect texts_at(played, zoe, 41) is [words]
    and words.starts_with("Made it, and I'm with Mia and Priya!")
  expect [mia, priya, zoe].all(who => played.friends[who].spot() == Spot { x: 9, y: 18 })
}

test "if both phones work, the walker joins the first in the list of friends" {
  var played = with_zoe_sent(0)
  wait_until(edit played, 39)
  expect texts_at(played, zoe, 39) is [words] and words.starts_with("Made it, and I'm with Mia!")
}

test "someone who's waiting at another landmark of that kind isn't joined, even if stranded" {
  starts = [
    Start { person: :mia, spot: at(22, 10), bars: 3 },
    Start { person: :jonas, spot: at(12, 12), bars: each(0, 3) },
    Start { person: :priya, spot: at(32, 10), bars: 3 },
  ]
  var played = Game(small_square(), starts, 200)
  expect played.reply(mia, :send(:clock))
  wait_until(edit played, 20)
  expect played.friends[mia].spot() == at(32, 10) and played.friends[mia].goal is none
}

// Some wait at a clock, often with dead phones, and the rest are sent there from near and far.
fn crowd_round_a_clock(edit dice: Rng) -> Game {
  clock = at(12, 10)
  sides = clock.surroundings(2).filter(spot => 2 <= spot.squared_distance(clock) <= 4)
  afar = clock.surroundings(4).filter(spot => small_square().landmark_beside(spot) is none)
  starts = Person.all.map(person => if dice.chance(0.6) {
    Start { person, spot: sides[dice.below(sides.size)], bars: dice.below(2) }
  } else {
    Start { person, spot: afar[dice.below(afar.size)], bars: 1 + dice.below(2) }
  })

  var played = Game(small_square(), starts, 200)
  for who, start in starts {
    if afar.has(start.spot) { expect played.reply(who, :send(:clock)) }
  }

  played
}

test "every walk ends, with someone who's stranded there or else with anyone who's waiting" {
  set_time_limit(120s)
  var dice = random.new(each(1..=150))
  var played = crowd_round_a_clock(edit dice)
  for _ in 0..20 {
    before = copy played.friends
    waiting = before.filter(one => one.goal is none)
    stranded = waiting.filter(
      one => waiting.all(other => other.spot() != one.spot() or other.phone.bars == 0)
    )
    hosts = if stranded.is_empty() { waiting } else { stranded }
    played.tick()
    for who, one in played.friends {
      has_arrived = before[who].goal is not none and one.goal is none
      expect not has_arrived or hosts.is_empty() or hosts.any(host => host.spot() == one.spot())
    }
  }

  expect played.friends.all(one => one.goal is none)
}

test "a walker whose own phone is dead joins the stranded too, and nobody hears until they're met" {
  var played = Night.packed.new_game(37)
  wait_until(edit played, 20)
  expect played.reply(mia, :send(:statue))
  wait_until(edit played, 22)
  expect played.reply(priya, :send(:statue))
  for _ in 0..3 { expect played.reply(priya, :ask(:statue)) }
  wait_until(edit played, 28)
  expect played.reply(priya, :stop(:statue))
  for _ in 0..4 { expect played.reply(zoe, :ask(:statue)) }
  expect played.reply(zoe, :send(:statue)) and played.friends[zoe].phone.is_dead()
  (priyas, zoes) = (copy played.friends[priya].marks, copy played.friends[zoe].marks)
  expect priyas.stones.size == 22 and not priyas.are_hollow
  expect zoes.stones.size == 24 and zoes.are_hollow

  wait_until(edit played, 38)
  expect played.company_of(played.friends[zoe]) == [:priya]
  expect played.friends[zoe].spot() == at(8, 19) and played.friends[mia].spot() == at(9, 18)
  expect [mia, priya, zoe].all(who => texts_at(played, who, 38) == [])
  expect played.friends[priya].marks == priyas and played.friends[zoe].marks == zoes

  wait_until(edit played, 45)
  expect played.reply(mia, :send(:statue))
  wait_until(edit played, 46)
  expect texts_at(played, mia, 46)
    == ["Made it, and I'm with Priya and Zoe! I'm at a statue. I can see a pretzel stand."]
  shared = played.friends[mia].marks
  expect shared.stones.size == 7 and not shared.are_hollow
  expect [priya, zoe].all(who => played.friends[who].marks == shared)
}
