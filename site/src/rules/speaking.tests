import ./phone { Occasion }
import ./playing { jonas, mia, mia_and_jonas, otto, priya, send, small_game, wait_until }
import ./samples { at }

// Mia and Jonas wait at a clock, and from second 20 Priya and Otto walk there together.
fn news_of_a_meeting(bars: [Size]) -> List<List<Occasion>> {
  spots = [at(8, 8), at(8, 8), at(20, 10), at(20, 10)]
  starts =
    List.filled_by(4, who => Start { person: Person.all[who], spot: spots[who], bars: bars[who] })
  var played = small_game(starts)
  expect played.reply(mia, :send(:clock))
  wait_until(edit played, 20)
  expect played.reply(priya, :send(:clock)) and played.reply(otto, :ask(:clock))
  left = played.friends.map(one => one.phone.bars)
  while played.friends[priya].goal is not none { played.tick() }
  met = played.second
  wait_until(edit played, met + 60)
  expect played.friends.map(one => one.phone.bars) == left
  expect played.friends.all(one => one.phone.messages.all(sent => sent.second <= met))
  played.friends.map(
    one => one.phone.messages.filter(sent => sent.second > 20).map(sent => sent.occasion)
  )
}

test "the first messages come in one after another" {
  var played = mia_and_jonas(at(18, 10), at(8, 8))
  wait_until(edit played, 3)
  expect played.friends.map(one => one.phone.messages.size) == [1, 0]
  wait_until(edit played, 4)
  expect played.friends.map(one => one.phone.messages.size) == [1, 1]
}

test "whenever someone is led home, they say so in that second, and greet only if still lost" {
  starts = [
    Start { person: :mia, spot: at(5, 12), bars: 3 },
    Start { person: :jonas, spot: at(40, 8), bars: 3 },
    Start { person: :priya, spot: at(5, 12), bars: 3 },
  ]
  var played = small_game(starts)
  send(edit played, mia, :fountain, each(0..10))
  wait_until(edit played, played.second + 60)

  // Priya's turn to greet is at second 8.
  led = played.friends[priya]
  found_at = led.trail.find_where(spot => spot.is_within(2, at(5, 5))) else panic("still lost")
  greeting: List<(Size, Occasion)> = if found_at > 8 { [(8, :hello)] } else { [] }
  expect led.phone.messages.map(sent => (sent.second, sent.occasion))
    == greeting + [(found_at, :found_you)]
}

test "each waiting friend whose phone works texts once, for no bar, of dead phones that join them" {
  here = Occasion.joined([:priya, :otto])
  expect news_of_a_meeting([3, 3, 1, 1]) == [[here], [here], [], []]
  expect news_of_a_meeting([1, 3, 1, 1]) == [[], [here], [], []]
}

test "nobody does if one of those who came can text" {
  expect news_of_a_meeting([3, 3, 1, 2]) == [[], [], [], [:arrived([:mia, :jonas, :priya])]]
}

test "nor does someone who's been found, when a dead phone stops on their stone" {
  var played = mia_and_jonas(at(5, 12), at(5, 7), mias_bars: 1)
  expect played.reply(mia, :send(:fountain))
  wait_until(edit played, 20)
  expect played.friends[mia].spot() == at(5, 7) and played.friends[jonas].phone.messages.size == 1
}
