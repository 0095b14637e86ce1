// Whom a walker joins, where friends are waiting apart at one landmark.
import ./game { Game }
import ./night { Night }
import ./spot { Spot }
import ./wording

const mia = 0
const priya = 2
const zoe = 4

fn wait_until(edit played: Game, second: Size) {
  while played.second < second { played.tick() }
}

fn texts_at(played: Game, who: Size, second: Size) -> List<Text> {
  sender = played.friends[who]
  sender.phone.messages
    .filter(sent => sent.second == second)
    .map(sent => wording.of_message(sent, sender.person))
}

// Mia waits at a statue, Priya is stopped a stone away, and Zoe is sent there at second 28.
fn with_zoe_sent(questions_for_priya: Size) -> Game {
  var played = Night.packed.new_game(37)
  wait_until(edit played, 20)
  expect played.reply(mia, :send(:statue))
  wait_until(edit played, 22)
  expect played.reply(priya, :send(:statue))
  for _ in 0..questions_for_priya { expect played.reply(priya, :ask(:statue)) }
  wait_until(edit played, 28)
  expect played.reply(priya, :stop(:statue)) and played.reply(zoe, :send(:statue))
  expect played.friends[mia].spot() == Spot { x: 9, y: 18 }
  expect played.friends[priya].spot() == Spot { x: 8, y: 19 }
  played
}

test "someone who's sent to fetch a stranded friend joins her, and not the one beside her" {
  var played = with_zoe_sent(3)
  wait_until(edit played, 43)
  expect texts_at(played, zoe, 38)
    == ["Made it, and I'm with Priya! I'm at a statue. I can see a pretzel stand."]
  expect played.reply(zoe, :send(:balloons))
  wait_until(edit played, 50)
  expect [zoe, priya].all(who => played.friends[who].spot() == Spot { x: 4, y: 26 })
  expect played.friends[mia].spot() == Spot { x: 9, y: 18 }
}

test "sending them there again joins the other" {
  var played = with_zoe_sent(3)
  wait_until(edit played, 40)
  expect played.reply(zoe, :send(:statue))
  wait_until(edit played, 41)
  expect texts_at(played, zoe, 41) is [words]
    and words.starts_with("Made it, and I'm with Mia and Priya!")
  expect [mia, priya, zoe].all(who => played.friends[who].spot() == Spot { x: 9, y: 18 })
}

test "if both phones work, the walker joins the first in the list of friends" {
  var played = with_zoe_sent(0)
  wait_until(edit played, 39)
  expect texts_at(played, zoe, 39) is [words] and words.starts_with("Made it, and I'm with Mia!")
}
