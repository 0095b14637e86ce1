// Helpers for the tests that play a game by its rules, without the page.
import ./game { Game, Start }
import ./marks { Marks }
import ./samples { at, small_square }
import ./spot { Spot }
import ./square { Kind }
import ./wording

// Each friend's place in a game's list.
pub const mia = 0
pub const jonas = 1
pub const priya = 2
pub const otto = 3
pub const zoe = 4

pub fn small_game(starts: [Start]) -> Game { Game(small_square(), starts, 200) }

pub fn mia_and_jonas(hers: Spot, his: Spot, mias_bars: Size = 3, jonass_bars: Size = 3) -> Game {
  small_game([
    Start { person: :mia, spot: hers, bars: mias_bars },
    Start { person: :jonas, spot: his, bars: jonass_bars },
  ])
}

// Mia waits on the stone that Jonas will pass over at second 2, if he's sent to a clock at once.
// The crowd jostles him, so that stone is found by letting him walk there in another game.
pub fn with_mia_on_jonass_way(mias_bars: Size = 3, jonass_bars: Size = 3) -> Game {
  his_start = at(20, 10)
  var rehearsal = mia_and_jonas(at(40, 8), his_start)
  send(edit rehearsal, jonas, :clock, 0)
  wait_until(edit rehearsal, 2)
  mia_and_jonas(
    rehearsal.friends[jonas].spot(),
    his_start,
    mias_bars: mias_bars,
    jonass_bars: jonass_bars,
  )
}

pub fn wait_until(edit played: Game, second: Size) {
  require played.second <= second <= played.midnight

  while played.second < second { played.tick() }
}

// Each of these waits for that second, and then makes a reply that mustn't be refused.
pub fn send(edit played: Game, who: Size, kind: Kind, second: Size) {
  wait_until(edit played, second)
  expect played.reply(who, :send(kind))
}

pub fn ask(edit played: Game, who: Size, kind: Kind, second: Size) {
  wait_until(edit played, second)
  expect played.reply(who, :ask(kind))
}

pub fn stop(edit played: Game, who: Size, kind: Kind, second: Size) {
  wait_until(edit played, second)
  expect played.reply(who, :stop(kind))
}

// The second and the words of each message that they've sent, from this second on.
pub fn texts_since(played: Game, who: Size, second: Size) -> List<(Int, Text)> {
  sender = played.friends[who]
  sender.phone.messages
    .filter(sent => sent.second >= second)
    .map(sent => (Int(sent.second), wording.of_message(sent, sender.person)))
}

// The eight stones at each landmark where someone can stand, row by row.
fn round(landmarks: [(Int, Int)]) -> List<Spot> {
  spot.every_spot()
    .filter(one => landmarks.any(((x, y)) => [2, 4].has((one.x - x).pow(2) + (one.y - y).pow(2))))
}

pub fn hollow_round(landmarks: [(Int, Int)]) -> Marks {
  Marks { stones: round(landmarks), are_hollow: true }
}

pub fn solid_round(landmarks: [(Int, Int)]) -> Marks {
  Marks { stones: round(landmarks), are_hollow: false }
}

pub fn solid_on(stones: [(Int, Int)]) -> Marks {
  Marks { stones: spot.every_spot().filter(one => stones.has((one.x, one.y))), are_hollow: false }
}

pub fn on_last_dots(played: Game, who: Size) -> Marks {
  last = played.friends[who].phone.messages.last() else panic("nothing was sent")
  Marks { stones: last.bright_dots, are_hollow: false }
}

// The marks that Mia and Priya are expected to share.
pub fn marks_of_both(played: Game) -> Marks {
  expect played.friends[mia].marks == played.friends[priya].marks
  played.friends[mia].marks
}
