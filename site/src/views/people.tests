import random
import test_tabs { BoundingBox, BrowserTab, css, wait }
import ../player { is_inside, open_thread, send, start_game, stones }
import ../rules/person { Person }
import ../rules/square { Kind }

with test_tabs

// The middle of a friend's face, as a column and a row.
fn place_of(name: Str, tab: BrowserTab) -> (F64, F64) {
  face = tab.bounding_box(css(".person[aria-label={name}] circle"))
  board = tab.bounding_box(css(".board"))
  stone = board.width / 54.0
  (
    (face.x + face.width / 2.0 - board.x) / stone - 3.0,
    (face.y + face.height / 2.0 - board.y) / stone - 4.5,
  )
}

fn steps_from(stone: (Int, Int), place: (F64, F64)) -> F64 {
  (place.0 - F64(stone.0)).hypot(place.1 - F64(stone.1))
}

// An initial takes up the middle half of its face, and whoever is drawn later could cover it.
fn can_read_every_initial(tab: BrowserTab) -> Bool {
  (faces, hats) =
    (tab.bounding_boxes(css(".person circle")), tab.bounding_boxes(css(".person path")))
  board = tab.bounding_box(css(".board"))
  for index, face in faces {
    initial = BoundingBox {
      x: face.x + face.width / 4.0,
      y: face.y + face.height / 4.0,
      width: face.width / 2.0,
      height: face.height / 2.0,
    }

    is_covered = (faces[index + 1..] + hats[index + 1..]).any(part => part.overlaps(initial))
    if is_covered or not is_inside(initial, board) { return false }
  }

  true
}

// At 11:59:08, Mia, Priya and Zoe are all on (19, 7).
fn midnight_with_three_at_a_clock() -> BrowserTab {
  tab = start_game("Everyone came")
  tab.set_reduced_motion(true)
  wait(240s)
  send(tab, "clock")
  wait(60s)
  tab
}

test "whoever is chosen is in the middle of their stone, with their company beside them" {
  set_time_limit(480s)
  tab = midnight_with_three_at_a_clock()
  for (width, height, most) in [(1280, 800, 1.05), (360, 640, 1.65)] {
    tab.resize(width, height)
    for name in ["Mia", "Zoe"] {
      open_thread(tab, name)
      if name == "Mia" { tab.click(css(".received time", text: "11:59:08")) }
      expect tab.texts(css(".time")) == ["11:59:08"]
      expect name == "Zoe" or player.bright_dots(tab).has((19, 7))
      expect steps_from((19, 7), place_of(name, tab)) < 0.05 and can_read_every_initial(tab)
      expect ["Mia", "Priya", "Zoe"].all(other => steps_from((19, 7), place_of(other, tab)) < most)
    }
  }
}

// Everyone is sent to the same kinds of landmark, so that they bunch up.
fn midnight_after_herding(square: Int) -> BrowserTab {
  var dice = random.new(square)
  tab = start_game("Everyone came", square: square)
  tab.set_reduced_motion(true)
  for noun in ["clock", Kind.all[dice.below(Kind.all.size)].noun, "fountain"] {
    wait(20s)
    for who in Person.all {
      open_thread(tab, who.title)
      if player.news(tab)[Int(who)] != "With you" { send(tab, noun) }
    }
  }

  wait(240s)
  tab
}

test "every message shows its sender on a bright dot, and everyone's initial" {
  set_time_limit(480s)
  (square, width, height) = each((1, 360, 640), (2, 1280, 800))
  tab = midnight_after_herding(square)
  tab.resize(width, height)
  var meetings = 0
  for who in Person.all {
    open_thread(tab, who.title)
    meetings += tab.texts(css(".received")).count(words => words.contains("I'm with"))
    for number in 1..=tab.count(css(".received")) {
      tab.click(css(".received:nth-of-type({number})"))
      place = place_of(who.title, tab)
      expect player.bright_dots(tab).any(dot => steps_from(dot, place) < 0.05)
      expect can_read_every_initial(tab)
    }
  }

  expect meetings > 0
}
