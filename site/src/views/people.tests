import random
import test_tabs { BoundingBox, BrowserTab, css, wait }
import ../player { is_drawn_on, is_inside, open_thread, send, start_game, steps_from_face }
import ../rules/person { Person }
import ../rules/square { Kind }

with test_tabs

// An initial takes up the middle half of its face, and whoever is drawn later could cover it.
fn can_read_every_initial(tab: BrowserTab) -> Bool {
  (faces, hats) =
    (tab.bounding_boxes(css(".person circle")), tab.bounding_boxes(css(".person path")))
  board = tab.bounding_box(css(".board"))
  for index, face in faces {
    initial = BoundingBox {
      x: face.x + face.width / 4.0,
      y: face.y + face.height / 4.0,
      width: face.width / 2.0,
      height: face.height / 2.0,
    }

    is_covered = (faces[index + 1..] + hats[index + 1..]).any(part => part.overlaps(initial))
    if is_covered or not is_inside(initial, board) { return false }
  }

  true
}

// Taps each of the chosen friend's messages, which takes the picture back to when it was sent.
fn check_each_message(tab: BrowserTab, sender: Str) {
  for number in 1..=tab.count(css(".received")) {
    tab.click(css(".received:nth-of-type({number})"))
    expect tab.texts(css(".time")) == tab.texts(css("[aria-pressed=true] time"))
    expect is_drawn_on(tab, sender, player.bright_dots(tab)) and can_read_every_initial(tab)
  }
}

// At 11:59:08, Mia, Priya and Zoe are all on (19, 7).
fn midnight_with_three_at_a_clock() -> BrowserTab {
  tab = start_game("Everyone came")
  tab.set_reduced_motion(true)
  wait(240s)
  send(tab, "clock")
  wait(60s)
  tab
}

test "whoever is chosen is in the middle of their stone, with their company beside them" {
  set_time_limit(480s)
  tab = midnight_with_three_at_a_clock()
  for (width, height, most) in [(1280, 800, 1.05), (360, 640, 1.65)] {
    tab.resize(width, height)
    for name in ["Mia", "Zoe"] {
      open_thread(tab, name)
      if name == "Mia" { tab.click(css(".received time", text: "11:59:08")) }
      expect tab.texts(css(".time")) == ["11:59:08"]
      expect name == "Zoe" or player.bright_dots(tab).has((19, 7))
      expect is_drawn_on(tab, name, [(19, 7)]) and can_read_every_initial(tab)
      expect ["Mia", "Priya", "Zoe"].all(other => steps_from_face(tab, other, [(19, 7)]) < most)
    }
  }
}

// Everyone is sent to the same kinds of landmark, so that they bunch up.
fn midnight_after_herding(square: Int) -> BrowserTab {
  var dice = random.new(square)
  tab = start_game("Everyone came", square: square)
  tab.set_reduced_motion(true)
  for noun in ["clock", Kind.all[dice.below(Kind.all.size)].noun, "fountain"] {
    wait(20s)
    for who in Person.all {
      open_thread(tab, who.title)
      if player.news(tab)[Int(who)] != "With you" { send(tab, noun) }
    }
  }

  wait(240s)
  tab
}

test "every message shows its sender on a bright dot, and everyone's initial" {
  set_time_limit(480s)
  (square, width, height) = each((1, 360, 640), (2, 1280, 800))
  tab = midnight_after_herding(square)
  tab.resize(width, height)
  var meetings = 0
  for who in Person.all {
    open_thread(tab, who.title)
    meetings += tab.texts(css(".received")).count(words => words.contains("I'm with"))
    check_each_message(tab, who.title)
  }

  expect meetings > 0
}

test "nothing is shaded at midnight, until a message is tapped to show its sender on a bright dot" {
  set_time_limit(480s)
  tab = player.midnight_with_jonas()
  expect tab.count(css("path.bright-dots-tint")) == 0 and tab.count(css(".received")) == 7
  check_each_message(tab, "Jonas")
}
