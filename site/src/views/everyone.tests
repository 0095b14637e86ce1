import test_tabs { BoundingBox, BrowserTab, css, wait }
import ../player { ask, bars, is_inside, marks, open_thread, send, start_game, stones }

with test_tabs

const switch = "Where's everyone?"

fn is_on(tab: BrowserTab) -> Bool {
  is_pressed = tab.attribute(switch, "aria-pressed") == "true"
  expect tab.count(css("path.possible, path.bright-dots")) == if is_pressed { 0 } else { 2 }
  is_pressed
}

fn round(landmarks: [(Int, Int)]) -> List<(Int, Int)> {
  player.stones_where(stone => landmarks.any(one => [2, 4].has(player.squared_gap(stone, one))))
}

// The stones that have this friend's marks, and whether they're drawn hollow.
fn drawn(tab: BrowserTab, name: Str) -> (List<(Int, Int)>, Bool) {
  (stones(tab, "#marks-{name} .mark"), tab.count(css("#marks-{name} .hole")) > 0)
}

test "marks take the place of the shading until a message is tapped" {
  set_time_limit(120s)
  tab = start_game()
  expect not is_on(tab) and marks(tab) == []
  tab.press("e")
  expect is_on(tab) and marks(tab) == ["Mia, waiting at one of 353 places"]
  wait(12s)
  expect marks(tab) == [
    "Mia, waiting at one of 353 places", "Jonas, waiting at one of 315 places",
    "Priya, waiting at one of 557 places", "Otto, waiting at one of 572 places",
  ]
  tab.press("2")
  expect is_on(tab)

  tab.click("clock 1")
  tab.press("e")
  tab.press("e")
  expect tab.is_visible("Go to the clock!") and is_on(tab) and bars(tab) == [6, 6, 6, 6]
  tab.press("escape")
  tab.click(css(".received"))
  expect not is_on(tab) and marks(tab) == [] and player.bright_dots(tab).size == 315
}

test "a walker's hollow marks become the bright dots of her arrival" {
  set_time_limit(120s)
  tab = start_game()
  tab.click(switch)
  send(tab, "clock")
  expect marks(tab) == ["Mia, heading for one of 24 places"]
  expect drawn(tab, "mia") == (round([(20, 8), (20, 21), (37, 17)]), true)
  wait(9s)
  expect marks(tab)[0] == "Mia, waiting at one of 20 places"
  arrived = drawn(tab, "mia")
  tab.click(switch)
  expect arrived == (player.bright_dots(tab), false)
}

test "the marks on the YOU sign are small, and none is lost" {
  set_time_limit(120s)
  tab = start_game()
  bright_dots = player.bright_dots(tab)
  tab.press("e")
  small = stones(tab, "#marks-mia .small-mark")
  expect small == [(27, 6), (28, 6), (29, 6), (27, 7), (28, 7), (29, 7)]
  expect (drawn(tab, "mia").0 + small).sorted() == bright_dots.sorted()
}

test "someone who can only be coming to the player has no marks, and nor has someone who's found" {
  set_time_limit(120s)
  tab = start_game()
  tab.press("e")
  wait(4s)
  open_thread(tab, "Jonas")
  for (noun, count) in [("statue", 24), ("pretzel stand", 16)] {
    send(tab, noun)
    expect marks(tab)[1] == "Jonas, heading for one of {count} places"
    wait(10s)
  }

  send(tab, "fountain")
  expect tab.count(css("#marks-jonas")) == 0
  wait(5s)
  expect tab.is_visible("1 of 4 with you") and tab.count(css("#marks-jonas")) == 0
  expect is_on(tab)
}

test "a waiting friend tells of a dead phone's arrival, and they share their marks" {
  set_time_limit(120s)
  tab = start_game()
  player.send_mia_after_priya(tab)
  open_thread(tab, "Priya")
  tab.press("e")
  wait(10s)
  expect drawn(tab, "mia") == (round([(20, 8), (20, 21)]), true)
  expect drawn(tab, "priya") == (round(player.clocks), false)

  wait(1s)
  expect tab.texts(css(".received span")).last() == "Mia is here! I'm at a clock."
  expect tab.texts(css(".received time")).last() == "11:56:21" and bars(tab) == [0, 6, 5, 6]
  for name in ["mia", "priya"] {
    expect drawn(tab, name) == (round([(20, 8), (20, 21)]), false)
  }

  tab.press("e")
  expect player.bright_dots(tab) == round([(20, 8), (20, 21)])
}

test "dead phones keep their marks until midnight, when the view goes" {
  set_time_limit(240s)
  tab = start_game()
  player.send_mia_after_priya(tab, wasted_by_priya: 5)
  tab.press("e")
  wait(229s)
  expect tab.is_visible("11:59:59")
  expect drawn(tab, "mia") == (round([(20, 8), (20, 21)]), true)
  expect drawn(tab, "priya") == (round(player.clocks), true)

  wait(1s)
  for _ in 0..2 {
    expect marks(tab) == [] and not tab.is_visible(switch)
    tab.press("e")
  }

  tab.click("Same again")
  expect not is_on(tab)
}

test "on a desktop or a phone, the switch can be tapped, and only the chosen friend stands out" {
  set_time_limit(240s)
  (width, height) = each((1280, 800), (360, 640))
  tab = start_game("Everyone came", has_touch: true, window: (width, height))
  wait(20s)
  tab.tap(switch)
  expect marks(tab).size == 6
  page = tab.bounding_box(css("html"))
  expect page.height <= F64(height) and not tab.overflows_horizontally(css("html"))
  for index, name in ["mia", "jonas", "priya", "otto", "zoe", "sam"] {
    tab.press("{index + 1}")
    expect tab.count(css(".chosen")) == 1 and tab.count(css("#marks-{name} .chosen")) == 1
  }
}

test "the top bar has room for the switch, even with the parade's longest news" {
  set_time_limit(240s)
  tab = start_game("Everyone came", has_touch: each(false, true))
  wait(45s)
  for width in [320, 360, 420, 421, 680, 681, 1000, 1001] {
    tab.resize(width, 640)
    window = BoundingBox { x: 0.0, y: 0.0, width: F64(width), height: 640.0 }
    parts = tab.bounding_boxes(css("header :is(p, button)"))
    expect parts.size == 7 and parts.all(part => is_inside(part, window))
    expect tab.bounding_box(switch).width >= 28.0 and not tab.overflows_horizontally(css("header"))
  }
}
