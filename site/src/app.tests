import test_tabs { BoundingBox, BrowserTab, css, open_tab, wait }
import ./player { ask, bars, is_inside, open_thread, start_game }

with test_tabs

test "the title shows the square and a first message, and the clock waits" {
  tab = open_tab("/?square=1")
  expect tab.count(css(".landmark")) == 28
  expect tab.attribute(css(".you"), "transform") == "translate(570 210)"
  expect tab.has_text(css(".sample"), "I can see a fountain and a carousel.")
  wait(10s)
  tab.click(css(".night b", text: "Everyone came"))
  expect tab.is_visible("11:55:00") and tab.is_visible("0 of 6 with you")
}

test "each side's name is drawn on the side that messages mean by it" {
  tab = open_tab("/?square=1")
  [north, east, south, west] = ["cathedral", "station", "river", "opera"].map(
    name => tab.bounding_box(css("text.side", text: name))
  ) else panic("four sides")
  expect west.x < north.x < east.x and north.y < west.y < south.y
}

test "tapping a landmark at the title begins the night that's shown" {
  tab = open_tab("/?square=1")
  ask(tab, "clock")
  wait(2s)
  expect tab.is_visible("11:57:02") and bars(tab) == [6, 7]
}

test "a link to a square that doesn't exist gives some other square" {
  tab = open_tab("/?square={each("0", "10000", "fountain")}")
  expect tab.count(css(".landmark")) == 28
}

test "the clock stops for a pause, and runs four times as fast in a hurry" {
  tab = start_game()
  tab.click("Pause")
  wait(30s)
  tab.click("Carry on")
  wait(2s)
  expect tab.is_visible("11:56:02")

  // The second that has begun still takes its full time.
  tab.click("Hurry")
  wait(3s)
  expect tab.is_visible("11:56:11")
}

test "leaving the tab pauses the game, and drops a reply that was half made" {
  tab = start_game()
  tab.click("clock 1")
  tab.hide()
  wait(1m)
  tab.show()
  tab.click("Carry on")
  expect tab.is_visible("11:56:00") and not tab.is_visible("Go to the clock!")
}

test "a game that's given up leaves nothing behind" {
  set_time_limit(120s)
  tab = start_game()
  wait(12s)
  open_thread(tab, "Otto")
  ask(tab, "clock")
  tab.click("Hurry")
  tab.click("Pause")
  tab.click("Give up")
  expect tab.address() != "/?square=1"
  tab.click(css(".night b", text: "A quiet one"))
  wait(4s)
  expect tab.is_visible("11:57:04") and tab.count(css(".sent")) == 0
  expect tab.texts(css("[aria-selected=true] b")) == ["Mia"] and tab.texts(css(".unread")) == ["1"]
}

test "a phone fits all six friends, and a finger can reply" {
  tab = start_game("Everyone came", has_touch: true, window: (360, 680))
  (sign, fountain) = (tab.bounding_box(css(".you circle")), tab.bounding_box("fountain 1"))
  expect (sign.x + sign.width / 2.0 - fountain.x - fountain.width / 2.0).abs() < 1.0

  tab.tap("fountain 3")
  picture = tab.bounding_box(css(".board"))
  expect tab.bounding_box(css("[role=menu]")).y > picture.y + picture.height
  tab.tap("Can you see a fountain?")
  expect tab.texts(css(".sent")) == ["Can you see a fountain?"]
  wait(40s)
  for part in ["html", "header", ".friends"] { expect not tab.overflows_horizontally(css(part)) }
}

test "a window that's nearly square shows the newest message" {
  set_time_limit(120s)
  tab = start_game("Everyone came")
  tab.resize(850, 860)
  player.ask(tab, "clock")
  wait(1s)
  answer = tab.bounding_box(css(".received[aria-pressed=true]"))
  expect answer.y + answer.height <= 860.0
}

fn has_room_for_everything(tab: BrowserTab, frame: BoundingBox) -> Bool {
  parts = tab.bounding_boxes(css(".board, .friends, .thread, .hint"))
  parts.all(part => is_inside(part, frame) and parts.count(other => other.overlaps(part)) == 1)
    and tab.bounding_box(css(".received")).height <= tab.bounding_box(css(".thread")).height
}

test "a window of any shape shows the map, the friends, a whole message and the hint" {
  set_time_limit(240s)
  tab = start_game("Everyone came")
  var cramped = List<(Int, Int)>()

  // These are on both sides of each size at which the layout changes.
  for width in [320, 480, 600, 601, 720, 900, 901] {
    for height in [320, 480, 560, 561, 620, 720, 901] {
      if width + height < 800 { continue }
      tab.resize(width, height)
      frame = BoundingBox { x: 0.0, y: 0.0, width: F64(width), height: F64(height) }
      if not has_room_for_everything(tab, frame) { cramped.push((width, height)) }
    }
  }

  expect cramped == []
}

test "clicking about at random breaks nothing" {
  set_time_limit(120s)
  tab = start_game()
  wait(15s)
  tab.run_random_steps(40)
}

// This is the example in README.md.
fn bring_mia_home() -> BrowserTab {
  tab = start_game("A quiet one")
  player.send(tab, "fir tree")
  wait(12s)
  player.send(tab, "fountain")
  wait(4s)
  tab
}

test "the README's example runs as it's shown" {
  set_time_limit(120s)
  tab = bring_mia_home()
  expect tab.texts(css(".sent")) == ["Go to the fir tree!", "Go to the fountain!"]
  expect tab.texts(css(".received")) == [
    "Where did you all go?! I can see a fountain and a carousel. 11:57:00",
    "On my way! I can see a fir tree. 11:57:00",
    "Made it. Where are you? I'm at a fir tree. I can see a fountain. 11:57:08",
    "On my way! I can see a fountain. 11:57:12",
    "THERE you are! I'm at your fountain. 11:57:16",
  ]
  expect bars(tab) == [5, 7] and player.hint(tab) == "That's Mia found. Who's next?"
}

test "spending the last bar of the last friend who's lost brings on midnight" {
  set_time_limit(240s)
  tab = bring_mia_home()
  wait(1s)
  open_thread(tab, "Jonas")
  for _ in 0..6 { ask(tab, "clock") }
  tab.click("clock 1")
  expect tab.texts(css(".recipient")) == ["Text Jonas, for the last bar"]
  tab.click("Can you see a clock?")
  expect player.hint(tab) == "There's nobody left to text. Here comes midnight!"
  tab.click("clock 1")
  expect tab.texts(css(".recipient")) == ["Jonas's phone is dead"]

  wait(12s)
  expect tab.texts(css(".verdict p"))
    == ["After 9 replies, Jonas watched the fireworks from somewhere else."]
  expect player.news(tab) == ["Found at 11:57:16", "11 steps away"]
}
