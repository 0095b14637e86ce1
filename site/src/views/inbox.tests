import test_tabs { BrowserTab, css, wait }
import ../player { is_near, news, open_thread, selected_clues, start_game, stones, stones_where }
import ../rules/night { Night }

with test_tabs

fn sees_fountain_and_pretzels(stone: (Int, Int)) -> Bool {
  is_near(stone, 10, player.fountains) and is_near(stone, 8, player.pretzel_stands)
}

// The stones on which someone who's lost could be standing.
fn standing_room() -> List<(Int, Int)> {
  taken = Night.busy.new_game(1).square.landmarks.map(one => (Int(one.spot.x), Int(one.spot.y)))
  stones_where(stone => not is_near(stone, 1, taken) and not is_near(stone, 2, [(28, 10)]))
}

test "a message shades just the places from which it's true" {
  tab = start_game()
  expect selected_clues(tab) == ["I can see a fountain and a pretzel stand."]
  expect stones(tab, "path.possible") == stones_where(sees_fountain_and_pretzels)
  expect player.bright_dots(tab) == standing_room().filter(sees_fountain_and_pretzels)
}

test "a new message is selected, and the one before it narrows its area" {
  tab = start_game()
  wait(34s)
  expect selected_clues(tab) == ["I can see a clock."]
  expect tab.texts(css(".received time")) == ["11:56:00", "11:56:34"]
  sees_clock = stones_where(stone => is_near(stone, 13, player.clocks))
  expect stones(tab, "path.possible") == sees_clock
  expect player.bright_dots(tab)
    == standing_room().filter(stone => sees_clock.has(stone) and sees_fountain_and_pretzels(stone))
}

test "an older message stays selected while others come, until the player moves on" {
  tab = start_game()
  wait(34s)
  tab.click(css(".received time", text: "11:56:00"))
  wait(34s)
  expect stones(tab, "path.possible") == stones_where(sees_fountain_and_pretzels)
  open_thread(tab, "Otto")
  expect selected_clues(tab) == ["I can see a statue."]
}

test "messages pile up until they're read" {
  tab = start_game()
  expect news(tab) == ["Waiting", "No word yet", "No word yet", "No word yet"]
  wait(40s)
  expect tab.texts(css(".time")) == ["11:56:40"]
  expect news(tab) == ["Restless", "Waiting", "Restless", "Waiting"]
  expect tab.texts(css(".unread")) == ["1", "2", "1"]
  open_thread(tab, "Priya")
  open_thread(tab, "Jonas")
  expect tab.texts(css(".unread")) == ["1"]
}

test "a thread shows each message whole, in its own sender's words" {
  set_time_limit(120s)
  tab = start_game()
  wait(4s)
  open_thread(tab, "Jonas")
  player.send(tab, "clock")
  player.send(tab, "statue")
  expect tab.texts(css(".received > span")) == [
    "I turned round for ONE second. I can see a statue and a carousel. I can't see any fountain.",
    "Go where? I can't see any clock.",
    "On my way! I can see a statue.",
  ]
}

fn is_anything_under_a_badge(tab: BrowserTab) -> Bool {
  labels = tab.bounding_boxes(css(".contact b, .battery"))
  tab.bounding_boxes(css(".unread")).any(badge => labels.any(label => badge.overlaps(label)))
}

test "on a phone, a badge of two digits covers no name and no battery" {
  set_time_limit(480s)
  tab = start_game("Everyone came")
  tab.resize(360, 640)
  wait(290s)
  expect tab.is_visible("11:59:50") and tab.texts(css(".unread")) == ["10", "10", "8", "15", "10"]
  expect not is_anything_under_a_badge(tab)
}

test "there are no badges after midnight, even in the replay" {
  set_time_limit(480s)
  tab = start_game("Everyone came")
  tab.resize(360, 640)
  wait(299s)
  expect tab.count(css(".unread")) == 5
  wait(1s)
  expect tab.is_visible("12:00:00") and tab.count(css(".unread")) == 0
  tab.type("Time", "100")
  expect tab.count(css(".unread")) == 0
}

test "in a window of any shape, each badge shows whole and covers no name or battery" {
  set_time_limit(480s)
  (title, seconds) = each(("Everyone came", 290), ("The usual crowd", 20), ("A quiet one", 20))
  tab = start_game(title)
  wait(1s * seconds)
  var crowded = List<(Int, Int)>()

  // These are on both sides of each size at which the list of friends changes.
  for width in [320, 360, 600, 601, 900, 901] {
    for height in [480, 560, 561, 901] {
      tab.resize(width, height)
      panel = tab.bounding_box(css("aside"))
      is_whole = tab.bounding_boxes(css(".unread")).all(badge => player.is_inside(badge, panel))
      if is_anything_under_a_badge(tab) or not is_whole { crowded.push((width, height)) }
    }
  }

  expect crowded == []
}

test "someone who's led to the player before writing says so, and never sends her greeting" {
  set_time_limit(480s)
  tab = start_game("Everyone came", square: 9702)
  player.send(tab, "statue")
  wait(6s)
  player.stop(tab, "clock")
  player.send(tab, "pretzel stand")
  wait(1s)
  player.send(tab, "fountain")
  wait(8s)
  expect tab.is_visible("11:55:15") and news(tab)[4] == "With you"
  open_thread(tab, "Zoe")
  expect tab.texts(css("[aria-selected=true] b")) == ["Zoe"] and player.bars(tab)[4] == 5

  wait(5s)
  open_thread(tab, "Sam")
  expect tab.texts(css(".received")) is [hello]
    and hello.starts_with("So I followed a dog.")
    and hello.ends_with("11:55:20")
  wait(280s)
  open_thread(tab, "Zoe")
  expect tab.texts(css(".received")) == ["Ohh, THIS fountain. I'm at your fountain. 11:55:15"]
}
