import test_tabs { BoundingBox, BrowserTab, css, wait }
import ../player {
  ask, bars, hold, is_inside, is_near, marks, news, open_thread, selected_clues, send, start_game,
  stones, stop,
}

with test_tabs

const stop_by_clock = "Stop! Can you see a clock?"

test "a question is answered, and costs the chosen friend one bar" {
  set_time_limit(120s)
  tab = start_game()
  tab.click("clock 3")
  expect tab.is_visible("Text Mia, for 1 of 6 bars")
  tab.click("Can you see a clock?")
  expect tab.texts(css(".sent")) == ["Can you see a clock?"]
  expect selected_clues(tab) == ["The nearest clock I can see is a way off, toward the station."]
  expect player.bright_dots(tab).has((9, 15))
  expect bars(tab) == [5, 6, 6, 6]

  wait(4s)
  open_thread(tab, "Jonas")
  ask(tab, "clock")
  expect selected_clues(tab) == ["I can't see any clock."]
  expect bars(tab) == [5, 5, 6, 6]
}

test "tapping the player's own fountain still sends Mia to the one that's nearest to her" {
  set_time_limit(120s)
  tab = start_game()
  send(tab, "fountain")
  expect news(tab)[0] == "Walking"
  wait(10s)
  expect news(tab)[0] == "Waiting" and bars(tab)[0] == 5
  expect selected_clues(tab)[0].starts_with("I'm at a fountain.")
  expect stones(tab, "path.possible").any(stone => is_near(stone, 2, [(4, 20)]))
  expect tab.is_visible("0 of 4 with you")
}

test "a friend can be led home from one landmark to the next" {
  set_time_limit(120s)
  tab = start_game()
  player.lead_jonas_home(tab)
  expect tab.is_visible("1 of 4 with you") and tab.is_visible("Jonas is with you.")
  expect news(tab)[1] == "With you" and bars(tab)[1] == 3
  tab.click("clock 1")
  expect tab.is_visible("Jonas is already with you") and tab.is_disabled("Go to the clock!")
  expect tab.is_disabled(stop_by_clock)
}

test "closing the menu costs nothing" {
  set_time_limit(120s)
  tab = start_game()
  tab.press_in("statue 2", "enter")
  expect tab.is_visible("Go to the statue!")
  tab.press("escape")
  expect not tab.is_visible("Go to the statue!") and bars(tab)[0] == 6
}

test "looking through the menu sends nothing, and a double click sends one reply" {
  set_time_limit(120s)
  tab = start_game()
  tab.double_click("clock 1")
  tab.hover("Can you see a clock?")
  tab.hover("Go to the clock!")
  for key in ["up", "down"] { tab.press(key) }
  wait(5s)
  tab.pointer_down()
  expect bars(tab) == [6, 6, 6, 6]
  tab.pointer_up()
  expect bars(tab) == [5, 6, 6, 6]

  tab.click("statue 1")
  tab.double_click("Can you see a statue?")
  expect tab.texts(css(".sent")) == ["Go to the clock!", "Can you see a statue?"]
  expect bars(tab) == [4, 6, 6, 6]
}

test "a reply that was dropped doesn't get in the way of the next" {
  set_time_limit(120s)
  tab = start_game()
  tab.click("clock 1")
  tab.press("escape")
  ask(tab, "statue")
  expect tab.texts(css(".sent")) == ["Can you see a statue?"] and bars(tab)[0] == 5
}

test "a key that's held down opens the menu or sends one reply, and never does both" {
  set_time_limit(120s)
  key = each("enter", "space")
  tab = start_game()
  tab.focus("clock 1")
  hold(tab, key)
  expect bars(tab) == [6, 6, 6, 6] and tab.is_visible("Go to the clock!")
  hold(tab, key)
  expect bars(tab) == [5, 6, 6, 6] and not tab.is_visible("Go to the clock!")
}

test "a dead phone takes no more replies, and doesn't say where its owner went" {
  set_time_limit(120s)
  tab = start_game()
  for _ in 0..5 { ask(tab, "statue") }
  send(tab, "clock")
  expect news(tab)[0] == "Phone dead" and tab.is_visible("Mia's phone has died.")
  tab.click("clock 1")
  expect tab.is_disabled(stop_by_clock)
  wait(20s)
  expect tab.is_disabled(stop_by_clock)
  expect tab.is_disabled("Go to the clock!") and tab.is_disabled("Can you see a clock?")
  expect bars(tab)[0] == 0 and tab.count(css(".received")) == 7
}

test "a stop shows as a reply, and leaves its reader waiting on the dots of her answer" {
  set_time_limit(120s)
  tab = start_game()
  send(tab, "clock")
  wait(3s)
  tab.press("e")
  expect marks(tab) == ["Mia, heading for one of 24 places"]
  stop(tab, "balloon cart")
  expect tab.texts(css(".sent")) == ["Go to the clock!", "Stop! Can you see a balloon cart?"]
  expect tab.texts(css(".received span")).last()
    == "OK, stopping. The nearest balloon cart I can see is quite close, toward the cathedral."
  expect bars(tab) == [4, 6, 6, 6] and news(tab)[0] == "Waiting"
  expect marks(tab) == ["Mia, waiting at one of 55 places"]
  solid = stones(tab, "#marks-mia .mark")
  expect [(43, 4), (11, 12), (13, 26)].map(cart => solid.count(stone => is_near(stone, 6, [cart])))
    == [7, 31, 17]
  for _ in 0..2 {
    tab.hover("balloon cart 1")
    expect tab.texts(css(".odds")) == ["13%", "56%", "31%"]
    tab.press("e")
  }

  tab.press("e")
  expect player.bright_dots(tab) == solid and solid.has((12, 17))
}

test "a double click stops a wanderer, for one bar" {
  set_time_limit(120s)
  tab = start_game()
  wait(69s)
  tab.click("balloon cart 1")
  tab.double_click("Stop! Can you see a balloon cart?")
  tab.press("e")
  expect bars(tab) == [5, 6, 6, 6] and marks(tab)[0] == "Mia, waiting at one of 12 places"
}

test "the stop is last, and can be chosen only while its reader is on the way" {
  set_time_limit(120s)
  tab = start_game()
  tab.click("clock 1")
  expect tab.texts(css("[role=menuitem]"))
    == ["Can you see a clock?", "Go to the clock!", stop_by_clock]
  expect tab.is_disabled(stop_by_clock)
  (menu, greyed) = (tab.bounding_box(css("[role=menu]")), tab.bounding_box(stop_by_clock))
  tab.point_at(css("[role=menu]"), 40.0, greyed.y + greyed.height / 2.0 - menu.y)
  tab.pointer_down()
  tab.pointer_up()
  expect bars(tab)[0] == 6 and tab.count(css(".received")) == 1

  // The menu is still open, and its other choices still work.
  tab.click("Go to the clock!")
  tab.click("clock 1")
  wait(8s)
  expect not tab.is_disabled(stop_by_clock)
  wait(1s)
  expect tab.is_visible("11:56:09") and tab.is_disabled(stop_by_clock)

  // She wanders off, with the menu still open.
  wait(68s)
  expect news(tab)[0] == "Walking" and not tab.is_disabled(stop_by_clock)
}

test "a stop that greys out under the keyboard sends nothing, and the other keys still work" {
  set_time_limit(120s)
  tab = start_game()
  send(tab, "clock")
  tab.press_in("clock 1", "enter")
  tab.press("end")
  expect tab.is_focused(stop_by_clock)
  wait(9s)
  for key in ["enter", "space"] { tab.press(key) }
  expect bars(tab)[0] == 5 and tab.is_disabled(stop_by_clock)
  for key in ["home", "enter"] { tab.press(key) }
  expect tab.texts(css(".sent")) == ["Go to the clock!", "Can you see a clock?"]
}

test "all three choices are in the window, and in a small one they leave the map clear" {
  set_time_limit(240s)
  (width, height) = each((1280, 800), (360, 640), (640, 360))
  window = BoundingBox { x: 0.0, y: 0.0, width: F64(width), height: F64(height) }
  tab = start_game("Everyone came", has_touch: true, window: (width, height))
  wait(20s)
  tab.press("e")

  // These have the longest names, or are nearest to an edge.
  for landmark in ["pretzel stand 1", "balloon cart 1", "statue 4", "fountain 3"] {
    tab.tap(landmark)
    menu = tab.bounding_box(css("[role=menu]"))
    choices = tab.bounding_boxes(css("[role=menuitem]"))
    expect choices.size == 3 and choices.all(choice => is_inside(choice, menu))
    expect is_inside(menu, window) and is_inside(tab.bounding_box(css("html")), window)
    expect not tab.overflows_horizontally(css("html"))
    expect width == 1280 or not menu.overlaps(tab.bounding_box(css(".board")))
    tab.press("escape")
  }
}
