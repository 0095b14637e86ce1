import test_tabs { BrowserTab, css, wait }
import ../player {
  ask, bars, hold, is_near, news, open_thread, selected_clues, send, start_game, stones,
}

with test_tabs

test "a question is answered, and costs the chosen friend one bar" {
  set_time_limit(120s)
  tab = start_game()
  tab.click("clock 3")
  expect tab.is_visible("Text Mia, for 1 of 6 bars")
  tab.click("Can you see a clock?")
  expect tab.texts(css(".sent")) == ["Can you see a clock?"]
  expect selected_clues(tab) == ["The nearest clock I can see is a way off, toward the station."]
  expect stones(tab, "path.narrowed").has((9, 15))
  expect bars(tab) == [5, 6, 6, 6]

  wait(4s)
  open_thread(tab, "Jonas")
  ask(tab, "clock")
  expect selected_clues(tab) == ["I can't see any clock."]
  expect bars(tab) == [5, 5, 6, 6]
}

test "tapping the player's own fountain still sends Mia to the one that's nearest to her" {
  set_time_limit(120s)
  tab = start_game()
  send(tab, "fountain")
  expect news(tab)[0] == "Walking"
  wait(10s)
  expect news(tab)[0] == "Waiting" and bars(tab)[0] == 5
  expect selected_clues(tab)[0].starts_with("I'm at a fountain.")
  expect stones(tab, "path.possible").any(stone => is_near(stone, 2, [(4, 20)]))
  expect tab.is_visible("0 of 4 with you")
}

test "a friend can be led home from one landmark to the next" {
  set_time_limit(120s)
  tab = start_game()
  player.lead_jonas_home(tab)
  expect tab.is_visible("1 of 4 with you") and tab.is_visible("Jonas is with you.")
  expect news(tab)[1] == "With you" and bars(tab)[1] == 3
  tab.click("clock 1")
  expect tab.is_visible("Jonas is already with you") and tab.is_disabled("Go to the clock!")
}

test "closing the menu costs nothing" {
  set_time_limit(120s)
  tab = start_game()
  tab.press_in("statue 2", "enter")
  expect tab.is_visible("Go to the statue!")
  tab.press("escape")
  expect not tab.is_visible("Go to the statue!") and bars(tab)[0] == 6
}

test "looking through the menu sends nothing, and a double click sends one reply" {
  set_time_limit(120s)
  tab = start_game()
  tab.double_click("clock 1")
  tab.hover("Can you see a clock?")
  tab.hover("Go to the clock!")
  for key in ["up", "down"] { tab.press(key) }
  wait(5s)
  tab.pointer_down()
  expect bars(tab) == [6, 6, 6, 6]
  tab.pointer_up()
  expect bars(tab) == [5, 6, 6, 6]

  tab.click("statue 1")
  tab.double_click("Can you see a statue?")
  expect tab.texts(css(".sent")) == ["Go to the clock!", "Can you see a statue?"]
  expect bars(tab) == [4, 6, 6, 6]
}

test "a reply that was dropped doesn't get in the way of the next" {
  set_time_limit(120s)
  tab = start_game()
  tab.click("clock 1")
  tab.press("escape")
  ask(tab, "statue")
  expect tab.texts(css(".sent")) == ["Can you see a statue?"] and bars(tab)[0] == 5
}

test "a key that's held down opens the menu or sends one reply, and never does both" {
  set_time_limit(120s)
  key = each("enter", "space")
  tab = start_game()
  tab.focus("clock 1")
  hold(tab, key)
  expect bars(tab) == [6, 6, 6, 6] and tab.is_visible("Go to the clock!")
  hold(tab, key)
  expect bars(tab) == [5, 6, 6, 6] and not tab.is_visible("Go to the clock!")
}

test "a dead phone takes no more replies, and doesn't say where its owner went" {
  set_time_limit(120s)
  tab = start_game()
  for _ in 0..5 { ask(tab, "statue") }
  send(tab, "clock")
  expect news(tab)[0] == "Phone dead" and tab.is_visible("Mia's phone has died.")
  wait(20s)
  tab.click("clock 1")
  expect tab.is_disabled("Go to the clock!") and tab.is_disabled("Can you see a clock?")
  expect bars(tab)[0] == 0 and tab.count(css(".received")) == 7
}
