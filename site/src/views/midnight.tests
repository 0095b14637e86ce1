import test_tabs { css, wait }
import ../player {
  is_drawn_on, is_near, lead_jonas_home, midnight_with_jonas, news, open_thread, send, start_game,
  stones,
}

with test_tabs

test "only those who've been found are drawn before midnight, and then everyone is" {
  set_time_limit(480s)
  tab = start_game()
  lead_jonas_home(tab)
  wait(205s)
  expect tab.is_visible("11:59:59")
  expect tab.texts(css(".count")) == ["1"] and tab.count(css(".burst")) == 0
  expect tab.count(css(".person")) == 1 and tab.count(css(".trail")) == 0

  // A reply that's half made when the bells ring is never sent.
  open_thread(tab, "Mia")
  tab.click("clock 1")
  wait(1s)
  expect tab.count(css(".person")) == 4 and tab.count(css(".trail")) == 4
  expect tab.count(css(".count")) == 0 and tab.count(css(".burst")) == 9
  expect tab.is_visible("12:00:00") and not tab.is_visible("Go to the clock!")
}

test "a path goes from where its walker began, by each landmark that they were sent to" {
  set_time_limit(480s)
  tab = midnight_with_jonas()
  path = stones(tab, "#trail-jonas .trail")
  expect path[0] == (40, 1) and is_drawn_on(tab, "Jonas", [path[path.size - 1]])
  for landmark in [(37, 7), (35, 12), (28, 10)] {
    expect path.any(stone => is_near(stone, 2, [landmark]))
  }
}

test "the verdict says who was found when, and how far off the others were" {
  set_time_limit(480s)
  tab = midnight_with_jonas()
  expect tab.texts(css(".verdict p"))
    == ["After 3 replies, Mia, Priya and Otto watched the fireworks from somewhere else."]
  ottos_stone = stones(tab, "#trail-otto .trail").last() else panic("he has no path")
  expect is_drawn_on(tab, "Otto", [ottos_stone])
  steps = F64(player.squared_gap(ottos_stone, (28, 10))).sqrt().ceil()
  expect news(tab)[1] == "Found at 11:56:29" and news(tab)[3] == "{steps.to_fixed(0)} steps away"
}

test "someone who's a step short of being found isn't said to be within two" {
  set_time_limit(480s)
  tab = start_game("A quiet one", square: 9)
  wait(175s)
  open_thread(tab, "Jonas")
  send(tab, "fountain")
  wait(5s)
  expect news(tab)[1] == "3 steps away"
}

test "the night can be rewound and replayed, and a new one ends the replay" {
  set_time_limit(480s)
  tab = midnight_with_jonas()
  tab.type("Time", "3")
  expect tab.is_visible("11:56:03") and stones(tab, "#trail-jonas .trail") == [(40, 1)]
  tab.click("Replay")
  wait(20s)
  expect tab.texts(css(".time")) == ["12:00:00"]

  tab.click("Replay")
  expect is_drawn_on(tab, "Mia", [(9, 15)])
  tab.click("Same again")
  wait(2s)
  expect tab.is_visible("11:56:02") and tab.count(css(".person")) == 0
}

test "when every phone is dead, the clock rushes on to midnight" {
  set_time_limit(480s)
  tab = start_game("A quiet one")
  wait(4s)
  for name in ["Mia", "Jonas"] {
    open_thread(tab, name)
    for _ in 0..7 { player.ask(tab, "clock") }
  }

  wait(12s)
  expect tab.is_visible("After 14 replies, you had the fountain to yourself.")
}

test "a quiet night can be won, and its square shared" {
  set_time_limit(480s)
  tab = start_game("A quiet one")
  player.win_quiet_night(tab)
  expect tab.is_visible("Everyone made it to your fountain, in 4 replies.")
  tab.click("Copy link")
  expect tab.copied() is some(link) and link.starts_with("http") and link.ends_with("/?square=1")
}

test "a best result outlasts a worse one, and a reload" {
  set_time_limit(480s)
  tab = start_game("A quiet one")
  player.win_quiet_night(tab)
  tab.click("Same again")
  player.ask(tab, "clock")
  player.win_quiet_night(tab)
  expect tab.is_visible("Everyone made it to your fountain, in 5 replies.")
  tab.reload()
  expect tab.texts(css(".best")) == ["Best: 2 found in 4 replies"]
  expect tab.has_text(css(".night.primary"), "Best")
}
