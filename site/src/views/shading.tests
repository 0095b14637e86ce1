import test_tabs { BrowserTab, css, wait }
import ../player { is_near, lead_jonas_home, odds_at, send, start_game, stones }

with test_tabs

fn shaded_count(tab: BrowserTab) -> Int { stones(tab, "path.possible").size }
fn newest_time(tab: BrowserTab) -> Text? { tab.texts(css(".received time")).last() }

test "a first message has no bright dots on landmarks, and the odds don't count any" {
  set_time_limit(120s)
  tab = start_game()
  expect shaded_count(tab) == 401 and player.bright_dots(tab).size == 353
  tab.hover("clock 1")
  expect tab.count(css(".odds")) == 3 and odds_at(tab, 20, 8) == ["27%"]
  expect odds_at(tab, 37, 17) == ["29%"] and odds_at(tab, 20, 21) == ["26%"]
}

test "someone who's lost at a fountain has no bright dots at the player's" {
  set_time_limit(120s)
  tab = start_game()
  send(tab, "fountain")
  wait(5s)
  expect newest_time(tab) == "11:56:05" and shaded_count(tab) == 24
  expect player.bright_dots(tab) == [(4, 18), (3, 19), (5, 19), (6, 20), (3, 21), (5, 21), (4, 22)]

  tab.hover("carousel 1")
  expect tab.count(css(".odds")) == 1 and odds_at(tab, 4, 14) == ["100%"]
  expect tab.texts(css(".hint")) == ["There's only one carousel that Mia could pick."]
}

test "after a walk, the bright dots are round the landmarks that could have been picked" {
  set_time_limit(120s)
  tab = start_game()
  send(tab, "clock")
  wait(9s)
  bright_dots = player.bright_dots(tab)
  expect newest_time(tab) == "11:56:09" and shaded_count(tab) == 41 and bright_dots.size == 20
  expect [(20, 8), (20, 21), (37, 17)].map(clock => bright_dots.count(dot => is_near(dot, 2, [
    clock,
  ]))) == [7, 8, 5]
}

test "someone who has found the player has bright dots at the player's fountain" {
  set_time_limit(120s)
  tab = start_game()
  lead_jonas_home(tab)
  expect newest_time(tab) == "11:56:29" and shaded_count(tab) == 13
  expect player.bright_dots(tab) == [(28, 8), (29, 9), (30, 10), (29, 11), (28, 12)]
}
