import test_tabs { css, wait }
import ../player { is_near, odds_at, send, squared_gap, start_game, stones }

with test_tabs

fn share(part: Int, whole: Int) -> Text { "{(F64(part) * 100.0 / F64(whole)).to_fixed(0)}%" }

test "each clock shows the share of the bright dots from which it would be picked" {
  set_time_limit(120s)
  tab = start_game()
  bright_dots = player.bright_dots(tab)
  tab.hover("clock 1")
  for clock in player.clocks {
    picked = bright_dots.count(
      dot => is_near(dot, 13, [clock])
        and player.clocks.min_by(other => squared_gap(dot, other)) == clock
    )
    expected: List<Text> = if picked == 0 { [] } else { [share(picked, bright_dots.size)] }
    expect odds_at(tab, clock.0, clock.1) == expected
  }

  blind = bright_dots.count(dot => not is_near(dot, 13, player.clocks))
  expect tab.texts(css(".hint")) == [
    "Mia could end up at 3 different clocks, and will pick the nearest. "
      + "From {share(blind, bright_dots.size)} of the bright dots, none is in sight.",
  ]
  expect tab.count(css("circle.range[r='260']")) == 4

  tab.hover(css("h1"))
  expect tab.count(css(".odds")) == 0 and tab.has_text(css(".hint"), "Tap a landmark")
}

test "the odds count only the bright dots, and nothing that's behind the parade" {
  set_time_limit(120s)
  tab = start_game("A quiet one")
  wait(66s)
  bright_dots = player.bright_dots(tab)
  expect bright_dots.size < stones(tab, "path.possible").size
  tab.hover("fir tree 1")

  // The parade has reached row 26, so this tree is hidden from the whole western half.
  tree = (28, 15)
  in_range = bright_dots.filter(dot => is_near(dot, 12, [tree]))
  picked =
    in_range.count(dot => dot.0 >= 24 and squared_gap(dot, tree) <= squared_gap(dot, (44, 16)))
  expect in_range.any(dot => dot.0 < 24)
  expect odds_at(tab, 28, 15) == [share(picked, bright_dots.size)]
}

test "there are no odds for someone who has left the shaded area" {
  set_time_limit(120s)
  tab = start_game()
  send(tab, "clock")
  tab.hover("statue 2")
  expect tab.count(css(".odds")) == 0 and tab.has_text(css(".hint"), "Mia is on the way")

  wait(20s)
  expect tab.count(css(".odds")) > 0
  tab.click(css(".received", showing: "Where did you all go"))
  tab.hover("statue 2")
  expect tab.count(css(".odds")) == 0 and tab.is_visible("Mia has moved since sending this.")
}

test "the odds and sight lines go by the marks that a companion has narrowed, but only in that view" {
  set_time_limit(120s)
  tab = start_game()
  tab.press("e")
  send(tab, "clock")
  tab.hover("carousel 1")
  expect tab.count(css(".odds")) == 0
  wait(10s)
  player.open_thread(tab, "Priya")
  send(tab, "clock")
  wait(4s)
  player.ask(tab, "statue")
  player.open_thread(tab, "Mia")
  tab.hover("carousel 1")
  expect tab.count(css(".odds")) == 1 and odds_at(tab, 19, 15) == ["100%"]
  expect stones(tab, "path.rays").filter(end => end != (19, 15)) == stones(tab, "#marks-mia .mark")

  tab.press("e")
  expect player.bright_dots(tab).size == 20 and tab.count(css(".odds")) == 3
  expect odds_at(tab, 19, 15) == ["75%"] and odds_at(tab, 29, 22) == ["20%"]
  expect odds_at(tab, 45, 8) == ["5%"]

  // It doesn't matter which message was selected when the view was turned on.
  tab.click(css(".received", showing: "Where did you all go"))
  tab.press("e")
  tab.hover("carousel 1")
  expect tab.texts(css(".odds")) == ["100%"]
}

test "someone who's stopped by a companion's reply has odds only by her marks" {
  set_time_limit(120s)
  tab = start_game()
  send(tab, "clock")
  wait(10s)
  player.open_thread(tab, "Priya")
  for (noun, pause) in [("clock", 4s), ("carousel", 6s), ("balloon cart", 2s)] {
    send(tab, noun)
    wait(pause)
  }

  player.open_thread(tab, "Mia")
  player.stop(tab, "balloon cart")
  player.open_thread(tab, "Priya")
  tab.hover("balloon cart 1")
  expect player.news(tab)[2] == "Waiting" and tab.count(css(".odds")) == 0
  expect player.hint(tab) == "Priya has moved since sending this."

  tab.press("e")
  for name in ["Mia", "Priya"] {
    expect player.marks(tab).has("{name}, waiting at one of 37 places")
  }

  expect tab.texts(css(".odds")) == ["97%", "3%"]
}
