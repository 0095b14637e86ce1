import test_tabs { css, wait }
import ../player { start_game }

test "the parade comes when it's announced, and is drawn over the rows that it blocks"
    with test_tabs {
  set_time_limit(120s)
  tab = start_game()
  wait(39s)
  expect tab.is_visible("Parade in 1 s") and tab.count(css(".procession")) == 0

  // Its head has reached the bottom of the eleventh row, and its six acts make sixty rows.
  wait(11s)
  expect tab.attribute(css(".procession"), "transform") == "translate(40 220)"
  expect tab.count(css(".act[height='200']")) == 6
  expect tab.is_visible("Parade gone in 80 s")

  wait(80s)
  expect tab.count(css(".procession")) == 0 and tab.count(css(".parade-news")) == 0
}
