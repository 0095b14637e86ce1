import test_tabs { css, wait }
import ./player { start_game }

test "a number opens a friend's messages, once there are any, and P pauses" with test_tabs {
  tab = start_game()
  tab.press("3")
  expect tab.texts(css("[aria-selected=true] b")) == ["Mia"]
  wait(8s)
  tab.press("3")
  tab.press("6")
  expect tab.texts(css("[aria-selected=true] b")) == ["Priya"]
  tab.press("p")
  expect tab.is_visible("Carry on") and tab.is_visible("Read Otto")
  tab.press("p")
  expect not tab.is_visible("Carry on")
}

test "holding P leaves the game paused" with test_tabs {
  tab = start_game()
  tab.key_down("p")
  tab.key_repeat("p")
  tab.key_up("p")
  wait(5s)
  expect tab.texts(css(".time")) == ["11:56:00"]
}

test "printing the rules leaves the game paused" with test_tabs {
  tab = start_game()
  tab.press("p")
  tab.press("ctrl+p")
  wait(5s)
  expect tab.texts(css(".time")) == ["11:56:00"]
}
