import test_tabs { css, wait }
import ./player { start_game }

test "a number opens a friend's messages, once there are any, and P pauses" with test_tabs {
  tab = start_game()
  tab.press("3")
  expect tab.texts(css("[aria-selected=true] b")) == ["Mia"]
  wait(8s)
  tab.press("3")
  tab.press("6")
  expect tab.texts(css("[aria-selected=true] b")) == ["Priya"]
  tab.press("p")
  expect tab.is_visible("Carry on") and tab.is_visible("Read Otto")
  tab.press("p")
  expect not tab.is_visible("Carry on")
}
