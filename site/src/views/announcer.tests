import test_tabs { css, wait }
import ../player { open_thread, send, start_game }

with test_tabs

test "a reunion is announced once, even while another friend's messages are open" {
  set_time_limit(120s)
  tab = start_game("A quiet one")
  send(tab, "fir tree")
  wait(12s)
  send(tab, "fountain")
  open_thread(tab, "Jonas")
  wait(4s)
  expect tab.is_visible("Mia found you!") and tab.count(css(".toast")) == 1
  wait(5s)
  expect not tab.is_visible("Mia found you!")
}

test "muting is remembered" {
  set_time_limit(120s)
  start_game().click("Mute")
  expect start_game().is_visible("Unmute")
}
