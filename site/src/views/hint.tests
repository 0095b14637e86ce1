import test_tabs { wait }
import ../player { ask, bars, open_thread, send, start_game }

test "following the hints rescues a friend whose phone is dead" with test_tabs {
  set_time_limit(120s)
  tab = start_game()
  for _ in 0..5 { ask(tab, "statue") }
  send(tab, "clock")
  expect tab.is_visible(
    "If Mia stops at a landmark, send someone else there, and they'll go on together."
  )

  wait(10s)
  open_thread(tab, "Priya")
  send(tab, "clock")
  wait(6s)
  tab.hover("Pause")
  expect tab.is_visible("Wherever you send Priya, Mia will go too.")
  open_thread(tab, "Mia")
  expect tab.is_visible("Mia is with Priya, whose phone still works.")

  open_thread(tab, "Priya")
  for noun in ["fir tree", "fountain"] {
    send(tab, noun)
    wait(12s)
  }

  expect tab.is_visible("2 of 4 with you") and bars(tab) == [0, 6, 3, 6]
}
