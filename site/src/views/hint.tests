import random
import test_tabs { css, wait }
import ../player { ask, bars, hint, open_thread, send, start_game, stop }
import ../rules/night { Night }

test "following the hints rescues a friend whose phone is dead" with test_tabs {
  set_time_limit(120s)
  tab = start_game()
  for _ in 0..5 { ask(tab, "statue") }
  send(tab, "clock")
  expect tab.is_visible(
    "If Mia stops at a landmark, send someone else there, and they'll go on together."
  )

  wait(10s)
  open_thread(tab, "Priya")
  send(tab, "clock")
  wait(6s)
  tab.hover("Pause")
  expect tab.is_visible("Wherever you send Priya, Mia will go too.")
  open_thread(tab, "Mia")
  expect tab.is_visible("Mia is with Priya, whose phone still works.")

  open_thread(tab, "Priya")
  for noun in ["fir tree", "fountain"] {
    send(tab, noun)
    wait(12s)
  }

  expect tab.is_visible("2 of 4 with you") and bars(tab) == [0, 6, 3, 6]
}

test "in the view of everyone, the hint speaks of marks" with test_tabs {
  set_time_limit(120s)
  tab = start_game()
  tab.press("e")
  tab.hover("Pause")
  expect hint(tab).starts_with("Mia is on one of the large marks. Tap a landmark")
  tab.hover("clock 1")
  expect hint(tab).ends_with("From 18% of the large marks, none is in sight.")
  send(tab, "clock")
  expect hint(tab)
    == "Mia is on the way, and will text on arrival. The large hollow marks are where Mia could stop."

  wait(4s)
  open_thread(tab, "Jonas")
  for noun in ["statue", "pretzel stand"] {
    send(tab, noun)
    wait(10s)
  }

  send(tab, "fountain")
  expect hint(tab) == "Jonas is on the way to your fountain."
}

test "with the odds, it names a dead phone that could be fetched, until they've met"
    with test_tabs {
  set_time_limit(120s)
  tab = start_game()
  player.send_mia_after_priya(tab)
  wait(1s)
  open_thread(tab, "Priya")
  tab.hover("clock 1")
  odds = "Priya could end up at 4 different clocks, and will pick the nearest."
  expect hint(tab) == odds
  tab.press("e")
  expect tab.texts(css(".odds")) == ["25%", "25%", "25%", "25%"]
  expect hint(tab) == "{odds} Priya could fetch Mia."
  tab.hover("carousel 1")
  expect tab.count(css(".odds")) > 0 and not hint(tab).contains("Mia")

  wait(10s)
  tab.hover("clock 1")
  expect hint(tab) == "Priya could end up at 2 different clocks, and will pick the nearest."
  send(tab, "carousel")
  expect hint(tab).starts_with("Priya is on the way with Mia, and will text on arrival.")
}

test "someone who has stopped for good, perhaps at a landmark, isn't said to be going to stop"
    with test_tabs {
  set_time_limit(120s)
  tab = start_game()
  wait(4s)
  open_thread(tab, "Jonas")
  send(tab, "statue")
  for _ in 0..4 { ask(tab, "balloon cart") }
  wait(1s)
  stop(tab, "clock")
  expect hint(tab)
    == "If Jonas is at a landmark, send someone else there, and they'll go on together."
}

test "someone who's stranded away from every landmark is said to be" with test_tabs {
  set_time_limit(120s)
  tab = start_game()
  for noun in ["clock", "fountain", "pretzel stand", "statue", "fir tree", "carousel"] {
    ask(tab, noun)
  }

  expect hint(tab) == "Mia isn't at a landmark, so someone would have to stop on the same stone."
  tab.press("e")
  expect player.stones(tab, "#marks-mia .mark") == [(9, 15)]
}

test "the hint doesn't give away that a dead phone has arrived" with test_tabs {
  set_time_limit(120s)
  tab = start_game()
  for _ in 0..5 { ask(tab, "clock") }
  send(tab, "clock")
  expect hint(tab).starts_with("If Mia stops at a landmark")
  wait(30s)
  expect hint(tab).starts_with("If Mia stops at a landmark")
}

test "wherever a last bar leaves someone, the hint agrees with the marks that are drawn"
    with test_tabs {
  set_time_limit(480s)
  landmarks = Night.busy.new_game(1).square.landmarks.map(one => (Int(one.spot.x), Int(one.spot.y)))
  nouns = Kind.all.map(kind => kind.noun)
  var openings = Set<Text>()
  for seed in 1..=12 {
    var dice = random.new(seed)
    tab = start_game()
    send(tab, ["clock", "fir tree"][dice.below(2)])
    wait(1s * dice.below(12))
    for _ in 0..4 { ask(tab, nouns[dice.below(nouns.size)]) }
    if dice.chance(0.3) {
      send(tab, "clock")
    } else if player.news(tab)[0] == "Walking" {
      stop(tab, nouns[dice.below(nouns.size)])
    } else {
      ask(tab, "clock")
    }

    tab.press("e")
    marks = ["mark", "small-mark"].flat_map(size => player.stones(tab, "#marks-mia .{size}"))
    opening = if player.marks(tab)[0].starts_with("Mia, heading for") {
      "If Mia stops at a landmark,"
    } else if marks.any(mark => player.is_near(mark, 2, landmarks)) {
      "If Mia is at a landmark,"
    } else {
      "Mia isn't at a landmark,"
    }

    expect hint(tab).starts_with(opening)
    _ = openings.add(opening)
    tab.close()
  }

  expect openings.size == 3
}

test "a kind that's out of sight from everywhere gets no odds, in either view" with test_tabs {
  set_time_limit(120s)
  tab = start_game()
  wait(4s)
  open_thread(tab, "Jonas")
  tab.hover("fountain 1")
  expect tab.count(css(".odds")) == 0
  expect hint(tab) == "Jonas can't see any fountain from the bright dots."
  tab.press("e")
  expect tab.count(css(".odds")) == 0
  expect hint(tab) == "Jonas can't see any fountain from the large marks."
}

test "a dead phone that's with a working one is still named as one to fetch" with test_tabs {
  set_time_limit(120s)
  tab = start_game()
  player.send_mia_after_priya(tab)
  wait(12s)
  open_thread(tab, "Otto")
  tab.press("e")
  tab.hover("clock 1")
  expect hint(tab)
    == "Otto could end up at 4 different clocks, and will pick the nearest. "
      + "From 15% of the large marks, none is in sight. Otto could fetch Mia."
  open_thread(tab, "Mia")
  expect hint(tab) == "Mia is with Priya, whose phone still works."
}
