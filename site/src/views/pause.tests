import test_tabs { css }
import ../player { start_game }

with test_tabs

test "the pause screen explains the bright dots, the stop, meeting and the marks" {
  set_time_limit(120s)
  tab = start_game()
  tab.click("Pause")
  for words in [
    "They leave out each landmark's five stones, and anywhere within 2 steps of your fountain",
    "“Stop!” calls off a walk, and asks a question too.",
    "friends can be waiting apart",
    "prefers one who's stranded",
    "there again",
    "Solid marks are where someone could be waiting",
  ] {
    expect tab.has_text(css("dialog.pause"), words)
  }

  expect tab.has_text(css("dialog.pause dl"), "Where's everyone?")
}
