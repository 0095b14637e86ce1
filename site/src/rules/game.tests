import ./playing { jonas, mia_and_jonas, wait_until }
import ./samples { at }

test "nothing happens after midnight" {
  var played = mia_and_jonas(at(18, 10), at(40, 8))
  wait_until(edit played, 200)
  at_midnight = copy played
  for _ in 0..5 { played.tick() }
  expect not played.reply(jonas, :ask(:clock))
  expect played.is_over() and played == at_midnight
}
