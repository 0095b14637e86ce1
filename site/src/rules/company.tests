import ./playing { jonas, mia, otto, small_game, wait_until, zoe }
import ./samples { at }

test "only lost friends with dead phones and a mark at one of the landmarks can be fetched" {
  starts = [
    Start { person: :mia, spot: at(8, 8), bars: 1 },
    Start { person: :jonas, spot: at(20, 10), bars: 3 },
    Start { person: :priya, spot: at(12, 12), bars: 3 },
    Start { person: :otto, spot: at(5, 12), bars: 1 },
    Start { person: :zoe, spot: at(32, 10), bars: 1 },
  ]
  var played = small_game(starts)
  wait_until(edit played, 16)
  expect played.reply(mia, :send(:clock)) and played.reply(otto, :send(:fountain))
  expect played.reply(zoe, :ask(:clock))
  guide = copy played.friends[jonas]
  expect played.fetchable_by(guide, [at(12, 10), at(30, 10)]) == [:mia, :zoe]
  expect played.fetchable_by(guide, [at(30, 10)]) == [:zoe]

  // Otto's marks are at the other fountain, until he turns up at the player's.
  expect played.fetchable_by(guide, [at(12, 22)]) == [:otto]
  wait_until(edit played, 26)
  expect played.fetchable_by(guide, [at(12, 22)]) == []
}
