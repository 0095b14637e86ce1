import ./game { Start }
import ./samples { at, small_square }

test "a tap allows one reply, about the kind that was tapped" {
  var played = Game(small_square(), [Start { person: :mia, spot: at(18, 10), bars: 3 }], 200)
  var draft = Draft()
  expect not draft.send(:ask(:clock), 0, edit played)
  draft.begin(:fountain, 0)
  expect not draft.send(:ask(:clock), 0, edit played)
  draft.begin(:clock, 0)
  expect draft.send(:ask(:clock), 0, edit played)
  expect not draft.send(:send(:clock), 0, edit played)
  expect played.friends[0].phone.bars == 2
}

test "a draft that was begun for one friend isn't sent to another" {
  starts = [
    Start { person: :mia, spot: at(18, 10), bars: 3 },
    Start { person: :jonas, spot: at(8, 8), bars: 3 },
  ]
  var played = Game(small_square(), starts, 200), draft = Draft()
  draft.begin(:clock, 0)
  expect not draft.send(:ask(:clock), 1, edit played)
  expect played.reply_count() == 0
}
