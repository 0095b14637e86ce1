import ./playing { jonas, mia, mia_and_jonas, wait_until, with_mia_on_jonass_way }
import ./samples { at }

test "a reply moves only the friend that it's for" {
  var played = mia_and_jonas(at(18, 10), at(8, 8))
  expect played.reply(mia, :send(:clock))
  wait_until(edit played, 10)
  expect played.friends[mia].spot().is_within(2, at(12, 10))
    and played.friends[jonas].spot() == at(8, 8)
}

test "a reply doesn't turn someone who's only passing over its reader's stone" {
  var played = with_mia_on_jonass_way()
  expect played.reply(jonas, :send(:clock))
  wait_until(edit played, 2)
  expect played.friends[mia].spot() == played.friends[jonas].spot()
  expect played.reply(mia, :send(:pretzels))
  expect played.friends.map(one => one.goal?.spot) == [some(at(15, 15)), at(12, 10)]
}
