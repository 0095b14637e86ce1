import ./samples { at, small_square }

fn mia_at(start: Spot, bars: Size = 3) -> Friend { Friend(:mia, small_square(), start, bars) }

test "a question costs a bar, is answered, and moves nobody" {
  var mia = mia_at(at(18, 10))
  mia.receive(:ask(:clock))
  mia.advance()
  expect mia.phone.bars == 2 and mia.spot() == at(18, 10)
  expect mia.phone.messages[0].clues == [:nearest(:clock, :west, true)]
}

test "someone who's sent to a clock walks to the nearer one, and stops" {
  var mia = mia_at(at(22, 10))
  mia.receive(:send(:clock))
  for _ in 0..20 { mia.advance() }
  expect mia.spot().is_within(2, at(30, 10)) and mia.goal is none
  expect mia.trail[10] == mia.trail[20] and mia.phone.bars == 2
}

test "being sent to something out of sight costs a bar too, and doesn't stop a walk" {
  var mia = mia_at(at(22, 10))
  mia.receive(:send(:clock))
  mia.receive(:send(:fountain))
  expect mia.phone.messages[1].clues == [:cannot_see(:fountain)]
  expect mia.phone.bars == 1 and mia.goal?.spot == at(30, 10)
}

test "the last bar gets its answer, and then the phone is silent" {
  var mia = mia_at(at(22, 10), bars: 1)
  mia.receive(:send(:clock))
  mia.say(:nag, [])
  expect mia.phone.messages.size == 1 and not mia.can_be_reached()
}

test "someone goes round a landmark to join a friend who's waiting there" {
  var mia = mia_at(at(22, 10))
  mia.receive(:send(:clock))
  for _ in 0..20 { mia.advance(at(32, 10)) }
  expect mia.spot() == at(32, 10) and mia.goal is none
}
