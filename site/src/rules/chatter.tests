import ./phone { Message, Occasion }
import ./samples { at, small_square }
import ./spot { Spot }

fn mia_at(start: Spot) -> Friend {
  var mia = Friend(:mia, small_square(), start, 3)
  say_hello(edit mia)
  mia
}

fn pass(edit mia: Friend, seconds: Int, company: List<Person> = []) {
  for _ in 0..seconds {
    mia.advance()
    speak_up(edit mia, company)
  }
}

fn occasions(mia: Friend) -> List<Occasion> { mia.phone.messages.map(message => message.occasion) }

test "a first message names two things in sight, and misses the fountain" {
  clues = mia_at(at(34, 15)).phone.messages[0].clues
  expect clues.has(:sees(:clock)) and clues.has(:sees(:pretzels))
  expect clues[2..] == [:cannot_see(:fountain)]
}

test "someone who arrives says so once, and names something else in sight" {
  var mia = mia_at(at(30, 20))
  mia.receive(:send(:clock))
  pass(edit mia, 20)
  expect occasions(mia) == [:hello, :answer(:send(:clock)), :arrived([])]
  expect mia.phone.messages[2].clues == [:beside(:clock), :sees(:pretzels)]
}

test "someone who's ignored nags, and then wanders off, at no cost to the battery" {
  var mia = mia_at(at(42, 10))
  pass(edit mia, 67)
  expect mia.phone.messages[1..] is [Message { second: 34, occasion: :nag, clues: [], .. }]
  pass(edit mia, 1)
  expect mia.phone.messages[2]
    is Message { second: 68, occasion: :wandering(:clock), clues: [:sees(:clock)], .. }
  expect mia.goal?.spot == at(30, 10) and mia.phone.bars == 3
}

test "someone with company is happy to wait" {
  var mia = mia_at(at(42, 10))
  pass(edit mia, 100, company: [:jonas])
  expect occasions(mia) == [:hello]
}

test "someone who's cut off by the parade says so once, and goes on when it has passed" {
  var mia = mia_at(at(22, 10))
  pass(edit mia, 130, company: [:jonas])
  mia.receive(:send(:clock))
  pass(edit mia, 35)
  expect mia.spot() == at(22, 10)
  pass(edit mia, 20)
  expect occasions(mia) == [:hello, :answer(:send(:clock)), :held_up, :arrived([])]
}

test "the right fountain is a reunion, and the wrong one is only a fountain" {
  var lucky = mia_at(at(5, 12)), unlucky = mia_at(at(8, 17))
  lucky.receive(:send(:fountain))
  unlucky.receive(:send(:fountain))
  pass(edit lucky, 100)
  pass(edit unlucky, 10)
  expect occasions(lucky) == [:hello, :answer(:send(:fountain)), :found_you]
  expect occasions(unlucky) == [:hello, :answer(:send(:fountain)), :arrived([])]
}
