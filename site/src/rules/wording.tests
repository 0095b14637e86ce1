import ./phone { Occasion }

fn mia_says(occasion: Occasion, clues: List<Clue>) -> Text {
  of_message(Message { second: 0, occasion, clues }, :mia)
}

test "a message says each of its clues" {
  expect mia_says(:hello, [:sees(:clock), :sees(:pretzels)])
    == "Where did you all go?! I can see a clock and a pretzel stand."
  expect of_clues([:sees(:tree), :sees(:statue), :cannot_see(:fountain)])
    == "I can see a fir tree and a statue. I can't see any fountain."
  expect mia_says(:arrived([]), [:beside(:tree), :sees(:statue)])
    == "Made it. Where are you? I'm at a fir tree. I can see a statue."
  expect mia_says(:held_up, [:by_parade])
    == "I can't get through! The parade is right in front of me."
  expect mia_says(:nag, []) == "Hellooo? Don't forget me!"
}

test "an answer's yes or no agrees with its clue" {
  expect mia_says(:answer(:ask(:clock)), [:cannot_see(:clock)]) == "No. I can't see any clock."
  expect mia_says(:answer(:ask(:clock)), [:nearest(:clock, :south, false)])
    == "Yes! The nearest clock I can see is a way off, toward the river."
  expect mia_says(:answer(:ask(:clock)), [:nearest(:clock, :west, true)])
    == "Yes! The nearest clock I can see is quite close, toward the opera."
  expect mia_says(:answer(:send(:clock)), [:cannot_see(:clock)])
    == "Go where? I can't see any clock."
  expect mia_says(:answer(:send(:clock)), [:sees(:clock)]) == "On my way! I can see a clock."
  expect mia_says(:answer(:send(:clock)), [:beside(:clock)]) == "Easy! I'm at a clock."
}

test "the answer to a stop has its clue, but no yes or no" {
  expect of_reply(:stop(:clock)) == "Stop! Can you see a clock?"
  expect mia_says(:answer(:stop(:clock)), [:cannot_see(:clock)])
    == "OK, stopping. I can't see any clock."
  expect mia_says(:answer(:stop(:clock)), [:beside(:clock)]) == "OK, stopping. I'm at a clock."
  expect mia_says(:answer(:stop(:clock)), [:in_parades_way, :cannot_see(:clock)])
    == "I can't stop here! I'm on the avenue, in the parade's way. I can't see any clock."
}

test "news of a walk names where it's to, or who was there" {
  expect mia_says(:wandering(:tree), [:sees(:tree)])
    == "I can't stand here all night. Off to the fir tree! I can see a fir tree."
  expect mia_says(:arrived([:otto, :zoe]), [:beside(:clock)])
    == "Made it, and I'm with Otto and Zoe! I'm at a clock."
  expect mia_says(:joined([:otto]), [:beside(:clock)]) == "Otto is here! I'm at a clock."
  expect mia_says(:joined([:otto, :zoe]), [:beside(:clock)])
    == "Otto and Zoe are here! I'm at a clock."
}

expect names([:mia]) == "Mia" and names([:mia, :otto, :zoe]) == "Mia, Otto and Zoe"

expect [300, 61, 1, 0].map(left => clock_time(left))
  == ["11:55:00", "11:58:59", "11:59:59", "12:00:00"]
