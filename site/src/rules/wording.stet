// Puts messages into words. All that a message says about a place comes from its clues, and the
// rest is only its sender's manner.
import ./clue { Clue }
import ./person { Person }
import ./phone { Message, Reply }

pub fn of_reply(reply: Reply) -> Text {
  match reply {
    :ask(kind) => "Can you see a {kind.noun}?"
    :send(kind) => "Go to the {kind.noun}!"
    :stop(kind) => "Stop! Can you see a {kind.noun}?"
  }
}

pub fn of_message(message: Message, sender: Person) -> Text {
  "{opening(message, sender)} {of_clues(message.clues)}".trim()
}

pub fn opening(message: Message, sender: Person) -> Text {
  is_no = message.clues is [:cannot_see(_)]
  match message.occasion {
    :hello => hello(sender)
    :answer(:ask(_)) => if is_no { "No." } else { "Yes!" }
    :answer(:send(_)) if is_no => "Go where?"
    :answer(:send(_)) => if message.clues is [:beside(_)] { "Easy!" } else { "On my way!" }
    :answer(:stop(_)) if message.clues.has(:in_parades_way) => "I can't stop here!"
    :answer(:stop(_)) => "OK, stopping."
    :arrived([]) => "Made it. Where are you?"
    :arrived(company) => "Made it, and I'm with {names(company)}!"
    :joined([newcomer]) => "{newcomer.title} is here!"
    :joined(newcomers) => "{names(newcomers)} are here!"
    :held_up => "I can't get through!"
    :nag => nag(sender)
    :wandering(kind) => "I can't stand here all night. Off to the {kind.noun}!"
    :found_you => cheer(sender)
  }
}

pub fn of_clues(clues: [Clue]) -> Text {
  if clues is [:sees(one), :sees(other), ..] {
    return "I can see a {one.noun} and a {other.noun}. {of_clues(clues[2..])}".trim()
  }

  clues.map(of_clue).join(" ")
}

fn of_clue(said: Clue) -> Text {
  match said {
    :sees(kind) => "I can see a {kind.noun}."
    :cannot_see(kind) => "I can't see any {kind.noun}."
    :nearest(kind, side, is_close) => {
      distance = if is_close { "quite close" } else { "a way off" }
      "The nearest {kind.noun} I can see is {distance}, toward the {side.title}."
    }
    :beside(kind) => "I'm at a {kind.noun}."
    :by_parade => "The parade is right in front of me."
    :in_parades_way => "I'm on the avenue, in the parade's way."
    :with_you => "I'm at your fountain."
  }
}

table hello(sender: Person) -> Str {
  :mia   => "Where did you all go?!"
  :jonas => "I turned round for ONE second."
  :priya => "OK, nobody panic."
  :otto  => "Dear friend, I appear to be lost."
  :zoe   => "Wait, which fountain??"
  :sam   => "So I followed a dog."
}

table nag(sender: Person) -> Str {
  :mia   => "Hellooo? Don't forget me!"
  :jonas => "I can't feel my toes."
  :priya => "I'm starting to panic."
  :otto  => "Is this thing switched on?"
  :zoe   => "Not waiting much longer!!"
  :sam   => "The dog has left. Any news?"
}

table cheer(sender: Person) -> Str {
  :mia   => "THERE you are!"
  :jonas => "Is that your hat? That's your hat!"
  :priya => "I never doubted us."
  :otto  => "Behind you. Kind regards, Otto."
  :zoe   => "Ohh, THIS fountain."
  :sam   => "Found you! Long story."
}

// Such as "Mia, Jonas and Priya".
pub fn names(people: [Person]) -> Text {
  last = people.last() else return ""
  others = people[..people.size - 1].map(one => one.title)
  if others.is_empty() { last.title } else { "{others.join(", ")} and {last.title}" }
}

pub fn clock_time(seconds_left: Int) -> Text {
  require 0 <= seconds_left <= 3600

  if seconds_left == 0 { return "12:00:00" }
  past_eleven = 3600 - seconds_left
  "11:{(past_eleven / 60).zero_pad(2)}:{(past_eleven % 60).zero_pad(2)}"
}
