// A friend's phone: the messages that it has sent, and what's left of its battery.
import ./clue { Clue }
import ./person { Person }
import ./spot { Spot }
import ./square { Kind }

// The three things that the player can say. A stop asks about its kind too.
pub type Reply = ask(kind: Kind) | send(kind: Kind) | stop(kind: Kind)

pub fn Reply.subject(self) -> Kind {
  match self {
    :ask(kind) | :send(kind) | :stop(kind) => kind
  }
}

// Why a message was sent. Each reply is answered at once, so the answers are the record of them.
pub type Occasion =
  | hello
  | answer(reply: Reply)
  | arrived(company: List<Person>)
  | joined(newcomers: List<Person>)
  | held_up
  | nag
  | wandering(kind: Kind)
  | found_you

// The clues that have to go with an occasion, for the message's opening words to be true. Above
// all, an answer is about the kind that the reply named.
pub spec fn Occasion.is_backed_by(self, clues: [Clue]) -> Bool {
  match self {
    :answer(:ask(kind)) => clues is [said] and said.subject() == kind and said is not :sees(_)
    :answer(:send(kind)) => clues is [said] and said.subject() == kind
    :answer(:stop(kind)) => clues is [said] | [:in_parades_way, said] and said.subject() == kind
    :wandering(kind) => clues == [:sees(kind)]
    :joined(_) => clues is [:beside(_)]
    :held_up => clues == [:by_parade]
    :found_you => clues == [:with_you]
    :hello | :arrived(_) | :nag => true
  }
}

// A message doesn't hold its sender's position, so nothing that's drawn from it can give that away.
// `bright_dots` are the places that fit both it and the conversation before it, and where its
// sender could have been standing.
pub data Message {
  second: Size,
  occasion: Occasion,
  clues: List<Clue>,
  bright_dots: List<Spot> = [],
}

pub fn Message.is_answer(self) -> Bool { @occasion is :answer(_) }

pub type Phone {
  pub readonly starting_bars: Size,
  pub readonly bars: Size,
  pub readonly messages: List<Message> = [],
}
  // Each reply has cost exactly one bar, and nothing else has cost any.
  claim @bars == @starting_bars - @messages.count(message => message.is_answer())
  claim every message in @messages { message.occasion.is_backed_by(message.clues) }
  // Nothing follows the answer that took the last bar.
  claim if @bars == 0 and @messages.last() is some(final) { final.is_answer() }

pub fn Phone.new(bars: Size) -> Phone { Phone { starting_bars: bars, bars } }

pub fn Phone.is_dead(self) -> Bool { @bars == 0 }
pub fn Phone.will_outlast_a_reply(self) -> Bool { @bars > 1 }

// A dead phone sends nothing. The answer that uses up the last bar still gets through.
pub fn Phone.send(edit self, take message: Message) {
  proved require message.occasion.is_backed_by(message.clues)
  claim if old @is_dead() {
    identical(self, old self)
  } else {
    @messages == old @messages + [old message]
  }

  if @is_dead() { return }
  if message.is_answer() { @bars -= 1 }
  @messages.push(message)
}
