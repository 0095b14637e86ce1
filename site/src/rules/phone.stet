// A friend's phone: the messages that it has sent, and what's left of its battery.
import ./clue { Clue }
import ./person { Person }
import ./spot { Spot }
import ./square { Kind }

// The two things that the player can say.
pub type Reply = ask(kind: Kind) | send(kind: Kind)

pub fn Reply.subject(self) -> Kind {
  match self {
    :ask(kind) | :send(kind) => kind
  }
}

// Why a message was sent. Each reply is answered at once, so the answers are the record of them.
pub type Occasion =
  | hello
  | answer(reply: Reply)
  | arrived(company: List<Person>)
  | held_up
  | nag
  | wandering(kind: Kind)
  | found_you

// A message doesn't hold its sender's position, so nothing that's drawn from it can give that away.
// `narrowed` has the places that fit both it and the conversation before it.
pub data Message { second: Size, occasion: Occasion, clues: List<Clue>, narrowed: List<Spot> = [] }

pub fn Message.is_answer(self) -> Bool { @occasion is :answer(_) }

pub type Phone {
  pub readonly starting_bars: Size,
  pub readonly bars: Size,
  pub readonly messages: List<Message> = [],
}
  // Each reply has cost exactly one bar, and nothing else has cost any.
  claim @bars == @starting_bars - @messages.count(message => message.is_answer())

pub fn Phone.new(bars: Size) -> Phone { Phone { starting_bars: bars, bars } }

pub fn Phone.is_dead(self) -> Bool { @bars == 0 }

// A dead phone sends nothing. The answer that uses up the last bar still gets through.
pub fn Phone.send(edit self, take message: Message) {
  claim if old @is_dead() {
    identical(self, old self)
  } else {
    @messages == old @messages + [old message]
  }

  if @is_dead() { return }
  if message.is_answer() { @bars -= 1 }
  @messages.push(message)
}
