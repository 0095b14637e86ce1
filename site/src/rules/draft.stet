// The reply that the player has begun by tapping a landmark. Sending it uses it up, so one tap can
// cost only one bar, however many events follow.
import ./game { Game }
import ./phone { Reply }
import ./square { Kind }

pub type Draft { subject: Kind? = none, reader: Size = 0 }

pub fn Draft.new() -> Draft {
  claim result.subject is none

  Draft {}
}

pub fn Draft.begin(edit self, kind: Kind, reader: Size) {
  claim @subject == kind and @reader == reader

  @subject = kind
  @reader = reader
}

// Returns false if the reply couldn't be sent.
pub fn Draft.send(edit self, reply: Reply, to: Size, edit played: Game) -> Bool {
  require to < played.friends.size
  claim @subject is none
  claim Game.reply.calls.size
    == if old @subject == reply.subject() and old @reader == to { 1 } else { 0 }
  claim before Game.reply(_, reader, sent) { reader == to and sent == reply }

  // A menu that was opened for one friend never texts another.
  claim before Game.reply(_, reader, _) { reader == old @reader }

  @subject.take() == reply.subject() and @reader == to and played.reply(to, reply)
}
