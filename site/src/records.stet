// The best result on each night, which is kept in the browser.
import json { Json }
import storage
import ./rules/night { Night }

pub data Score { found: Size, replies: Size }
Score is Json

// The keys are the nights' names.
data Records { best: Map<Text, Score> = Map() }
Records is Json

live saved = storage.slot("records", Records {})

pub fn best_on(level: Night) -> Score? { @saved.value.best.get(level.name) }

// Finding more friends matters most, and then taking fewer replies.
fn Score.beats(self, other: Score) -> Bool { (@found, -@replies) > (other.found, -other.replies) }

expect Score { found: 2, replies: 9 }.beats(Score { found: 1, replies: 2 })
expect Score { found: 2, replies: 4 }.beats(Score { found: 2, replies: 5 })

pub fn offer(level: Night, score: Score) {
  @saved.change(records => {
    edit best = records.best.get_or_insert(level.name, score)
    if score.beats(best) { best = score }
  })
}
