// A line under the messages that says what the map is showing, and what might be done next.
import ../play
import ../rules/shade
import ../rules/square { Kind }
import ../rules/wording
import ./forecast
import ./landmarks

live name = play.friend.person.title
live company = play.game.company_of(play.friend)
live name_of_places = if play.is_showing_everyone { "large marks" } else { "bright dots" }

pub view Hint() {
  <p class="hint">{advice()}</p>
}

fn advice() -> Text {
  if play.game.is_settled() { return "There's nobody left to text. Here comes midnight!" }
  if play.friend.is_home() { return "That's {@name} found. Who's next?" }
  if play.friend.phone.is_dead() { return how_to_rescue() }
  if play.friend.goal is not none { return progress() }
  if not play.are_places_current { return "{@name} has moved since sending this." }
  if landmarks.considered is some(kind) { return chances(kind) }
  if @company.size > 0 {
    return "Wherever you send {@name}, {wording.names(@company)} will go too."
  }

  "{@name} is on one of the {@name_of_places}. "
    + "Tap a landmark to ask about it, or to send {@name} toward it."
}

fn progress() -> Text {
  if not play.is_showing_everyone {
    return "{@name} is on the way, and will text on arrival. "
      + "The shading is where this message came from."
  }

  // Nobody texts of falling in step, and the marks mustn't be alone in showing it.
  along = if @company.is_empty() { "" } else { " with {wording.names(@company)}" }
  if not play.friend.has_marks() { return "{@name} is on the way to your fountain{along}." }
  "{@name} is on the way{along}, and will text on arrival. "
    + "The large hollow marks are where {@name} could stop."
}

// This goes by the marks, so that it gives away no more than they do.
fn how_to_rescue() -> Text {
  if play.game.reachable_companion(play.friend) is some(companion) {
    return "{@name} is with {companion.title}, whose phone still works."
  }

  marks = play.friend.marks
  fetch = "send someone else there, and they'll go on together."
  if marks.are_hollow { return "If {@name} stops at a landmark, {fetch}" }
  if marks.stones.any(mark => play.game.square.landmark_beside(mark) is not none) {
    return "If {@name} is at a landmark, {fetch}"
  }

  "{@name} isn't at a landmark, so someone would have to stop on the same stone."
}

fn chances(kind: Kind) -> Text {
  places = play.places.size
  blind = places - forecast.outcomes.sum(outcome => outcome.starts.size)
  if blind == places {
    return "{@name} can't see any {kind.noun} from the {@name_of_places}."
  }

  picks = match forecast.outcomes.size {
    1 => "There's only one {kind.noun} that {@name} could pick."
    count => "{@name} could end up at {count} different {kind.noun}s, and will pick the nearest."
  }

  if blind == 0 { return picks + whom_to_fetch() }
  share = shade.percent(blind, places)
  "{picks} From {share}% of the {@name_of_places}, none is in sight.{whom_to_fetch()}"
}

fn whom_to_fetch() -> Text {
  if not play.is_showing_everyone { return "" }
  unheard = play.game.fetchable_by(play.friend, forecast.outcomes.map(outcome => outcome.landmark))
  if unheard.is_empty() { "" } else { " {@name} could fetch {wording.names(unheard)}." }
}
