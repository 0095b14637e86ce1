// A line under the messages that says what the map is showing, and what might be done next.
import ../play
import ../rules/shade
import ../rules/square { Kind }
import ../rules/wording
import ./forecast
import ./landmarks

live name = play.friend.person.title
live company = play.game.company_of(play.friend)

pub view Hint() {
  <p class="hint">{advice()}</p>
}

fn advice() -> Text {
  if play.game.is_settled() { return "There's nobody left to text. Here comes midnight!" }
  if play.friend.is_home() { return "That's {@name} found. Who's next?" }
  if play.friend.phone.is_dead() { return how_to_rescue() }
  if play.friend.goal is not none {
    return "{@name} is on the way, and will text on arrival. "
      + "The shading is where this message came from."
  }

  if not play.is_area_current { return "{@name} has moved since sending this." }
  if landmarks.considered is some(kind) { return chances(kind) }
  if @company.size > 0 {
    return "Wherever you send {@name}, {wording.names(@company)} will go too."
  }

  "{@name} is on one of the bright dots. "
    + "Tap a landmark to ask about it, or to send {@name} toward it."
}

fn how_to_rescue() -> Text {
  match play.game.friends.first_where(one => @company.has(one.person) and one.can_be_reached()) {
    some(guide) => "{@name} is with {guide.person.title}, whose phone still works."
    none => "If {@name} stops at a landmark, send someone else there, and they'll go on together."
  }
}

fn chances(kind: Kind) -> Text {
  places = play.area.narrowed.size
  blind = places - forecast.outcomes.sum(outcome => outcome.starts.size)
  if blind == places {
    return "{@name} can't see any {kind.noun} from the bright dots."
  }

  picks = match forecast.outcomes.size {
    1 => "There's only one {kind.noun} that {@name} could pick."
    count => "{@name} could end up at {count} different {kind.noun}s, and will pick the nearest."
  }

  if blind == 0 { return picks }
  "{picks} From {shade.percent(blind, places)}% of the bright dots, none is in sight."
}
