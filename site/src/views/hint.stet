// A line under the messages that says what the map is showing, and what might be done next.
import ../play
import ../rules/shade
import ../rules/square { Kind }
import ../rules/wording
import ./forecast
import ./landmarks

live name = play.friend.person.title

pub view Hint() {
  <p class="hint">{advice()}</p>
}

fn advice() -> Text {
  if play.friend.is_home() { return "That's {@name} found. Who's next?" }
  if play.friend.phone.is_dead() {
    return "If {@name} ends up at a landmark, send someone else to that one, and they'll go on together."
  }

  if play.friend.goal is not none {
    return "{@name} is walking, and will text on arrival. The shading is where this message came from."
  }

  if not play.is_area_current { return "{@name} has moved since sending this." }
  if landmarks.considered is some(kind) { return chances(kind) }

  company = play.game.company_of(play.friend)
  if company.is_empty() {
    "{@name} is on one of the bright dots. Tap a landmark to ask about it, or to send {@name} toward it."
  } else {
    "Wherever you send {@name}, {wording.names(company)} will go too."
  }
}

fn chances(kind: Kind) -> Text {
  places = play.area.narrowed.size
  blind = places - forecast.outcomes.sum(outcome => outcome.starts.size)
  if blind == places {
    return "{@name} can't see any {kind.noun} from the bright dots."
  }

  picks = match forecast.outcomes.size {
    1 => "There's only one {kind.noun} that {@name} could pick."
    else => "{@name} could end up at {forecast.outcomes.size} different {kind.noun}s, and will pick the nearest."
  }

  if blind == 0 { return picks }
  "{picks} From {shade.percent(blind, places)}% of the bright dots, none is in sight."
}
