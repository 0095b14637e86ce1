// Every lost friend's marks at once.
import ../play
import ../rules/marks { Marks }
import ../rules/person { Person }
import ./canvas { Layer, dots }

// Each friend has their own part of every stone, so that no mark hides another. Of three by three
// cells, the chosen friend gets two by two, and the others get one each of the five that are left.
const chosen_place = "-3.3 -3.3"
const other_places: List<Text> = ["6.7 6.7", "6.7 -6.7", "-6.7 6.7", "6.7 0", "0 6.7"]

pub view Everyone() {
  for index, one in play.game.friends key index {
    if not one.has_marks() { continue }
    rank = if index < play.chosen { index } else { index - 1 }
    <FriendsMarks
      who={one.person}
      shown={one.marks}
      is_chosen={index == play.chosen}
      place={if index == play.chosen { chosen_place } else { other_places[rank] }}
    />
  }
}

view FriendsMarks(who: Person, shown: Marks, is_chosen: Bool, place: Str) {
  live path = dots(shown.stones)

  <Layer id="marks-{who.name}" role="img" aria-label={label(who, shown)} style.color={who.color}>
    <g class="marks" class.chosen={is_chosen} transform="translate({place})">
      <path class="edge" d={@path}/>
      <path class="mark" d={@path}/>
      if shown.are_hollow { <path class="hole" d={@path}/> }
    </g>
  </Layer>
}

fn label(who: Person, shown: Marks) -> Text {
  count = shown.stones.size
  places = if count == 1 { "one place" } else { "one of {count} places" }
  "{who.title}, {if shown.are_hollow { "heading for" } else { "waiting at" }} {places}"
}
