// Every lost friend's marks at once.
import ../play
import ../rules/marks { Marks }
import ../rules/person { Person }
import ./canvas { Layer }
import ./sign { discs_round_sign }

// Each friend has their own part of every stone, so that no mark hides another. The chosen friend
// gets a corner, and the others share the two far sides.
const chosen_place = "-3.3 -3.3"
const three_places: List<Text> = ["6.7 6.7", "6.7 -3.3", "-3.3 6.7"]
const five_places: List<Text> = ["6.7 6.7", "6.7 -6.7", "-6.7 6.7", "6.7 0", "0 6.7"]

// Marks are drawn small if there are more than this, or they'd drown out another friend's few.
const most_for_full_size = 60

live is_roomy = play.game.friends.size - 1 <= three_places.size
live other_places = if @is_roomy { three_places } else { five_places }

pub view Everyone() {
  for index, one in play.game.friends key index {
    if not one.has_marks() { continue }
    rank = if index < play.chosen { index } else { index - 1 }
    <FriendsMarks
      who={one.person}
      shown={one.marks}
      is_chosen={index == play.chosen}
      place={if index == play.chosen { chosen_place } else { @other_places[rank] }}
    />
  }
}

view FriendsMarks(who: Person, shown: Marks, is_chosen: Bool, place: Str) {
  live paths = discs_round_sign(shown.stones, play.game.square.home)

  <Layer id="marks-{who.name}" role="img" aria-label={label(who, shown)} style.color={who.color}>
    <g
      class.roomy={@is_roomy}
      class.many={shown.stones.size > most_for_full_size}
      class.chosen={is_chosen}
      transform="translate({place})"
    >
      <path class="edge" d={@paths.full_size}/>
      <path class="mark" d={@paths.full_size}/>
      if shown.are_hollow { <path class="hole" d={@paths.full_size}/> }
      <path class="small-edge" d={@paths.small}/>
      <path class="small-mark" d={@paths.small}/>
      if shown.are_hollow { <path class="small-hole" d={@paths.small}/> }
    </g>
  </Layer>
}

fn label(who: Person, shown: Marks) -> Text {
  count = shown.stones.size
  places = if count == 1 { "one place" } else { "one of {count} places" }
  "{who.title}, {if shown.are_hollow { "heading for" } else { "waiting at" }} {places}"
}
