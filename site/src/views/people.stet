// The friends who can be seen: those who've been found, and after midnight, everyone.
import ../play
import ../replay
import ../rules/friend { Friend }
import ../rules/spot { Spot }
import ./canvas { Layer, middle, point }

pub view Trails() {
  <Layer class="trails" role="img" aria-label="The paths that everyone walked">
    for index, one in play.game.friends key index {
      // Each is shifted a little, so that friends who walked together all show.
      shift = (index - play.game.friends.size / 2) * 3
      <g
        id="trail-{one.person.name}"
        transform="translate({shift} {shift / 2})"
        style.color={one.person.color}
      >
        <path class="trail" pathLength="1" d={line_through(one.trail[..=replay.second])}/>
        <circle class="start" cx={middle(one.trail[0].x)} cy={middle(one.trail[0].y)} r="6"/>
      </g>
    }
  </Layer>
}

fn line_through(spots: [Spot]) -> Text {
  var path = "M{point(spots[0])}"
  for index in 1..spots.size {
    if spots[index] != spots[index - 1] { path.add("L{point(spots[index])}") }
  }

  path
}

pub view People() {
  <Layer>
    for index, one in play.game.friends key index {
      if one.is_home() or play.game.is_over() { <Token one={one} shift={elbow_room(index)}/> }
    }
  </Layer>
}

// Friends who share a stone are drawn side by side.
fn elbow_room(index: Size) -> Int {
  spots = play.game.friends.map(one => one.trail[replay.second])
  here = spots[index]
  (spots[..index].count(other => other == here) - spots[index + 1..].count(other => other == here))
    * 9
}

view Token(one: Friend, shift: Int) {
  here = one.trail.get(replay.second) else return

  <g
    class="person"
    role="img"
    aria-label={one.person.title}
    transform="translate({middle(here.x) + shift} {middle(here.y)})"
    style.color={one.person.color}
  >
    <g class.dancing={one.square.is_home(here)} style.animation-delay="{Int(one.person) * -170}ms">
      <path d="M-7 -9l9 -17l6 18z"/>
      <circle r="12"/>
      <text y="5">{one.person.title.first_bytes(1)}</text>
    </g>
  </g>
}
