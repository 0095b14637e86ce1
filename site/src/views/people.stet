// The friends who can be seen: those who've been found, and after midnight, everyone.
import ../play
import ../replay
import ../rules/person { Person }
import ../rules/spot { Spot }
import ./canvas { Layer, middle, point }
import ./seating { Seat, seats_for }

pub view Trails() {
  <Layer class="trails" role="img" aria-label="The paths that everyone walked">
    for index, one in play.game.friends key index {
      // Each is shifted a little, so that friends who walked together all show.
      shift = (index - play.game.friends.size / 2) * 3
      <g
        id="trail-{one.person.name}"
        transform="translate({shift} {shift / 2})"
        style.color={one.person.color}
      >
        <path class="trail" pathLength="1" d={line_through(one.trail[..=replay.second])}/>
        <circle class="start" cx={middle(one.trail[0].x)} cy={middle(one.trail[0].y)} r="6"/>
      </g>
    }
  </Layer>
}

fn line_through(spots: [Spot]) -> Text {
  var path = "M{point(spots[0])}"
  for index in 1..spots.size {
    if spots[index] != spots[index - 1] { path.add("L{point(spots[index])}") }
  }

  path
}

// How much room a face needs. In a small picture, people.css draws them larger.
const room = 20
const room_if_enlarged = 32

// `extra_shift` is how much further along its row it goes in a small picture.
data Token { key who: Person, seat: Seat, extra_shift: Int, is_home: Bool }

pub view People() {
  <Layer>
    for token in tokens() { <Face token={token}/> }
  </Layer>
}

// Only those who are drawn take up room, or a shift could give away someone who's lost.
fn tokens() -> List<Token> {
  chosen_spot = play.friend.trail[replay.second]
  var drawn = play.game.friends
    .filter(one => one.is_home() or play.game.is_over())
    .map(one => (one.person, one.trail[replay.second]))

  // The chosen friend is seated first, and then their company.
  drawn.sort_by(((who, spot)) => (who != play.friend.person, spot != chosen_spot))
  spots = drawn.map(((_, spot)) => spot)
  (seats, enlarged) = (seats_for(spots, room), seats_for(spots, room_if_enlarged))
  seated = List.filled_by(drawn.size, index => Token {
    who: drawn[index].0,
    seat: seats[index],
    extra_shift: enlarged[index].x - seats[index].x,
    is_home: play.game.square.is_home(spots[index]),
  })

  // The lowest are drawn first, so that no hat covers the face above it.
  seated.sorted_by(token => (-token.seat.y, token.who == play.friend.person))
}

view Face(token: Token) {
  <g
    class="person"
    role="img"
    aria-label={token.who.title}
    transform="translate({token.seat.x} {token.seat.y})"
    style.color={token.who.color}
    style.--extra-shift="{token.extra_shift}px"
  >
    <g class.dancing={token.is_home} style.animation-delay="{Int(token.who) * -170}ms">
      <path d="M-7 -9l9 -17l6 18z"/>
      <circle r="12"/>
      <text y="5">{token.who.title.first_bytes(1)}</text>
    </g>
  </g>
}
