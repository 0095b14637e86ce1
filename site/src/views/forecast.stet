// Shows where the chosen friend might end up, if they were sent to the landmark under the pointer.
import ../play
import ../rules/shade { Outcome }
import ./canvas { Layer, middle, point, stone }
import ./landmarks

// With more places than this, the sight lines are drawn faint, or they'd merge and hide the map.
const most_for_bold_rays = 60

pub live outcomes: List<Outcome> = if landmarks.considered is some(kind)
    and play.are_places_current {
  shade.outcomes(play.places, kind, play.game.square, play.game.second)
} else {
  []
}

pub view SightLines() {
  <Layer aria-hidden="true">
    for index, landmark in play.game.square.landmarks key index {
      if landmark.kind != landmarks.considered { continue }
      <circle
        class="range"
        cx={middle(landmark.spot.x)}
        cy={middle(landmark.spot.y)}
        r={landmark.kind.sight * stone}
      />
    }
    for outcome in @outcomes key point(outcome.landmark) {
      <path class="rays" class.many={play.places.size > most_for_bold_rays} d={rays(outcome)}/>
    }
  </Layer>
}

fn rays(outcome: Outcome) -> Text {
  outcome.starts.map(start => "M{point(start)}L{point(outcome.landmark)}").join("")
}

pub view Odds() {
  <Layer>
    for outcome in @outcomes key point(outcome.landmark) {
      <g class="odds" transform="translate({point(outcome.landmark)})">
        <rect x="-29" y="8" width="58" height="26" rx="13"/>
        <text y="27">"{shade.percent(outcome.starts.size, play.places.size)}%"</text>
      </g>
    }
  </Layer>
}
