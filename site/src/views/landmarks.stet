// The landmarks, and the sign over the player's fountain.
import ../play
import ./canvas { Layer, point }
import ./figures { Figure }

pub view Landmarks() {
  <Layer role="group" aria-label="Landmarks">
    for landmark in play.game.square.landmarks key point(landmark.spot) {
      <g class="landmark" transform="translate({point(landmark.spot)})">
        <circle r="52" fill="url(#lamplight)"/>
        <Figure kind={landmark.kind}/>
      </g>
    }
    <g class="you" transform="translate({point(play.game.square.home)})">
      <circle r="46"/>
      <path d="M-24 -70h48a5 5 0 0 1 5 5v16a5 5 0 0 1 -5 5h-17l-7 8l-7 -8h-17a5 5 0 0 1 -5 -5v-16a5 5 0 0 1 5 -5z"/>
      <text y="-51">"YOU"</text>
    </g>
  </Layer>
}
