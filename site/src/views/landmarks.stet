// The landmarks, which the player taps to reply.
import ../play
import ../rules/square { Kind, Landmark }
import ./canvas { Layer, point }
import ./figures { Figure }
import ./sign { Sign }

// The place in the square's list of the landmark whose menu is open.
pub var tapped: Size? = none

// The one that the pointer is over, or that the keyboard has moved to.
var pointed_at: Size? = none

// The kind that the player seems to be thinking about.
pub live considered: Kind? =
  (@tapped else @pointed_at).map(index => play.game.square.landmarks[index].kind)

// Someone who goes straight for the map at the title has begun the night that it shows.
fn open_menu(index: Size) {
  if play.is_at_title { play.resume() }
  if not play.is_running { return }
  @tapped = index
  play.begin_reply(play.game.square.landmarks[index].kind)
}

pub fn close_menu() { @tapped = none }

task let_go_when_the_clock_stops {
  run while not play.is_running

  @tapped = none
  @pointed_at = none
}

pub view Landmarks() {
  <Layer role="group" aria-label="Landmarks">
    for index, landmark in play.game.square.landmarks key index {
      <LandmarkButton landmark={landmark} index={index}/>
    }
    <Sign home={play.game.square.home}/>
  </Layer>
}

view LandmarkButton(landmark: Landmark, index: Size) {
  number = play.game.square.landmarks[..=index].count(other => other.kind == landmark.kind)

  <g
    id="landmark-{index}"
    class="landmark"
    class.twin={@considered == landmark.kind}
    class.faded={@considered is some(kind) and kind != landmark.kind}
    transform="translate({point(landmark.spot)})"
    role="button"
    tabindex="0"
    aria-label="{landmark.kind.noun} {number}"
    aria-haspopup="menu"
    on.pointerenter={@pointed_at = index}
    on.pointerleave={@pointed_at = none}
    on.keyup={release_key(event, index)}
    on.blur={@pointed_at = none}
    on.pointerdown={keep_from_zooming(event)}
    on.click={open_menu(index)}
    on.keydown.enter.prevent={if not event.repeat { open_menu(index) }}
    on.keydown.space={event.prevent_default()}
  >
    <circle r="50" fill="url(#lamplight)"/>
    <g class="figure"><Figure kind={landmark.kind}/></g>
  </g>
}

// Space opens the menu only once it's let go, or else its repeats would press the first reply.
fn release_key(event: KeyEvent, index: Size) {
  if event.key == "Tab" { @pointed_at = index }
  if event.key == " " { open_menu(index) }
}

// A hasty double click on a landmark isn't a wish to zoom. A finger may be starting a pinch.
fn keep_from_zooming(event: PointerEvent) {
  if not event.touch { event.stop_propagation() }
}
