// The countdown, and the fireworks that follow it.
import math { tau }
import ../play
import ./canvas { Layer, height, width }

pub view Countdown() {
  if not (0 < play.seconds_left <= play.countdown_seconds) { return }
  <Layer aria-hidden="true">
    <text class="count" key={play.seconds_left} x={width / 2} y={height / 2 + 70}>
      "{play.seconds_left}"
    </text>
  </Layer>
}

// Each friend who was found adds rockets in their own color.
pub view Fireworks() {
  found = play.game.friends.filter(one => one.is_home())

  <div class="sky" aria-hidden="true">
    for index in 0..6 { <Burst number={index} color="#ffd166"/> }
    for index in 0..found.size * 3 {
      <Burst number={index + 6} color={found[index / 3].person.color}/>
    }
  </div>
}

// The odd multipliers scatter the bursts in place, size and time.
view Burst(number: Int, color: Literal) {
  <svg
    class="burst"
    viewBox="-110 -110 220 220"
    style.color={color}
    style.left="{8 + number * 37 % 85}%"
    style.top="{10 + (number * 19 + 30) % 71}%"
    style.width="{22 + number * 7 % 15}%"
    style.animation-delay="{number * 730 % 2900}ms"
  >
    <path d={sparks(22, 52.0, 90.0)} stroke="currentColor" stroke-width="2"/>
    <path d={sparks(13, 16.0, 48.0)} stroke="white" stroke-width="1.5"/>
    <path d={sparks(22, 99.0, 99.0)} stroke="white" stroke-width="4"/>
    <path d={sparks(31, 68.0, 68.0)} stroke="currentColor" stroke-width="3.5"/>
  </svg>
}

fn sparks(count: Int, inner: F64, outer: F64) -> Text {
  var path = ""
  for index in 0..count {
    angle = tau * F64(index) / F64(count)
    path.add("M{on_circle(inner, angle)}L{on_circle(outer, angle)}")
  }

  path
}

fn on_circle(radius: F64, angle: F64) -> Text {
  "{(radius * angle.cos()).to_fixed(1)} {(radius * angle.sin()).to_fixed(1)}"
}
