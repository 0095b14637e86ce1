// The paving, the four sides of the square, and the crowd that hides everyone.
import random
import ../rules/parade { avenue }
import ../rules/spot { Side, every_spot }
import ../rules/square { Square }
import ./canvas { Layer, height, middle, stone, width }

pub view Backdrop() {
  <Layer aria-hidden="true">
    <defs>
      <linearGradient id="sky" x2="0" y2="1">
        <stop offset="0" stop-color="#12143a"/>
        <stop offset="1" stop-color="#5a3a78"/>
      </linearGradient>
      <radialGradient id="lamplight">
        <stop offset="0.3" stop-color="#b9c4ff" stop-opacity="0.24"/>
        <stop offset="1" stop-color="#b9c4ff" stop-opacity="0"/>
      </radialGradient>
      <pattern id="cobbles" width={stone} height={stone} patternUnits="userSpaceOnUse">
        <rect width={stone} height={stone} fill="#1a1d40"/>
        <rect x="1" y="1" width={stone - 2} height={stone - 2} rx="4" fill="#1d2146"/>
      </pattern>
    </defs>
    <rect x="-50" y="-80" width={width + 100} height="80" fill="url(#sky)"/>
    <rect width={width} height={height} fill="url(#cobbles)"/>
    <g transform="rotate(-90) translate({-height} 0)"><Arcade side={:west}/></g>
    <g transform="translate({width} 0) rotate(90)"><Arcade side={:east}/></g>
    <Houses/>
    <River/>
    <Avenue/>
    <g transform="translate({width / 2} 0)"><Cathedral/></g>
  </Layer>
}

view Houses() {
  for index in 0..24 {
    tall = 30 + index * 7 % 4 * 6
    <g transform="translate({index * 45 - 50} 0)">
      <path
        d="M0 0V{-tall}l22 -13l23 13V0z"
        fill={if index % 2 == 0 { "#191839" } else { "#211e47" }}
      />
      for pane in 0..6 {
        <rect
          x={8 + pane % 3 * 12}
          y={4 - tall + pane / 3 * 13}
          width="5"
          height="7"
          fill={if (index * 5 + pane * 3) % 7 < 3 { "#e9b866" } else { "#333061" }}
        />
      }
    </g>
  }
}

view Cathedral() {
  <path d="M-125 0v-46l16 -32l16 32v6h48l45 -30l45 30h48v-6l16 -32l16 32V0z" fill="#37336b"/>
  <path d="M-113 -18v-18q4 -9 8 0v18zM105 -18v-18q4 -9 8 0v18z" fill="#e9b866"/>
  <circle cy="-46" r="9" fill="#e9b866" stroke="#c0609a" stroke-width="4" stroke-dasharray="1 6"/>
  <text class="side" y="-11">{Side.north.title}</text>
}

view Arcade(side: Side) {
  <rect y="-50" width={height} height="50" fill="#171636"/>
  for index in 0..20 {
    <path
      d="M{index * 30 + 17} -3v-17a8 8 0 0 1 16 0v17z"
      fill={if index % 3 == 1 { "#8a6a48" } else { "#2b2857" }}
    />
  }
  <path d="M{height / 2 - 90} 0v-36l90 -12l90 12V0z" fill="#37336b"/>
  <text class="side" x={height / 2} y="-12">{side.title}</text>
}

view River() {
  <g transform="translate(0 {height})">
    <rect x="-50" width={width + 100} height="50" fill="#10294f"/>
    for index in 0..22 {
      if index < 4 or index > 7 {
        <path
          d="M{index * 50 - 42} {18 + index * 7 % 3 * 10}q6 -4 12 0t12 0"
          fill="none"
          stroke="#2f5c96"
          stroke-width="2"
        />
      }
    }
    <rect x="-50" width={width + 100} height="5" fill="#37336b"/>
    <text class="side" x={width / 4} y="35">{Side.south.title}</text>
  </g>
}

// It runs from the cathedral's door to a bridge.
view Avenue() {
  left = (avenue - 1) * stone

  <rect x={left} width={3 * stone} height={height + 50} fill="#26274f"/>
  <path
    d="M{left} 0v{height + 50}M{left + 3 * stone} 0v{height + 50}"
    stroke="#4d4a88"
    stroke-width="2"
    stroke-dasharray="8 8"
  />
}

const coats: List<Literal> = ["#353a70", "#44356b", "#2b4468"]

// Each color of coat is a layer of its own, which sways as a whole.
pub view Crowd(around: Square, is_faint: Bool) {
  for index, coat in coats key index {
    people = strangers(around, index)
    <Layer
      class="crowd"
      class.faint={is_faint}
      style.animation-delay="{index * -900}ms"
      aria-hidden="true"
    >
      <path d={people.map(((x, y)) => "M{x} {y}v3").join("")} stroke={coat} stroke-width="9"/>
      <path
        d={people.map(((x, y)) => "M{x} {y - 7}h0").join("")}
        stroke="#524e80"
        stroke-width="6"
      />
    </Layer>
  }
}

fn strangers(around: Square, seed: Int) -> List<(Int, Int)> {
  var dice = random.new(seed), people = List<(Int, Int)>()
  for at in every_spot() {
    if dice.chance(0.28) and not parade.is_on_avenue(at) and around.landmark_beside(at) is none {
      people.push((middle(at.x) + dice.below(15) - 7, middle(at.y) + dice.below(13) - 5))
    }
  }

  people
}
