// The parade: a dragon, and then bands and floats by turns.
import ../rules/parade { Parade, avenue }
import ./canvas { Layer, height, middle, stone }

// Each act is this many rows long.
const act_rows = 10
const act_colors: List<Literal> = ["#f0526a", "#35c4b5", "#ff9f43", "#8f7bff", "#4aa8ff"]

pub view Procession(of: Parade, second: Size, pace: Duration) {
  if second < of.start or second >= of.end() { return }
  <Layer role="img" aria-label="The parade" style.--pace="{pace.ms()}ms">
    // A nested SVG clips the parade to the avenue and the bridge.
    <svg x={middle(avenue) - 40} width="80" height={height + 50}>
      <g class="procession" transform="translate(40 {(of.head_row(second) + 1) * stone})">
        for act in 0..of.length / act_rows {
          <g
            transform="translate(0 {-act * act_rows * stone})"
            style.color={act_colors[act % act_colors.size]}
          >
            <rect class="act" x="-30" y={-act_rows * stone} width="60" height={act_rows * stone}/>
            if act % 4 == 0 { <Dragon/> } else if act % 2 == 1 { <Band/> } else { <Floats/> }
          </g>
        }
      </g>
    </svg>
  </Layer>
}

view Dragon() {
  body = "M0 -30q-30 -20 0 -40t0 -40t0 -40t0 -38"

  <path d={body} fill="none" stroke="currentColor" stroke-width="20"/>
  <path d={body} fill="none" stroke="#ffd166" stroke-width="7" stroke-dasharray="1 11"/>
  <path
    d="M-10 -32l-11 -13M10 -32l11 -13M-8 -8q-12 6 -18 -4M8 -8q12 6 18 -4"
    fill="none"
    stroke="#ffd166"
    stroke-width="3"
  />
  <path d="M-17 -28q17 -18 34 0l-7 22q-10 7 -20 0z" fill="currentColor"/>
  <path d="M-8 -23h0M8 -23h0" stroke="white" stroke-width="10"/>
  <path d="M-8 -21h0M8 -21h0" stroke="#15132b" stroke-width="5"/>
}

view Band() {
  for rank in 0..8 {
    <g transform="translate(0 {-12 - rank * 24})">
      <path d="M-18 0v4M0 0v4M18 0v4" stroke="currentColor" stroke-width="11"/>
      <path d="M-18 -8h0M0 -8h0M18 -8h0" stroke="#ffe3c4" stroke-width="7"/>
      <path d="M-15 5h0M3 5h0M21 5h0" stroke="#ffd166" stroke-width="7"/>
    </g>
  }
}

view Floats() {
  for y in [-50, -150] {
    <g transform="translate(0 {y})">
      <rect x="-24" y="-42" width="48" height="84" rx="14" fill="currentColor"/>
      <rect class="bulbs" x="-19" y="-37" width="38" height="74" rx="10"/>
      <path d="M0 -16l4 11l12 1l-9 7l3 12l-10 -7l-10 7l3 -12l-9 -7l12 -1z" fill="#fff6d6"/>
    </g>
  }
}

pub fn news(of: Parade, second: Size) -> Text? {
  if second < of.start { return "Parade in {of.start - second} s" }
  if second < of.end() { "Parade gone in {of.end() - second} s" } else { none }
}
