// The places that a message could have come from.
import ../rules/shade { Shade }
import ../rules/spot { Spot }
import ./canvas { Layer, discs }

// Each stone gets a disc that's wider than it is, so that together they make one cloud.
pub view Shading(area: Shade, color: Literal) {
  cloud = discs(area.possible)

  <Layer
    role="img"
    aria-label="{area.possible.size.with_noun("shaded place", "shaded places")}"
    style.color={color}
  >
    <g class="cloud">
      <path class="outline" d={cloud}/>
      <path class="possible" d={cloud}/>
    </g>
    <path class="bright-dots-tint" d={discs(area.bright_dots)}/>
  </Layer>
}

// These go over the landmarks and the parade, since a friend can be standing behind either.
pub view BrightDots(area: Shade, color: Literal, home: Spot) {
  full_size = discs(area.bright_dots.filter(dot => not is_on_sign(dot, home)))
  small = discs(area.bright_dots.filter(dot => is_on_sign(dot, home)))

  <Layer aria-hidden="true" style.color={color}>
    <path class="rim" d={full_size}/>
    <path class="bright-dots" d={full_size}/>
    <path class="small-rim" d={small}/>
    <path class="small-bright-dots" d={small}/>
  </Layer>
}

// At their full size, these would blot out the word on the YOU sign.
pub fn is_on_sign(dot: Spot, home: Spot) -> Bool {
  (dot.x - home.x).abs() <= 1 and 3 <= home.y - dot.y <= 4
}
