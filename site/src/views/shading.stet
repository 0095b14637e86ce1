// The places that a message could have come from.
import ../rules/shade { Shade }
import ../rules/spot { Spot }
import ./canvas { Layer, discs }
import ./sign { discs_round_sign }

// Each stone gets a disc that's wider than it is, so that together they make one cloud.
pub view Shading(area: Shade, color: Literal) {
  cloud = discs(area.possible)

  <Layer
    role="img"
    aria-label="{area.possible.size.with_noun("shaded place", "shaded places")}"
    style.color={color}
  >
    <g class="cloud">
      <path class="outline" d={cloud}/>
      <path class="possible" d={cloud}/>
    </g>
    <path class="bright-dots-tint" d={discs(area.bright_dots)}/>
  </Layer>
}

// These go over the landmarks and the parade, since a friend can be standing behind either.
pub view BrightDots(area: Shade, color: Literal, home: Spot) {
  paths = discs_round_sign(area.bright_dots, home)

  <Layer aria-hidden="true" style.color={color}>
    <path class="rim" d={paths.full_size}/>
    <path class="bright-dots" d={paths.full_size}/>
    <path class="small-rim" d={paths.small}/>
    <path class="small-bright-dots" d={paths.small}/>
  </Layer>
}
