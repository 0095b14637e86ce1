// The places that a message could have come from.
import ../rules/shade { Shade }
import ./canvas { Layer, dots }

// Each stone gets a dot that's wider than it is, so that together they make one cloud.
pub view Shading(area: Shade, color: Literal) {
  <Layer
    role="img"
    aria-label="{area.possible.size.with_noun("shaded place", "shaded places")}"
    style.color={color}
  >
    <path class="possible" d={dots(area.possible)}/>
    <path class="narrowed" d={dots(area.narrowed)}/>
  </Layer>
}

// These go over the landmarks and the parade, since a friend can be standing behind either.
pub view BrightDots(area: Shade, color: Literal) {
  bright = dots(area.narrowed)

  <Layer aria-hidden="true" style.color={color}>
    <path class="rim" d={bright}/>
    <path class="sparkle" d={bright}/>
  </Layer>
}
