// The whole picture of the square, layer by layer.
import extra/zoomable { Zoomable }
import ../rules/square { Square }
import ./canvas { Layer, point }
import ./figures { Figure }
import ./scenery { Backdrop, Crowd }

pub view Board(shown: Square) {
  <div class="stage">
    <Zoomable class="frame" label="The square" most={4.0}>
      <div class="board">
        <Backdrop/>
        <Crowd around={shown}/>
        <Layer role="group" aria-label="Landmarks">
          for landmark in shown.landmarks key point(landmark.spot) {
            <g class="landmark" transform="translate({point(landmark.spot)})">
              <circle r="52" fill="url(#lamplight)"/>
              <Figure kind={landmark.kind}/>
            </g>
          }
        </Layer>
      </div>
    </Zoomable>
  </div>
}
