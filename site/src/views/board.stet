// The frame that the picture's layers are stacked in, with the scenery at the back.
import extra/zoomable { Zoomable }
import ../rules/square { Square }
import ./scenery { Backdrop, Crowd }

pub view Board(shown: Square, children: view()) {
  <div class="stage">
    <Zoomable class="frame" label="The square" most={4.0}>
      <div class="board">
        <Backdrop/>
        <Crowd around={shown}/>
        children()
      </div>
    </Zoomable>
  </div>
}
