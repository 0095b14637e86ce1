// The frame that the picture's layers are stacked in, with the scenery at the back.
import page { Rect }
import extra/gestures { Motion }
import extra/zoomable { Zoom, Zoomable }
import extra/zoomable/zoom { Extent }
import ../play
import ../rules/square { Square }
import ./scenery { Backdrop, Crowd }

const most_zoom = 4.0

// How far a figure's thick lines can stick out of its box, as a share of the picture's width.
const overhang = 0.003

var zoom = Zoom()

// One of these changes whenever a night begins or ends, or there's another square.
task show_the_whole_square {
  restart on play.is_at_title, play.game.is_over(), play.square_number

  @zoom = Zoom()
}

// The crowd can be made faint, so that small marks show against it.
pub view Board(shown: Square, is_crowd_faint: Bool, children: view()) {
  // This goes by the key and not by the focus, which a tap and a closing menu move too. A Tab that
  // was pressed elsewhere is heard only as it's let go.
  <div
    class="stage"
    on.keydown={if event.key == "Tab" { follow_tab() }}
    on.keyup={if event.key == "Tab" { show_focused_landmark() }}
  >
    <Zoomable class="frame" label="The square" most={most_zoom} zoom={edit @zoom}>
      <div class="board">
        <Backdrop/>
        <Crowd around={shown} is_faint={is_crowd_faint}/>
        children()
      </div>
    </Zoomable>
  </div>
}

// The focus moves only after the key's handlers have run.
action follow_tab() {
  skip if running

  _ = await Window.next_frame()
  show_focused_landmark()
}

// Unless its figure is wholly in view, this brings it as near to the middle as the edges allow.
fn show_focused_landmark() {
  figure = page.rect(".landmark:focus-visible .figure") else return
  frame = page.rect(".frame") else panic("the landmarks are in the frame")
  is_covered = page.rect(".zoomable-buttons") is some(buttons) and figure.overlaps(buttons)
  if fits_in(figure, frame, overhang * frame.width * @zoom.scale) and not is_covered { return }

  pan = Motion {
    x: frame.width / 2.0,
    y: frame.height / 2.0,
    dx: frame.x + frame.width / 2.0 - (figure.x + figure.width / 2.0),
    dy: frame.y + frame.height / 2.0 - (figure.y + figure.height / 2.0),
  }

  @zoom.follow(
    pan,
    Extent.new(frame.width, frame.width),
    Extent.new(frame.height, frame.height),
    most_zoom,
  )
}

fn fits_in(part: Rect, whole: Rect, margin: F64) -> Bool {
  whole.x + margin <= part.x
    and part.x + part.width + margin <= whole.x + whole.width
    and whole.y + margin <= part.y
    and part.y + part.height + margin <= whole.y + whole.height
}
