import test_tabs { BoundingBox, BrowserTab, css, wait }
import ../player { is_inside, open_thread, send, start_game, stones }

with test_tabs

// How far the middle of a friend's face is from the middle of a stone, where a stone is 20 wide.
fn distance_from(stone: (Int, Int), name: Str, tab: BrowserTab) -> F64 {
  face = tab.bounding_box(css(".person[aria-label={name}] circle"))
  board = tab.bounding_box(css(".board"))
  unit = board.width / 1080.0
  across = (face.x + face.width / 2.0 - board.x) / unit - F64(60 + 20 * stone.0)
  down = (face.y + face.height / 2.0 - board.y) / unit - F64(90 + 20 * stone.1)
  across.hypot(down)
}

// An initial takes up the middle half of its face, and whoever is drawn later could cover it.
fn can_read_every_initial(tab: BrowserTab) -> Bool {
  (faces, hats) =
    (tab.bounding_boxes(css(".person circle")), tab.bounding_boxes(css(".person path")))
  board = tab.bounding_box(css(".board"))
  for index, face in faces {
    initial = BoundingBox {
      x: face.x + face.width / 4.0,
      y: face.y + face.height / 4.0,
      width: face.width / 2.0,
      height: face.height / 2.0,
    }

    is_covered = (faces[index + 1..] + hats[index + 1..]).any(part => part.overlaps(initial))
    if is_covered or not is_inside(initial, board) { return false }
  }

  true
}

// By 11:59:00, Mia, Priya and Zoe have wandered into each other.
fn midnight_with_three_at_a_clock() -> BrowserTab {
  tab = start_game("Everyone came")
  tab.set_reduced_motion(true)
  wait(240s)
  send(tab, "clock")
  wait(60s)
  tab
}

test "whoever is chosen is in the middle of their stone, with their company beside them" {
  set_time_limit(480s)
  tab = midnight_with_three_at_a_clock()
  for (width, height, most) in [(1280, 800, 21.0), (360, 640, 33.0)] {
    tab.resize(width, height)
    for name in ["Mia", "Zoe"] {
      open_thread(tab, name)
      tab.click(css(".received time", text: "11:59:08"))
      expect stones(tab, "path.narrowed").has((19, 7))
      expect distance_from((19, 7), name, tab) < 1.0 and can_read_every_initial(tab)
      expect ["Mia", "Priya", "Zoe"].all(other => distance_from((19, 7), other, tab) < most)
    }
  }
}
