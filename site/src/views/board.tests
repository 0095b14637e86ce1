import random
import test_tabs { BoundingBox, BrowserTab, css, wait }
import ../player { is_inside, start_game }

test "the zoom buttons cover no paving, and only a small picture goes without" with test_tabs {
  set_time_limit(120s)
  tab = start_game()
  for (width, height) in [
    (602, 1000), (720, 720), (768, 1024), (1040, 700), (1280, 400), (1280, 800), (1920, 1080),
  ] {
    tab.resize(width, height)
    if tab.bounding_box(css(".board")).width <= 600.0 and not tab.is_visible("Zoom in") { continue }
    paving = tab.bounding_box(css("rect[fill='url(#cobbles)']"))
    for button in ["Zoom in", "Zoom out", "Show all"] {
      expect not tab.bounding_box(button).overlaps(paving)
    }
  }
}

fn map_box(tab: BrowserTab) -> BoundingBox { tab.bounding_box(css(".board")) }

fn is_in_view(figure: BoundingBox, tab: BrowserTab) -> Bool {
  is_inside(figure, tab.bounding_box(css(".frame")))
    and not (tab.is_visible("Zoom in")
      and figure.overlaps(tab.bounding_box(css(".zoomable-buttons"))))
}

test "Tab shows each landmark at the same zoom, and never moves the whole square" with test_tabs {
  set_time_limit(240s)
  zooms = each(2, 0)
  tab = start_game()
  for _ in 0..zooms { tab.click("Zoom in") }
  first = map_box(tab)
  tab.focus(css(".zoomable-frame"))
  for index in 0..28 {
    tab.press("tab")
    wait(200ms)
    expect tab.is_focused(css("#landmark-{index}"))
    expect is_in_view(tab.bounding_box(css("#landmark-{index} .figure")), tab)
    expect (map_box(tab).width - first.width).abs() < 0.01
    expect zooms > 0 or map_box(tab) == first
  }
}

// Where a figure was drawn before the map moved, with `margin` all round it.
fn before_the_move(
  figure: BoundingBox,
  from: BoundingBox,
  to: BoundingBox,
  margin: F64,
) -> BoundingBox {
  BoundingBox {
    x: figure.x + from.x - to.x - margin,
    y: figure.y + from.y - to.y - margin,
    width: figure.width + 2.0 * margin,
    height: figure.height + 2.0 * margin,
  }
}

test "from any view, Tab moves the map just when the figure isn't wholly in it" with test_tabs {
  set_time_limit(240s)
  (width, height, zooms) = each((1280, 800, 1), (1280, 800, 3), (360, 640, 2))
  var dice = random.new(width + zooms), moves = 0, index = 1
  tab = start_game()
  tab.resize(width, height)
  for _ in 0..zooms { tab.press_in(css(".zoomable-frame"), "+") }
  for _ in 0..20 {
    tab.press_in(css(".zoomable-frame"), ["left", "right", "up", "down"][dice.below(4)])

    // Going back to the same landmark, as the map drifts, tries it near the frame's edges.
    if dice.chance(0.25) { index = 1 + dice.below(26) }
    is_backward = dice.chance(0.5)
    tab.focus(css("#landmark-{if is_backward { index + 1 } else { index - 1 }}"))
    before = map_box(tab)

    // A Tab that's held passes over landmarks without being let go.
    if is_backward { tab.press("shift+tab") } else { tab.key_down("tab") }
    wait(50ms)
    after = map_box(tab)
    if not is_backward { tab.key_up("tab") }
    wait(200ms)
    figure = tab.bounding_box(css("#landmark-{index} .figure"))
    expect is_in_view(figure, tab) and map_box(tab) == after
    expect (after.width - before.width).abs() < 0.01

    // A box leaves out the thickness of its figure's lines, which is under a fifth of a stone.
    if after != before {
      expect not is_in_view(before_the_move(figure, before, after, after.width / 270.0 + 1.0), tab)
      moves += 1
    }
  }

  expect 0 < moves < 20
}

test "pointing or tapping never moves the map, however the menu is then closed" with test_tabs {
  set_time_limit(240s)
  tab = start_game()
  tab.click("Zoom in")
  before = map_box(tab)
  expect not is_in_view(tab.bounding_box(css("[aria-label='statue 1'] .figure")), tab)
  tab.hover("statue 1")
  is_finger = each(false, true)
  for keys in [List.filled(1, "escape"), ["1"], ["p", "p"], ["down", "enter"]] {
    wait(1s)
    if is_finger { tab.tap("statue 1") } else { tab.click("statue 1") }
    for key in keys { tab.press(key) }
    wait(200ms)
    expect tab.is_focused("statue 1") and map_box(tab) == before
  }
}

// How many times wider the map is than its frame.
fn scale(tab: BrowserTab) -> Text {
  wait(100ms)
  (map_box(tab).width / tab.bounding_box(css(".frame")).width).to_fixed(1)
}

// A small picture has no buttons, so it's pinched.
fn zoom_all_the_way_in(tab: BrowserTab) {
  if tab.is_visible("Zoom in") {
    for _ in 0..2 { tab.click("Zoom in") }
  } else {
    frame = css(".zoomable-frame")
    tab.finger_down(frame, 170.0, 10.0)
    tab.finger_down(frame, 190.0, 10.0, finger: 2)
    tab.finger_move(frame, 80.0, 10.0)
    tab.finger_move(frame, 280.0, 10.0, finger: 2)
    tab.finger_up()
    tab.finger_up(finger: 2)
  }

  expect scale(tab) == "4.0"
}

test "midnight and a new night show the whole square, however far it was zoomed" with test_tabs {
  set_time_limit(480s)
  (width, height) = each((1280, 800), (360, 640))
  tab = start_game()
  tab.resize(width, height)
  zoom_all_the_way_in(tab)
  tab.click("Pause")
  tab.click("Carry on")
  expect scale(tab) == "4.0"

  wait(240s)
  faces = tab.bounding_boxes(css(".person"))
  expect scale(tab) == "1.0" and faces.size == 4
  expect faces.all(face => is_inside(face, tab.bounding_box(css(".frame"))))
  zoom_all_the_way_in(tab)
  tab.click("Replay")
  expect scale(tab) == "4.0"
  tab.click("Same again")
  expect scale(tab) == "1.0"
}

// Every way from one screen to another, and what else can be done on the way.
table Move       | shows_all: Bool {
  try_another    | true
  choose_a_night | true
  tap_at_title   | true
  give_up        | true
  midnight       | true
  same_again     | true
  new_square     | true
  pause          | false
  reply          | false
  choose_friend  | false
  show_everyone  | false
  tap_message    | false
  replay         | false
}

fn make(move: Move, tab: BrowserTab) {
  match move {
    :try_another => tab.click("Try another")
    :choose_a_night => tab.click(css(".night b", text: "A quiet one"))
    :tap_at_title => {
      tab.press_in("clock 1", "enter")
      tab.press("escape")
    }
    :give_up => for button in ["Pause", "Give up"] { tab.click(button) }
    :midnight => wait(180s)
    :same_again => tab.click("Same again")
    :new_square => tab.click("New square")
    :pause => for button in ["Pause", "Carry on"] { tab.click(button) }
    :reply => {
      tab.press_in("clock 1", "enter")
      tab.click("Can you see a clock?")
    }
    :choose_friend => {
      wait(4s)
      player.open_thread(tab, "Jonas")
    }
    :show_everyone => tab.click("Where's everyone?")
    :tap_message => tab.click(css(".received:nth-of-type(1)"))
    :replay => tab.click("Replay")
  }
}

test "the zoom is undone just when a night begins or ends, or the square changes" with test_tabs {
  set_time_limit(480s)
  (width, height) = each((1280, 800), (360, 640))
  tour: List<Move> = [
    :choose_a_night, :pause, :reply, :choose_friend, :show_everyone, :tap_message, :midnight,
    :choose_friend, :tap_message, :replay, :same_again, :give_up, :try_another, :tap_at_title,
    :midnight, :new_square,
  ]
  expect Move.all.all(move => tour.has(move))
  tab = test_tabs.open_tab("/?square=1")
  tab.resize(width, height)
  var wrong = List<Move>()
  for move in tour {
    if scale(tab) == "1.0" { zoom_all_the_way_in(tab) }
    make(move, tab)
    if scale(tab) != if move.shows_all { "1.0" } else { "4.0" } { wrong.push(move) }
  }

  expect wrong == []
}

test "a tap that begins a night opens the menu by its landmark, in the whole square"
    with test_tabs {
  set_time_limit(120s)
  tab = test_tabs.open_tab("/?square=1")
  tab.resize(1280, 800)
  tab.click("Zoom in")
  tab.click("clock 1")
  expect scale(tab) == "1.0"
  (menu, landmark) = (tab.bounding_box(css("[role=menu]")), tab.bounding_box("clock 1"))
  expect (menu.x + menu.width / 2.0 - landmark.x - landmark.width / 2.0).abs() < 2.0
  expect (menu.y - landmark.y - landmark.height).abs() < 15.0
}

test "a drag that's under way at midnight doesn't bring the zoom back" with test_tabs {
  set_time_limit(240s)
  tab = start_game("A quiet one")
  tab.resize(360, 640)
  zoom_all_the_way_in(tab)
  frame = css(".zoomable-frame")
  tab.finger_down(frame, 100.0, 10.0)
  tab.finger_move(frame, 140.0, 30.0)
  wait(180s)
  tab.finger_move(frame, 180.0, 50.0)
  tab.finger_up()
  expect scale(tab) == "1.0" and is_inside(map_box(tab), tab.bounding_box(css(".frame")))
}
