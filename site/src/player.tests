// Helpers for page tests, which read the drawing back as rows and columns.
import test_tabs { BoundingBox, BrowserTab, css, open_blank_tab, wait }

// In square 1, the player's fountain is at (28, 10). Mia starts at (9, 15) and Jonas at (40, 1).
pub const clocks: List<(Int, Int)> = [(20, 8), (20, 21), (28, 27), (37, 17)]
pub const pretzel_stands: List<(Int, Int)> = [(5, 2), (10, 19), (28, 3), (35, 12)]
pub const fountains: List<(Int, Int)> = [(4, 20), (19, 27), (28, 10), (43, 26)]

// Opens a square, and chooses the night with this title. `window` is a width and a height.
pub fn start_game(
  title: Str = "The usual crowd",
  square: Int = 1,
  has_touch: Bool = false,
  window: (Int, Int)? = none,
  browser: Str = "tab",
) -> BrowserTab {
  tab = open_blank_tab(browser: browser)
  if has_touch { tab.add_touch_screen() }
  if window is some((width, height)) { tab.resize(width, height) }
  tab.visit("/?square={square}")
  night = css(".night b", text: title)
  if has_touch { tab.tap(night) } else { tab.click(night) }
  tab
}

// The stones that a path goes through.
pub fn stones(tab: BrowserTab, selector: Str) -> List<(Int, Int)> {
  path = tab.attribute(css(selector), "d") else panic("{selector} isn't a path")
  numbers = path
    .replace("h0", " ")
    .replace("M", " ")
    .replace("L", " ")
    .words()
    .list()
    .map(word => word.to_int() else panic("{word} isn't a number"))
  List.filled_by(numbers.size / 2, index => (numbers[index * 2] / 20, numbers[index * 2 + 1] / 20))
}

// Their tint is one path, though the dots themselves are drawn in two sizes.
pub fn bright_dots(tab: BrowserTab) -> List<(Int, Int)> { stones(tab, "path.bright-dots-tint") }

pub fn stones_where(is_wanted: fn((Int, Int)) -> Bool) -> List<(Int, Int)> {
  List
    .filled_by(49 * 31, index => (Int(index % 49), Int(index / 49)))
    .filter(stone => is_wanted(stone))
}

pub fn squared_gap(from: (Int, Int), to: (Int, Int)) -> Int {
  (from.0 - to.0).pow(2) + (from.1 - to.1).pow(2)
}

pub fn is_near(stone: (Int, Int), steps: Int, landmarks: [(Int, Int)]) -> Bool {
  landmarks.any(landmark => squared_gap(stone, landmark) <= steps * steps)
}

// How many steps there are from the middle of a friend's face to the nearest of these stones. Faces
// glide and dance, so this needs `set_reduced_motion`.
pub fn steps_from_face(tab: BrowserTab, name: Str, places: [(Int, Int)]) -> F64 {
  face = tab.bounding_box(css(".person[aria-label={name}] circle"))
  board = tab.bounding_box(css(".board"))

  // With its margins the board is 54 stones wide, and the first stone's middle is at (3, 4.5).
  stone = board.width / 54.0
  column = (face.x + face.width / 2.0 - board.x) / stone - 3.0
  row = (face.y + face.height / 2.0 - board.y) / stone - 4.5
  places.map(((x, y)) => (column - F64(x)).hypot(row - F64(y))).min() else panic("no stones")
}

pub fn is_drawn_on(tab: BrowserTab, name: Str, places: [(Int, Int)]) -> Bool {
  steps_from_face(tab, name, places) < 0.05
}

pub fn odds_at(tab: BrowserTab, x: Int, y: Int) -> List<Text> {
  tab.texts(css(".odds[transform='translate({x * 20 + 10} {y * 20 + 10})']"))
}

pub fn is_inside(part: BoundingBox, whole: BoundingBox) -> Bool {
  whole.x <= part.x + 1.0
    and part.x + part.width <= whole.x + whole.width + 1.0
    and whole.y <= part.y + 1.0
    and part.y + part.height <= whole.y + whole.height + 1.0
}

// What a screen reader hears of everyone's marks.
pub fn marks(tab: BrowserTab) -> List<Text> {
  ["mia", "jonas", "priya", "otto", "zoe", "sam"]
    .filter(name => tab.count(css("#marks-{name}")) > 0)
    .filter_map(name => tab.attribute(css("#marks-{name}"), "aria-label"))
}

pub fn selected_clues(tab: BrowserTab) -> List<Text> {
  tab.texts(css(".received[aria-pressed=true] strong"))
}

pub fn news(tab: BrowserTab) -> List<Text> { tab.texts(css(".contact small")) }

pub fn hint(tab: BrowserTab) -> Text { tab.texts(css(".hint")).join("") }

pub fn open_thread(tab: BrowserTab, name: Str) { tab.click(css(".contact b", text: name)) }

pub fn send(tab: BrowserTab, noun: Str) {
  tab.click("{noun} 1")
  tab.click("Go to the {noun}!")
}

pub fn ask(tab: BrowserTab, noun: Str) {
  tab.click("{noun} 1")
  tab.click("Can you see a {noun}?")
}

pub fn stop(tab: BrowserTab, noun: Str) {
  tab.click("{noun} 1")
  tab.click("Stop! Can you see a {noun}?")
}

pub fn hold(tab: BrowserTab, key: Str) {
  tab.key_down(key)
  for _ in 0..3 { tab.key_repeat(key) }
  tab.key_up(key)
}

// This takes 34 seconds, and he arrives at second 29.
pub fn lead_jonas_home(tab: BrowserTab) {
  wait(4s)
  open_thread(tab, "Jonas")
  for noun in ["statue", "pretzel stand", "fountain"] {
    send(tab, noun)
    wait(10s)
  }
}

pub fn midnight_with_jonas() -> BrowserTab {
  tab = start_game()
  tab.set_reduced_motion(true)
  lead_jonas_home(tab)
  wait(206s)
  tab
}

// The bars that are drawn full in each friend's battery.
pub fn bars(tab: BrowserTab) -> List<Int> {
  List.filled_by(
    tab.count(css(".contact")),
    index => Int(tab.count(css("[role=tab]:nth-child({index + 1}) i.full"))),
  )
}

pub fn win_quiet_night(tab: BrowserTab) {
  for (name, first_stop) in [("Mia", "fir tree"), ("Jonas", "pretzel stand")] {
    open_thread(tab, name)
    send(tab, first_stop)
    wait(12s)
    send(tab, "fountain")
  }

  wait(20s)
}

// Priya waits at a clock, and at second 10 Mia is sent there on her last bar. She gets there at 21.
pub fn send_mia_after_priya(tab: BrowserTab, wasted_by_priya: Size = 0) {
  for _ in 0..5 { ask(tab, "fir tree") }
  wait(8s)
  open_thread(tab, "Priya")
  for _ in 0..wasted_by_priya { send(tab, "statue") }
  send(tab, "clock")
  wait(2s)
  open_thread(tab, "Mia")
  send(tab, "clock")
}
