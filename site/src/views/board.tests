import test_tabs { css }
import ../player { start_game }

test "the zoom buttons cover no paving, and only a small picture goes without" with test_tabs {
  set_time_limit(120s)
  tab = start_game()
  for (width, height) in [
    (602, 1000), (720, 720), (768, 1024), (1040, 700), (1280, 400), (1280, 800), (1920, 1080),
  ] {
    tab.resize(width, height)
    if tab.bounding_box(css(".board")).width <= 600.0 and not tab.is_visible("Zoom in") { continue }
    paving = tab.bounding_box(css("rect[fill='url(#cobbles)']"))
    for button in ["Zoom in", "Zoom out", "Show all"] {
      expect not tab.bounding_box(button).overlaps(paving)
    }
  }
}
