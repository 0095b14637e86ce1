import test_tabs { BoundingBox, BrowserTab, css, wait }
import ../player { is_inside, start_game }

test "the zoom buttons cover no paving, and only a small picture goes without" with test_tabs {
  set_time_limit(120s)
  tab = start_game()
  for (width, height) in [
    (602, 1000), (720, 720), (768, 1024), (1040, 700), (1280, 400), (1280, 800), (1920, 1080),
  ] {
    tab.resize(width, height)
    if tab.bounding_box(css(".board")).width <= 600.0 and not tab.is_visible("Zoom in") { continue }
    paving = tab.bounding_box(css("rect[fill='url(#cobbles)']"))
    for button in ["Zoom in", "Zoom out", "Show all"] {
      expect not tab.bounding_box(button).overlaps(paving)
    }
  }
}

fn map_box(tab: BrowserTab) -> BoundingBox { tab.bounding_box(css(".board")) }

fn is_in_view(figure: BoundingBox, tab: BrowserTab) -> Bool {
  is_inside(figure, tab.bounding_box(css(".frame")))
    and not (tab.is_visible("Zoom in")
      and figure.overlaps(tab.bounding_box(css(".zoomable-buttons"))))
}

test "Tab shows each landmark at the same zoom, and never moves the whole square" with test_tabs {
  set_time_limit(240s)
  zooms = each(2, 0)
  tab = start_game()
  for _ in 0..zooms { tab.click("Zoom in") }
  first = map_box(tab)
  tab.focus(css(".zoomable-frame"))
  for index in 0..28 {
    tab.press("tab")
    wait(200ms)
    expect tab.is_focused(css("#landmark-{index}"))
    expect is_in_view(tab.bounding_box(css("#landmark-{index} .figure")), tab)
    expect (map_box(tab).width - first.width).abs() < 0.01
    expect zooms > 0 or map_box(tab) == first
  }
}
