import test_tabs { BrowserTab, css, wait }
import ./player { bars, start_game }

test "a number opens a friend's messages, once there are any, and P pauses" with test_tabs {
  tab = start_game()
  tab.press("3")
  expect tab.texts(css("[aria-selected=true] b")) == ["Mia"]
  wait(8s)
  tab.press("3")
  tab.press("6")
  expect tab.texts(css("[aria-selected=true] b")) == ["Priya"]
  tab.press("p")
  expect tab.is_visible("Carry on") and tab.is_visible("Read Otto")
  tab.press("p")
  expect not tab.is_visible("Carry on")
}

test "holding P leaves the game paused" with test_tabs {
  set_time_limit(120s)
  tab = start_game()
  tab.key_down("p")
  tab.key_repeat("p")
  tab.key_up("p")
  wait(5s)
  expect tab.texts(css(".time")) == ["11:56:00"]
}

test "printing the rules leaves the game paused" with test_tabs {
  set_time_limit(120s)
  tab = start_game()
  tab.press("p")
  tab.press("ctrl+p")
  wait(5s)
  expect tab.texts(css(".time")) == ["11:56:00"]
}

// Whether the game is paused, showing everyone, hurried and muted, and whose messages are open.
fn switches(tab: BrowserTab) -> (Int, Text?, Text?, Int, List<Text>) {
  (
    tab.count(css("dialog")),
    tab.attribute(css("[aria-label^=Where]"), "aria-pressed"),
    tab.attribute(css("[aria-label=Hurry]"), "aria-pressed"),
    tab.count(css("[aria-label=Unmute]")),
    tab.texts(css("[aria-selected=true] b")),
  )
}

test "each key that the pause screen lists acts once, however long it's held" with test_tabs {
  set_time_limit(120s)
  tab = start_game()
  wait(4s)
  if each(false, true) { tab.click("Pause") }
  for key in ["e", "h", "m", "2", "p"] {
    before = switches(tab)
    tab.key_down(key)
    pressed = switches(tab)
    expect pressed != before
    for _ in 0..3 {
      tab.key_repeat(key)
      expect switches(tab) == pressed
    }

    tab.key_up(key)
    expect switches(tab) == pressed
  }
}

test "a key that's pressed with another is left to the browser, paused or not" with test_tabs {
  set_time_limit(120s)
  tab = start_game()
  wait(4s)
  if each(false, true) { tab.click("Pause") }
  before = switches(tab)
  for modifier in ["ctrl", "alt", "meta"] {
    for key in ["e", "h", "m", "2", "p"] {
      tab.press("{modifier}+{key}")
      expect switches(tab) == before
    }
  }
}

fn is_menu_open(tab: BrowserTab) -> Bool { tab.count(css("[role=menu]")) > 0 }

test "P closes the reply menu, and pauses" with test_tabs {
  set_time_limit(120s)
  tab = start_game()
  tab.click("clock 1")
  tab.press("p")
  wait(10s)
  expect tab.is_visible("Carry on") and tab.texts(css(".time")) == ["11:56:00"]
  tab.click("Carry on")
  expect not is_menu_open(tab) and bars(tab)[0] == 6
}

test "H leaves the reply menu open, and only someone who has written closes it" with test_tabs {
  set_time_limit(120s)
  tab = start_game()
  wait(4s)
  tab.click("clock 1")
  tab.press("h")
  wait(1500ms)
  expect tab.texts(css(".time")) == ["11:56:07"] and is_menu_open(tab)
  tab.press("4")
  expect tab.texts(css("[aria-selected=true] b")) == ["Mia"] and is_menu_open(tab)
  tab.press("2")
  expect tab.texts(css("[aria-selected=true] b")) == ["Jonas"] and not is_menu_open(tab)
  expect bars(tab) == [6, 6, 6, 6]
}

// Each way of opening the menu leaves the focus on a different part of it.
type MenuFocus = itself | first_choice | hovered_choice | no_usable_choice

fn open_menu(tab: BrowserTab, focus: MenuFocus) {
  if focus is :first_choice { tab.press_in("clock 1", "enter") } else { tab.click("clock 1") }
  if focus is :hovered_choice { tab.hover("Go to the clock!") }
}

test "in the reply menu, each key does just what it does outside, once, and sends nothing"
    with test_tabs {
  set_time_limit(240s)
  focus = each(MenuFocus.all)
  (tab, without_menu) = (start_game(), start_game(browser: "other"))
  wait(4s)
  if focus is :no_usable_choice {
    for _ in 0..6 {
      for one in [tab, without_menu] { player.ask(one, "statue") }
    }
  }

  before = bars(tab)
  for key in [
    "e", "h", "m", "ctrl+p", "alt+2", "meta+h", "0", "3", "4", "5", "9", "1", "h", "2", "p",
  ] {
    if not is_menu_open(tab) { open_menu(tab, focus) }
    without_menu.press(key)
    if key.size > 1 { tab.press(key) } else { player.hold(tab, key) }
    expect switches(tab) == switches(without_menu)
    expect is_menu_open(tab) == not ["1", "2", "p"].has(key)
    expect bars(tab) == before
  }
}

test "after a number, the keys that pick a reply text nobody until a menu is opened"
    with test_tabs {
  set_time_limit(120s)
  tab = start_game()
  wait(4s)
  open_menu(tab, each(MenuFocus.itself, :first_choice, :hovered_choice))
  tab.press("2")
  tab.press(each("enter", "space"))
  expect bars(tab) == [6, 6, 6, 6] and tab.is_visible("Text Jonas, for 1 of 6 bars")
  tab.click("Can you see a clock?")
  expect bars(tab) == [6, 5, 6, 6]
}

test "no other part of the page keeps a shortcut to itself" with test_tabs {
  set_time_limit(120s)
  tab = start_game()
  wait(4s)
  part = each("[aria-selected=true]", ".received", ".zoomable-frame", "#landmark-0")
  for key in ["e", "h", "m", "2", "p"] {
    before = switches(tab)
    tab.press_in(css(part), key)
    expect switches(tab) != before
  }
}
