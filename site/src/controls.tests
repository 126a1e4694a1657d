import test_tabs { BrowserTab, css, wait }
import ./steps { canvas, open_card, open_page, open_phone }

with test_tabs

test "holding P down pulls the cloth tight, and holding an arrow keeps steering" {
  set_time_limit(2m)
  tab = open_page()
  for (key, repeats) in [("right", 4), ("p", 1)] {
    tab.key_down(key)
    for _ in 0..repeats { tab.key_repeat(key) }
    tab.key_up(key)
  }

  wait(3s)
  expect steps.hint(tab).starts_with("9 doorways")
}

test "no key but an arrow does anything by repeating, even one that was pressed in the book" {
  set_time_limit(2m)
  tab = open_page()
  for _ in 0..5 { tab.press("right") }
  wait(1s)
  before = steps.hint(tab)
  for command in commands() {
    if ["left", "right", "up", "down"].any(arrow => command.keys.ends_with(arrow)) { continue }
    tab.click("Sample book 0/24")
    tab.key_down(command.keys)
    if tab.is_visible("Close") { tab.click("Close") }
    tab.key_repeat(command.keys)
    tab.key_up(command.keys)
    wait(1s)
    expect steps.hint(tab) == before
  }
}

test "the keys can open a home's card" {
  set_time_limit(2m)
  tab = open_page()

  // By now the elevator has come down to the fifth floor, so these take it to 3K.
  for key in ["down", "down", "right"] { tab.press(key) }
  wait(1s)
  tab.press("shift+down")
  expect open_card(tab) == ["2K · playroom"]
}

test "in a narrow window, the view follows a needle that's steered by the keys" {
  set_time_limit(2m)
  tab = open_phone(360, 740)
  expect not shows_right_edge(tab)
  for _ in 0..9 { tab.press("right") }
  wait(2s)
  expect shows_right_edge(tab)
}

fn shows_right_edge(tab: BrowserTab) -> Bool { tab.color_at(canvas(), 358.0, 250.0).a == 0 }

test "the keys reach every home's card, and bring that home into view, without touching the seam" {
  set_time_limit(3m)
  tab = open_phone(360, 740)
  for key in ["left", "left", "left", "k"] { tab.press(key) }
  wait(1s)

  // This goes to 1A, and then to and fro along each floor.
  for _ in 0..9 {
    tab.press("shift+left")
    tab.press("shift+down")
  }

  var plates = Set<Text>()
  for floor in 0..9 {
    along = if floor % 2 == 0 { "shift+right" } else { "shift+left" }
    for door in 0..18 {
      for plate in open_card(tab) { plates.add(plate) }
      tab.press(if door < 17 { along } else { "shift+up" })
    }
  }

  wait(2s)
  expect plates.size == 162 and open_card(tab) == ["9T · tailor's shop"]
  expect shows_right_edge(tab)

  // Escape closes the card before it unpicks anything.
  tab.press("escape")
  expect tab.count(css(".home")) == 0 and steps.hint(tab).starts_with("Pull the tassel!")
}

test "the down arrow takes the needle out within its shaft, and K sends it back to work" {
  set_time_limit(2m)
  tab = open_page()
  tab.press("down")
  expect steps.hint(tab) == "Keep going sideways. A pleat takes three homes."
  expect tab.texts(css(".counts")) == ["0 doorways, 0 wishes and 0 new encounters"]
  expect tab.is_enabled("Unpick") and tab.is_disabled("Pull")
  tab.press("k")
  wait(3s)
  expect steps.hint(tab) == "Drag the elevator sideways, out of its shaft."
  expect tab.is_disabled("Unpick")
}
