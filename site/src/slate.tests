import test_tabs { BrowserTab, css, wait }
import ./steps { color_in, hint, is_gold, knot, open_page }

with test_tabs

fn counts(tab: BrowserTab) -> List<Text> { tab.texts(css(".counts")) }

// The chalk that's on a home's right wall. It's speckled, so this takes the brightest of three
// spots.
fn chalk_on(tab: BrowserTab, address: Str) -> Str {
  color = [40.0, 48.0, 68.0].map(y => color_in(tab, address, 112.0, y)).sorted_by(it => -it.g)[0]
  (red, green, blue) = (color.r, color.g, color.b)
  if is_gold(color) and green > 180 { return "gold" }
  if green > 180 and green > red + 40 { return "green" }
  if min(red, min(green, blue)) > 170 and blue >= red - 10 { "white" } else { "none" }
}

test "the chalk picks out the wish and the new encounter, counts them, and goes with the seam" {
  set_time_limit(2m)
  tab = open_page()
  homes = ["6C", "7C", "8C", "9C"]
  knot(tab, ["8C", "2R"])
  expect counts(tab) == ["3 doorways, 1 wish and 1 new encounter"]
  expect homes.map(home => chalk_on(tab, home)) == ["none", "green", "gold", "white"]
  tab.click("Unpick")
  wait(4s)
  expect counts(tab) == [] and homes.all(home => chalk_on(tab, home) == "none")
}

test "the chalk keeps up with the keys, and counts the knot that a pull would tie" {
  set_time_limit(2m)
  tab = open_page()
  for key in ["right", "k", "right", "right", "right", "right", "k"] { tab.press(key) }
  expect counts(tab) == ["9 doorways, 1 wish and 3 new encounters"]
  for key in ["right", "right"] { tab.press(key) }
  expect counts(tab)[0].starts_with("18 doorways, 1 wish and ")
  wait(1s)
  expect chalk_on(tab, "2K") == "white" and chalk_on(tab, "4P") == "white"
  tab.press("p")
  wait(3s)
  expect hint(tab).starts_with("18 doorways are open.") and counts(tab) == []
}

test "Pull is offered whenever the chalk shows a doorway, even one that needs the last knot" {
  set_time_limit(2m)
  tab = open_page()
  for key in ["right", "right", "k"] { tab.press(key) }
  expect counts(tab) == ["0 doorways, 0 wishes and 0 new encounters"] and tab.is_disabled("Pull")
  tab.press("right")
  wait(1s)
  tab.click("Pull")
  wait(3s)
  expect hint(tab).starts_with("9 doorways are open.")
}

test "a knot that's too close to a later one is drawn undone, and the page names both" {
  set_time_limit(2m)
  tab = open_page()
  expect not has_loose_end(tab, "1D")
  knot(tab, ["1D", "9D"])
  expect tab.texts(css(".clash")) == ["1D and 9D are too close: 1D came undone."]
  expect has_loose_end(tab, "1D") and not has_loose_end(tab, "9D")
}

fn has_loose_end(tab: BrowserTab, address: Str) -> Bool {
  color = color_in(tab, address, 18.0, 62.0)
  color.r > 220 and color.g < 120 and color.b > color.g
}
