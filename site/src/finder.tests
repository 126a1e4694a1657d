import test_tabs { BrowserTab, css, wait }
import ./steps { color_in, hint, knot, open_page, open_phone }

with test_tabs

fn legend(tab: BrowserTab) -> List<Text> { tab.texts(css(".legend span")) }

// A ring passes just beyond the home's right wall, and is brighter than any dye.
fn ring_round(tab: BrowserTab, address: Str) -> Str {
  color =
    [28.0, 38.0, 48.0, 58.0].map(y => color_in(tab, address, 126.0, y)).sorted_by(it => -it.b)[0]
  if color.b < 220 or color.g < 170 { "none" } else if color.r > 200 { "white" } else { "blue" }
}

test "an encounter rings its two kinds, a knot narrows them down, and a wish takes their place" {
  set_time_limit(3m)
  tab = open_page()
  homes = ["5B", "3L", "3B", "1T", "9A", "4T"]
  tab.click("Sample book 0/24")
  tab.click(css(".book li:nth-child(5) button"))
  wait(1s)
  expect tab.count(css(".book")) == 0 and legend(tab) == ["goat pen", "committee"]
  expect homes.map(it => ring_round(tab, it)) == ["white", "white", "blue", "blue", "none", "none"]
  knot(tab, ["5B"])
  expect homes[..4].map(it => ring_round(tab, it)) == ["white", "none", "none", "blue"]

  counts = tab.texts(css(".counts"))
  tab.click(css(".wish:nth-of-type(3)"))
  wait(1s)
  expect homes.map(it => ring_round(tab, it)) == ["none", "none", "none", "none", "white", "white"]
  expect legend(tab) == ["9A–4T"] and tab.texts(css(".counts")) == counts
}

test "choosing and clearing work by pointer, touch and keyboard, on a flat or a tight seam" {
  set_time_limit(3m)
  tab = open_page()
  knot(tab, ["5B"])
  second = css(".wish:nth-of-type(2)")
  for _ in 0..2 {
    before = hint(tab)
    for way in 0..4 {
      match way {
        0 => tab.click(second)
        1 => tab.tap(second)
        2 => tab.press_in(second, "enter")
        else => tab.press("2")
      }

      expect legend(tab) == ["8C–2R"] and tab.attribute(second, "aria-pressed") == "true"
      match way {
        0 => tab.click(second)
        1 => tab.tap("Clear")
        2 => tab.press("escape")
        else => tab.press("2")
      }

      expect legend(tab) == []
    }

    tab.press_in(css(".tools > :first-child"), "enter")
    tab.press_in(css(".book li:nth-child(5) button"), "enter")
    expect legend(tab) == ["goat pen", "committee"]
    tab.press("escape")
    wait(1s)
    expect legend(tab) == [] and hint(tab) == before
    tab.press("p")
    wait(3s)
  }
}

test "on a phone, a signpost leads to each of a wish's homes that's out of view" {
  set_time_limit(2m)
  tab = open_phone(390, 800)
  for key in ["left", "left", "left", "k"] { tab.press(key) }
  wait(1s)
  tab.tap(css(".wish:nth-of-type(3)"))
  expect tab.texts(css(".signpost")) == ["9A", "4T"]
  expect tab.bounding_box("Go to 9A").x < 10.0 and tab.bounding_box("Go to 4T").x > 310.0
  tab.tap("Go to 9A")
  expect tab.texts(css(".signpost")) == ["4T"]
  tab.tap("Go to 4T")
  expect tab.texts(css(".signpost")) == ["9A"] and hint(tab).starts_with("Pull the tassel!")
  tab.tap("Clear")
  expect tab.count(css(".signpost")) == 0
}
