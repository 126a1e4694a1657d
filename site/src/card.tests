import test_tabs { BrowserTab, becomes_true, css, wait }
import ./life/camera { Camera }
import ./life/layout { Point, middle }
import ./life/memories { Memories }
import ./rules/grid
import ./steps {
  canvas, click_home, color_on_cloth, drag_to, hint, is_blue, knot, load, open_card, open_page,
  open_phone, point_at_home,
}

with test_tabs

fn soon_says(tab: BrowserTab, words: Str) -> Bool {
  becomes_true(25s, () => tab.texts(css(".home li"))[0].ends_with(words))
}

test "the card follows the bather to the committee and all the way home" {
  set_time_limit(3m)
  tab = open_page()
  click_home(tab, "5K")
  expect open_card(tab) == ["5K · bathtub"] and tab.is_visible("They don't know anyone yet.")
  knot(tab, ["5P"])
  tab.click("Pull")
  expect soon_says(tab, " is visiting 5P.")
  tab.click("Let go")
  expect soon_says(tab, "on the way home.") and not is_blue(tab, 1242.0, 654.0)
  expect soon_says(tab, "queuing for the elevator home.")

  // The bather stands on the cream landing, in a new hem of the committee's blue.
  expect becomes_true(2s, () => is_blue(tab, 1242.0, 654.0))
  expect soon_says(tab, "riding the elevator home.")
  expect soon_says(tab, "at home.") and not is_blue(tab, 1242.0, 654.0)

  expect tab.texts(css(".friends button")) == ["5P"]
    and tab.name_of(css(".friends svg")) == "blue keys"
  tab.click(css(".friends button"))
  expect open_card(tab) == ["5P · committee"] and tab.count(css(".home li")) == 4
}

test "the card knows when its home is in a fold, and a drag chooses nothing" {
  set_time_limit(2m)
  tab = open_page()
  point_at_home(tab, "5D")
  drag_to(tab, "5F")
  expect tab.count(css(".home")) == 0
  click_home(tab, "8L")
  knot(tab, ["5P"])
  tab.click("Pull")
  wait(2s)
  expect tab.texts(css(".home li"))
    .all(line => line.ends_with("the hen is at home, snug in a fold."))
  expect tab.count(css(".home li")) == 5
  tab.click("Close the card")
  expect tab.count(css(".home")) == 0
}

test "a rider who's carried off in the needle looks out of its window" {
  set_time_limit(3m)
  tab = open_page()
  click_home(tab, "5K")
  knot(tab, ["5P"])
  tab.click("Pull")
  expect soon_says(tab, " is visiting 5P.")
  expect bare_window(tab) == 9
  tab.click("Let go")
  expect soon_says(tab, "queuing for the elevator home.")
    and soon_says(tab, "riding the elevator home.")
  knot(tab, ["5P"])
  tab.click("Pull")
  wait(4s)
  expect soon_says(tab, "in the needle, holding on.") and bare_window(tab) <= 4
}

// Of nine pixels in the window of a needle that's pulled tight at 5P, how many are its own gold.
fn bare_window(tab: BrowserTab) -> Int {
  List
    .filled_by(9, i => Point(1615.0 + 5.0 * F64(i % 3), 582.0 + 5.0 * F64(i / 3)))
    .map(at => color_on_cloth(tab, at))
    .count(color => (color.r, color.g, color.b) == (247, 187, 60))
}

test "a tap on the home above the needle opens its card, and leaves the knot where it is" {
  set_time_limit(2m)
  tab = open_page()
  knot(tab, ["5P"])
  point_at_home(tab, "6P", below: 15.0)
  tab.pointer_down()
  wait(1s)
  tab.pointer_up()
  tab.click("Pull")
  wait(3s)
  expect steps.hint(tab).starts_with("9 doorways")
  expect open_card(tab) == ["6P · dance class"]
}

// Taps the canvas at a point of the window.
fn tap_at(tab: BrowserTab, x: F64, y: F64) {
  stage = tab.bounding_box(canvas())
  tab.finger_down(canvas(), x - stage.x, y - stage.y)
  tab.finger_up()
}

test "a tap opens its home's card, though a friend's button comes up under the finger" {
  set_time_limit(3m)
  tab = open_phone(390, 800)
  for (key, times) in [("down", 9), ("up", 5), ("left", 2), ("k", 1), ("right", 4), ("p", 1)] {
    for _ in 0..times { tab.press(key) }
  }

  wait(15s)
  tab.tap("Let go")
  wait(5s)
  tap_at(tab, 98.0, 380.0)
  wait(1s)
  expect open_card(tab) == ["6H · kitchen"]
  tab.tap(css(".friends button", text: "6L"))
  expect open_card(tab) == ["6L · tailor's shop"]
  tab.tap("Close the card")
  expect open_card(tab) == []
}

test "a tap leaves its home's card open, though the close button comes up under the finger" {
  set_time_limit(2m)
  tab = open_phone(375, 667)
  for (x, address) in [(271.0, "9L"), (313.0, "9M")] {
    tap_at(tab, x, 215.0)
    wait(1s)
    expect open_card(tab).map(title => title.first_bytes(2)) == [address]
    tab.tap("Close the card")
  }
}

fn tap_and_click_every_home(width: Int, height: Int) {
  tab = open_phone(width, height)
  at_first = tab.bounding_box(canvas())
  var camera = Camera(Point(at_first.width, at_first.height))

  // With ten friends for each resident, the cards are full of buttons.
  load(tab, Memories {
    friendships: census.ids.flat_map(id => [20, 45, 70, 95, 120].map(gap => (id, id + gap))),
  })

  (stage, zoom, before) = (tab.bounding_box(canvas()), tab.bounding_box("Zoom out"), hint(tab))
  camera.size = Point(stage.width, stage.height)
  var tried = 0
  for room in grid.rooms {
    at = camera.to_screen(middle(room))
    is_by_the_buttons = stage.x + at.x > zoom.x - 60.0 and stage.y + at.y > zoom.y - 10.0
    if not camera.sees(middle(room), -10.0) or is_by_the_buttons { continue }
    for is_tap in [false, true] {
      if is_tap {
        tap_at(tab, stage.x + at.x, stage.y + at.y)
      } else {
        tab.point_at(canvas(), at.x, at.y)
        tab.pointer_down()
        tab.pointer_up()
      }

      expect open_card(tab) == [name_plate(room)] and hint(tab) == before
      tab.press("escape")
    }

    tried += 1
  }

  expect tried > 50
}

test "on an upright phone, a tap or a click on any home opens its card, and does nothing else" {
  set_time_limit(6m)
  tap_and_click_every_home(375, 667)
}

test "on a phone on its side, a tap or a click on any home opens its card, and does nothing else" {
  set_time_limit(6m)
  tap_and_click_every_home(640, 360)
}

test "a tap on a home that's right beside a button opens its card, and doesn't press the button" {
  set_time_limit(2m)
  tab = open_phone(375, 667)
  tab.press("3")
  for (button, address) in [("Clear", "9K"), ("Go to 9A", "8F"), ("Zoom in", "1L")] {
    box = tab.bounding_box(button)
    y = if button == "Zoom in" { box.y - 2.0 } else { box.y + box.height + 2.0 }
    tap_at(tab, box.x + box.width / 2.0, y)
    expect open_card(tab).map(title => title.first_bytes(2)) == [address]
    expect tab.texts(css(".signpost")) == ["9A", "4T"]
    tab.press("escape")
  }
}
