// What the page shows of the stairs, and of those who take them.
import test_tabs { BrowserTab, becomes_true, css, wait }
import ./life/layout { Point, gallery_y }
import ./life/memories { Memories }
import ./life/stairs { tread }
import ./rules/grid { Side }
import ./steps {
  click_home, color_on_cloth, granted, knot, load, open_page, point_at_home, point_at_shaft,
}

with test_tabs

fn is_rust_or_orange(tab: BrowserTab, at: Point) -> Bool {
  color = color_on_cloth(tab, at)
  Int(color.r) > Int(color.g) + 50 and color.g > color.b
}

test "a flight is printed underfoot on both sides of the shaft, from each floor to the next" {
  set_time_limit(2m)
  tab = open_page()

  // Until there's a friendship, a label for newcomers lies across the stairs.
  load(tab, Memories { friendships: [(0, 100)] })
  for floor in 0..8 {
    for height in [35.0, 85.0] {
      feet = Side.all.map(side => tread(side, gallery_y(floor) - height))
      expect feet.all(at => is_rust_or_orange(tab, at + Point(0.0, 12.0)))
    }
  }
}

fn card(tab: BrowserTab) -> Text { tab.texts(css(".home li"))[0] }

// Strands Kojo in 1S, and waits with his card open until he's at the head of that floor's queue.
fn open_with_kojo_queuing() -> BrowserTab {
  tab = open_page()
  click_home(tab, "5K")
  knot(tab, ["5K", "1S"])
  tab.click("Pull")
  expect becomes_true(25s, () => card(tab) == "Kojo is visiting 1S.")
  tab.click("Let go")
  expect becomes_true(25s, () => card(tab) == "Kojo is queuing for the elevator home.")
  tab
}

// Kojo's shirt is green, and nothing that's printed on the stairs is.
fn is_green_passing(tab: BrowserTab, floor: Int) -> Bool {
  [-12.0, 0.0, 12.0].any(lower => {
    feet = tread(:right, gallery_y(floor) + lower)
    color = color_on_cloth(tab, feet - Point(0.0, 32.0))
    color.g > color.r and color.g > color.b
  })
}

test "Kojo's card says that he's taking the stairs, and he's drawn passing each floor in turn" {
  set_time_limit(3m)
  tab = open_with_kojo_queuing()
  tab.set_frame_rate(5)
  point_at_shaft(tab)
  tab.pointer_down()
  point_at_home(tab, "5L")
  tab.pointer_up()
  expect becomes_true(2s, () => card(tab) == "Kojo is taking the stairs home.")

  // He passes a floor in a frame or two, so this looks at every one. Others in green are ahead of
  // him, since he starts lowest.
  var last_seen = [0; 4]
  for frame in 0..22 {
    for floor in 1..=3 {
      if is_green_passing(tab, floor) { last_seen[floor] = frame }
    }

    wait(200ms)
  }

  // A beat is five and a half frames.
  expect last_seen[1] > 0
  for floor in 2..=3 { expect 5 <= last_seen[floor] - last_seen[floor - 1] <= 6 }
  expect becomes_true(4s, () => card(tab) == "Kojo is at home.") and tab.is_enabled("Unpick")
}

test "a wish stops saying that nobody's in once Kojo has climbed home, and the same seam grants it" {
  set_time_limit(3m)
  tab = open_with_kojo_queuing()
  absence = css(".wish:first-of-type small")
  expect tab.texts(absence) == ["Nobody's in at 5K"]

  // Tying these takes four of the ten seconds.
  knot(tab, ["5K", "5P"])
  expect becomes_true(6s, () => tab.count(absence) == 0) and granted(tab) == "0 granted"
  tab.click("Pull")
  expect becomes_true(10s, () => granted(tab) == "1 granted")
}
