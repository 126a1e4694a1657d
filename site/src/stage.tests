import test_tabs { BrowserTab, TestColor, css, open_blank_tab, wait }
import ./life/census { living_in, people }
import ./life/drape { Drape }
import ./life/figures
import ./life/picture { Picture, lifted_plates }
import ./rules/helpers { room, sewn_through }
import ./steps {
  cable_pixel, canvas, color_on_cloth, drag_to, hint, knot, open_page, open_phone, point_at_home,
}

with test_tabs

const open_doors = "9 doorways are open. Let go to strand everyone where they stand."

// Whether the cloth reaches as far to the left as it does when it's flat.
fn is_spread_out(tab: BrowserTab) -> Bool { color_on_cloth(tab, Point(30.0, 600.0)).a == 255 }

test "dragging the tassel gathers the cloth, and letting go drops it" {
  set_time_limit(2m)
  tab = open_page()
  expect tab.is_disabled("Pull") and is_spread_out(tab)
  knot(tab, ["5P"])
  point_at_home(tab, "5P", below: 62.0)
  tab.pointer_down()
  point_at_home(tab, "5P", below: 120.0)
  wait(3s)
  expect hint(tab).starts_with("Tighter") and not is_spread_out(tab)
  point_at_home(tab, "5P", below: 200.0)
  wait(2s)
  expect hint(tab) == open_doors
  tab.pointer_up()
  wait(3s)
  expect is_spread_out(tab) and tab.is_disabled("Unpick")
}

test "a seam that's too short says so, and can be carried on" {
  set_time_limit(2m)
  tab = open_page()
  knot(tab, ["5K"])
  expect hint(tab) == "Keep going sideways. A pleat takes three homes." and tab.is_disabled("Pull")
  drag_to(tab, "5M")
  tab.click("Pull")
  wait(3s)
  expect hint(tab) == open_doors
}

test "the keys sew a slanted pleat, which has fewer doorways" {
  set_time_limit(2m)
  tab = open_page()
  for key in ["right", "k", "right", "right", "right", "down", "down"] { tab.press(key) }
  wait(1s)
  tab.press("p")
  wait(3s)
  expect hint(tab).starts_with("7 doorways are open.")
  tab.press("escape")
  wait(3s)
  expect is_spread_out(tab) and tab.is_disabled("Pull")
}

test "a second finger can't take the tassel, and an interrupted touch lets go" {
  set_time_limit(2m)
  tab = open_page()
  knot(tab, ["5P"])
  (x, y) = cable_pixel(tab, room(14, 4))
  tab.finger_down(canvas(), x, y + 62.0)
  tab.finger_move(canvas(), x, y + 200.0)
  tab.finger_down(canvas(), x, y + 62.0, finger: 2)
  tab.finger_up(finger: 2)
  wait(3s)
  expect hint(tab) == open_doors
  tab.cancel_touch()
  wait(3s)
  expect is_spread_out(tab)
}

test "a pinch that begins on the shaft sews" {
  set_time_limit(2m)
  tab = open_phone(390, 800)

  // The shaft's fifth floor is in the middle of a phone's canvas.
  stage = tab.bounding_box(canvas())
  (x, y) = (stage.width / 2.0, stage.height / 2.0)
  tab.finger_down(canvas(), x, y)
  tab.finger_down(canvas(), x + 40.0, y, finger: 2)
  tab.finger_move(canvas(), x - 100.0, y)
  tab.finger_move(canvas(), x + 140.0, y, finger: 2)
  tab.finger_up()
  tab.finger_up(finger: 2)
  wait(3s)
  expect tab.is_enabled("Unpick")
}

// Of twelve pixels in a row across the seam between columns 10 and 14, how many are warm in color.
fn warm_pixels(tab: BrowserTab, y: F64, spacing: F64) -> Int {
  List
    .filled_by(12, i => color_on_cloth(tab, Point(1560.0 + (F64(i) - 5.5) * spacing, y)))
    .count(color => color.r > color.b)
}

test "a shut seam shows a lit doorway, a joined table and faces, until the cable slips" {
  set_time_limit(3m)
  tab = open_page()
  knot(tab, ["5P"])
  point_at_home(tab, "5P", below: 62.0)
  tab.pointer_down()
  tab.pointer_up()
  tab.hover("Unpick")
  wait(3s)

  // These heights are on the fourth floor, whose walls and gallery are all dark blue.
  expect warm_pixels(tab, 698.0, 1.0) == 12
  expect warm_pixels(tab, 736.0, 6.0) == 12
  expect warm_pixels(tab, 766.0, 5.0) >= 9

  wait(41s)
  expect is_spread_out(tab) and tab.is_disabled("Unpick")
}

test "the camera closes in on the knots, and comes back out afterward" {
  set_time_limit(2m)
  tab = open_page(is_still: false)
  knot(tab, ["5P"])
  tab.click("Pull")
  wait(4s)
  expect tab.is_enabled("Zoom out")
  tab.click("Let go")
  wait(4s)
  expect tab.is_disabled("Zoom out")
}

// A window this large has enough pixels for a face, but its frames are slow to draw.
fn look_closely(tab: BrowserTab) {
  tab.resize(2000, 1300, pixel_ratio: 2.0)
  wait(2s)

  // At a frame a second, the drawing turns coarse after 16 seconds.
  expect tab.attribute(canvas(), "width") == "4000"
}

// Whether the canvas has the brown of someone's skin here, or else the cream of an animal's head.
fn has_face(tab: BrowserTab, id: Int, at: Point) -> Bool {
  color = color_on_cloth(tab, at)
  if people[id].body.is_animal() { return color.r > 170 and color.g > 160 and color.b > 150 }
  color.b < color.g < color.r and 80 < color.r < 190
}

fn is_cream(tab: BrowserTab, at: Point) -> Bool {
  color = color_on_cloth(tab, at)
  color.r > 200 and color.g > 190 and color.b > 170
}

test "with knots at 5A, 5R and 5T, the canvas has the addresses, the pockets' faces and the heads" {
  set_time_limit(3m)
  tab = open_page()

  // The needle leaves before anyone can start an errand, so everyone in the folds is at home.
  tab.reload()
  for (key, times) in [
    ("down", 2), ("left", 9), ("k", 1), ("right", 16), ("k", 1), ("right", 2), ("p", 1),
  ] {
    for _ in 0..times { tab.press(key) }
  }

  var cloth = sewn_through([room(0, 4), room(16, 4), room(18, 4)])
  cloth.pull(1000)
  (drape, at_home) = (Drape(cloth, 0.0, 0.0), figures.at_home())
  wait(2s)
  look_closely(tab)

  // The committee is slow to get up.
  expect living_in(room(0, 4))
    .all(id => has_face(tab, id, drape.place(at_home[id].feet) - Point(0.0, 41.0)))

  tab.resize(1000, 720)
  wait(8s)
  look_closely(tab)

  // Each address is on a cream plate, which shows beside its letters.
  for plate in lifted_plates(cloth).filter(it => it.home.floor is 3..=5) {
    expect [-9.5, 9.5].any(x => is_cream(tab, drape.place(plate.center + Point(x, 0.0))))
  }

  faces = Picture(at_home, cloth, drape).at_seams
  expect faces.size == people.count(person => person.home.column is not 0 | 16 | 18)

  // A pixel is slow to read, so this tries a quarter of them, on the cheek or else the nose.
  for i in 0..faces.size by 4 {
    face = faces[i]
    spots = if people[face.id].body.is_animal() {
      [Point(-2.0, 3.0), Point(0.0, 4.0)]
    } else {
      [Point(-2.5, 8.0), Point(1.7, 5.5)]
    }

    expect spots.any(spot => has_face(tab, face.id, face.center + spot * (face.size / 26.0)))
  }
}

test "someone in a fold that's half shut is still drawn there" {
  set_time_limit(2m)
  tab = open_page()
  look_closely(tab)
  knot(tab, ["5R"])
  point_at_home(tab, "5R", below: 62.0)
  tab.pointer_down()
  point_at_home(tab, "5R", below: 62.0 + 55.0)
  wait(2s)
  var cloth = sewn_through([room(16, 4)])
  cloth.pull(500)
  (drape, at_home) = (Drape(cloth, 0.0, 0.0), figures.at_home())
  expect not drape.shows(room(14, 4))
  expect living_in(room(14, 4))
    .all(id => has_face(tab, id, drape.place(at_home[id].feet) - Point(0.0, 41.0)))
}

test "a seam waits while someone reads the name plates, looking for the next home to knot" {
  set_time_limit(3m)
  tab = open_page()
  knot(tab, ["5P"])
  for address in ["3A", "3B", "3C", "3D", "3E", "3F", "3G", "3H", "3J"] {
    point_at_home(tab, address)
    wait(5s)
  }

  expect tab.is_enabled("Pull")
}

test "any key, pointer or scroll keeps a seam, even in the book, but an open book alone doesn't" {
  set_time_limit(4m)
  tab = open_page()
  knot(tab, ["5P"])

  // A small window's frames are quick to draw.
  tab.resize(320, 400)
  for step in 0..4 {
    wait(22s)
    match step {
      0 => tab.tap("Sample book 0/24")
      1 => tab.press("down")
      2 => tab.hover(css(".book h2"))
      else => tab.scroll_by(css(".book"), 0.0, 100.0)
    }
  }

  wait(22s)
  expect hint(tab).starts_with("Pull the tassel!")
  wait(22s)
  expect hint(tab).starts_with("Drag the elevator")
}

// A small window's frames are quick to draw.
fn open_sharp_page(frame_rate: Int) -> BrowserTab {
  tab = open_blank_tab()
  tab.resize(320, 400, pixel_ratio: 2.0)
  tab.set_frame_rate(frame_rate)
  tab.visit("/")
  tab
}

// The print's colors along the roof, where nobody goes. The whole cloth has to be in view.
fn roof(tab: BrowserTab) -> List<TestColor> {
  List.filled_by(8, i => color_on_cloth(tab, Point(200.0 + 90.0 * F64(i), 120.0)))
}

fn has_breeze(tab: BrowserTab) -> Bool {
  while tab.is_enabled("Zoom out") { tab.click("Zoom out") }
  wait(1s)
  before = roof(tab)
  wait(1s)
  roof(tab) != before
}

test "at a frame a second, the breeze stops and the canvas turns coarse within half a minute" {
  set_time_limit(2m)
  tab = open_sharp_page(1)
  expect has_breeze(tab) and tab.attribute(canvas(), "width") == "640"
  wait(25s)
  expect tab.attribute(canvas(), "width") == "320" and not has_breeze(tab)
}

test "a tab that's hidden for a minute and shown for a second, 20 times, keeps its breeze and detail" {
  set_time_limit(6m)

  // At a frame a second, every frame that it has comes after a minute's gap.
  tab = open_sharp_page(each(60, 1))
  for _ in 0..20 {
    tab.hide()
    wait(1m)
    tab.show()
    wait(1s)
  }

  expect tab.attribute(canvas(), "width") == "640" and has_breeze(tab)
}
