import test_tabs { BoundingBox, BrowserTab, css, open_tab, wait }
import ./life/census { living_in }
import ./life/encounters { Encounter }
import ./life/keepsakes { patch_places }
import ./life/memories { Memories }
import ./life/patterns { pattern_of }
import ./rules/grid
import ./rules/helpers { room }
import ./steps {
  canvas, color_in, granted, has_blue_patch, hint, is_blue, knot, load, open_page, open_phone,
  tally,
}

with test_tabs

test "the whole cloth is in view at first, and zooming in fills the stage with it" {
  set_time_limit(2m)
  tab = open_tab("/")
  tab.set_frame_rate(2)
  wait(1s)
  expect tab.is_disabled("Zoom out") and tab.color_at(canvas(), 4.0, 200.0).a == 0
  tab.click("Zoom in")
  wait(1s)
  expect tab.is_enabled("Zoom out") and tab.color_at(canvas(), 4.0, 200.0).a == 255
}

test "the README's first introduction goes as it says" {
  set_time_limit(2m)
  tab = open_page()
  tab.click(css(".wish", showing: "5K–5P"))
  knot(tab, ["5K", "5P"])
  expect tab.texts(css(".counts")) == ["9 doorways, 1 wish and 3 new encounters"]
  tab.click("Pull")
  wait(8s)
  expect hint(tab).starts_with("9 doorways are open.") and granted(tab) == "1 granted"
  tab.click("Let go")
  wait(7s)
  expect tab.is_disabled("Unpick") and tally(tab).on_the_way > 10
}

test "the tally follows everyone out through the doorways and into the queue" {
  set_time_limit(2m)
  tab = open_page()
  expect tally(tab).visiting == 0 and tally(tab).friendships == 0
  knot(tab, ["5P"])

  // One person is out on an errand. They get there on foot, and are still there at the end.
  expect tally(tab) == steps.Tally { at_home: 430, visiting: 0, on_the_way: 1, friendships: 0 }
  tab.click("Pull")
  wait(10s)
  pulled = tally(tab)
  expect pulled.at_home + pulled.visiting + pulled.on_the_way == 431

  // Five hens meet four dancers, and someone crosses each of the other eight doorways.
  expect pulled.visiting >= 13 and pulled.friendships >= 28
  tab.click("Let go")
  wait(7s)
  dropped = tally(tab)
  expect dropped.visiting == 1 and dropped.on_the_way >= pulled.visiting
  expect dropped.friendships == pulled.friendships
}

test "the committee's blue pattern stays on the bathroom's wall after the stitches have gone" {
  set_time_limit(2m)
  tab = open_page()
  expect not has_blue_patch(tab)
  knot(tab, ["5P"])
  tab.click("Pull")
  wait(8s)
  tab.click("Let go")
  wait(3s)
  expect has_blue_patch(tab) and tab.is_disabled("Unpick")
}

test "on a phone nothing overflows, and a finger held at the edge sews on past it" {
  set_time_limit(2m)
  tab = open_phone(360, 740)
  wait(1s)
  expect not tab.overflows_horizontally(css("html"))
  height = tab.bounding_box(canvas()).height
  tab.finger_down(canvas(), 180.0, height / 2.0)
  wait(1s)
  tab.finger_move(canvas(), 355.0, height / 2.0)
  wait(3s)
  tab.finger_up()
  tab.tap("Pull")
  wait(3s)
  expect hint(tab).starts_with("18 doorways") and tab.bounding_box(canvas()).height == height
}

test "an orange diner who knows someone on the committee wears a blue hem" {
  set_time_limit(2m)
  tab = open_page()
  (diner, member) = (living_in(room(10, 3))[0], living_in(room(14, 4))[0])
  expect not is_blue(tab, 1290.0, 741.0)
  tab.store(:local, "memories", "\{\"friendships\": [[{diner}, {member}]]}")
  wait(2s)
  expect is_blue(tab, 1290.0, 741.0) and not is_blue(tab, 1290.0, 726.0)
}

test "on a phone with reduced motion, a cloth that's gathered from end to end is still in view" {
  set_time_limit(2m)
  tab = open_phone(360, 740)
  for (from, to) in [(180.0, 2.0), (50.0, 358.0)] {
    wait(1s)
    tab.finger_down(canvas(), from, 250.0)
    tab.finger_move(canvas(), to, 250.0)
    wait(4s)
    tab.finger_up()
  }

  tab.tap("Pull")
  wait(3s)
  expect hint(tab).starts_with("9 doorways")
  expect tab.color_at(canvas(), 180.0, 250.0).a == 255
}

test "fifteen indigo patches on a cream wall still show, but far paler than the diner's clothes" {
  set_time_limit(2m)
  tab = open_page()
  diner = living_in(room(0, 8))[0]
  homes = grid.rooms.filter(home => pattern_of(home).colorway == :indigo)
  load(tab, Memories { friendships: homes[..15].map(home => (diner, living_in(home)[0])) })
  tab.resize(2000, 1300)
  wait(2s)

  // The wall's red is 246, and indigo's is 31. The diner and the table hide part of the lower rows.
  for i, place in patch_places(15) {
    if i >= 5 and i % 5 != 1 { continue }
    expect 140 < color_in(tab, "9A", place.center.x - 7.0, place.center.y - 7.5).r < 200
  }

  expect [50.0, 52.0, 54.0].any(y => color_in(tab, "9A", 29.0, y).r < 110)
}

fn is_inside(box: BoundingBox, frame: BoundingBox) -> Bool {
  frame.x <= box.x
    and box.x + box.width <= frame.x + frame.width
    and frame.y <= box.y
    and box.y + box.height <= frame.y + frame.height
}

// Whether the page fits a window of this size, and leaves the cloth half its height.
fn fits(tab: BrowserTab, width: Int, height: Int) -> Bool {
  screen = BoundingBox { x: 0.0, y: 0.0, width: F64(width), height: F64(height) }
  tab.bounding_box(canvas()).height >= screen.height / 2.0
    and not tab.overflows_horizontally(css("html"))
    and tab.bounding_boxes(css("h1, .tally, .tools button, .gossip span, .controls > *"))
      .all(box => is_inside(box, screen))
}

test "on a small phone on its side, there's room to choose a wish, sew, and read the chalk" {
  set_time_limit(2m)
  (width, height) = each((568, 320), (512, 300))
  tab = open_phone(width, height)
  expect fits(tab, width, height)
  for position, title in ["5K–5P", "8C–2R", "9A–4T"] {
    tab.tap(css(".wish:nth-of-type({position + 1})"))
    expect tab.texts(css(".legend span")) == [title]
  }

  for key in ["right", "k", "right", "right", "right", "right", "k"] { tab.press(key) }
  wait(1s)
  expect fits(tab, width, height) and tab.texts(css(".signpost")).has("9A")
  (cloth, counts) = (tab.bounding_box(canvas()), tab.bounding_box(css(".counts")))
  expect is_inside(counts, cloth) and not tab.overflows_horizontally(css(".counts"))
  for box in tab.bounding_boxes(css(".signpost, .legend, .stage button")) {
    expect is_inside(box, cloth) and not box.overlaps(counts)
  }
}

test "in any window from 512 by 300 up, the page fits and the cloth has half the height" {
  set_time_limit(6m)
  tab = open_page()

  // A long game in the middle of a pull has the widest tally and the longest hint.
  if each(false, true) {
    load(tab, Memories {
      friendships: List.filled_by(12_000, i => (i % 400, i % 400 + 1 + i / 400)),
      encounters: Encounter.all,
    })

    knot(tab, ["5P"])
    tab.click("Pull")
    wait(8s)
    expect hint(tab).starts_with("9 doorways")
  }

  // These lie on both sides of each size at which the layout changes.
  var misfits = List<(Int, Int)>()
  for width in [512, 575, 576, 640, 735, 736, 991, 992, 1280] {
    for height in [300, 360, 479, 480, 527, 528, 575, 576] {
      tab.resize(width, height)
      if not fits(tab, width, height) { misfits.push((width, height)) }
    }
  }

  expect misfits == []
}
