// Steps that the page tests share.
import json
import test_tabs { BrowserTab, TestColor, css, open_blank_tab, wait }
import ./life/layout { Point, corner }
import ./life/memories { Memories }
import ./life/playing { home_at }
import ./rules/grid { Cell }

pub fn canvas() -> Text { css("canvas") }

// Opens the page with no breeze and a fixed camera, so that each room has a known place.
pub fn open_page(is_still: Bool = true) -> BrowserTab {
  tab = open_blank_tab()
  tab.resize(1000, 720)
  tab.set_reduced_motion(is_still)
  tab.set_frame_rate(1)
  tab.add_touch_screen()
  tab.visit("/")
  wait(2s)
  tab
}

pub fn open_phone(width: Int, height: Int) -> BrowserTab {
  tab = open_page()
  tab.resize(width, height)
  tab.reload()
  wait(1s)
  tab
}

// Where a point of the flat cloth is on the canvas. The cloth is 2400 by 1200, and takes 97% of the
// width. This and `cable_pixel` check the page's own layout and camera, so they mustn't use those.
pub fn pixel(tab: BrowserTab, x: F64, y: F64) -> (F64, F64) {
  stage = tab.bounding_box(canvas())
  scale = 0.97 * stage.width / 2400.0
  (stage.width / 2.0 + (x - 1200.0) * scale, stage.height / 2.0 + (y - 600.0) * scale)
}

// A pixel near the ceiling of a home or of the shaft, where the cable runs.
pub fn cable_pixel(tab: BrowserTab, cell: Cell) -> (F64, F64) {
  pixel(tab, 120.0 + 120.0 * F64(cell.column), 987.0 - 100.0 * F64(cell.floor))
}

pub fn point_at_home(tab: BrowserTab, address: Str, below: F64 = 0.0) {
  (x, y) = cable_pixel(tab, home_at(address))
  tab.point_at(canvas(), x, y + below)
}

// This is on the fifth floor.
pub fn point_at_shaft(tab: BrowserTab) {
  (x, y) = cable_pixel(tab, Cell { column: 9, floor: 4 })
  tab.point_at(canvas(), x, y)
}

pub fn click_home(tab: BrowserTab, address: Str) {
  point_at_home(tab, address)
  tab.pointer_down()
  tab.pointer_up()
}

// Drags whatever is under the mouse.
pub fn drag_to(tab: BrowserTab, address: Str) {
  tab.pointer_down()
  wait(1s)
  point_at_home(tab, address)
  tab.pointer_up()
  wait(1s)
}

// Takes the needle from the shaft on the fifth floor, and puts it down at each address in turn.
pub fn knot(tab: BrowserTab, addresses: [Str]) {
  point_at_shaft(tab)
  for address in addresses { drag_to(tab, address) }
}

pub fn forget_everything(tab: BrowserTab) {
  for target in [css(".tools > :first-child"), "Cut a fresh cloth", "Forget everything"] {
    tab.click(target)
  }
}

pub fn load(tab: BrowserTab, memories: Memories) {
  tab.store(:local, "memories", json.encode(memories), is_heard: false)
  tab.reload()
  wait(2s)
}

// The wishes that a fresh cloth begins with.
pub const first_three: List<Text> = ["5K–5P", "8C–2R", "9A–4T"]

pub fn open_wishes(tab: BrowserTab) -> List<Text> { tab.texts(css(".wish b")) }
pub fn granted(tab: BrowserTab) -> Text { tab.texts(css(".wishes h2 small"))[0] }

pub fn hint(tab: BrowserTab) -> Text { tab.texts(css(".hint"))[0] }

// The title of the card that's open, or else an empty list.
pub fn open_card(tab: BrowserTab) -> List<Text> { tab.texts(css(".home h2")) }

pub data Tally { at_home: Int, visiting: Int, on_the_way: Int, friendships: Int }

pub fn tally(tab: BrowserTab) -> Tally {
  figures = tab.texts(css(".tally dd")).filter_map(text => text.to_int())
  [at_home, visiting, on_the_way, friendships] = figures[..] else panic("a figure is missing")
  Tally { at_home, visiting, on_the_way, friendships }
}

pub fn saved_in(tab: BrowserTab) -> Memories {
  json.decode<Memories>(tab.stored(:local, "memories") else "") catch _ { panic("there's no save") }
}

// The color at a point of the cloth.
pub fn color_on_cloth(tab: BrowserTab, at: Point) -> TestColor {
  (across, down) = pixel(tab, at.x, at.y)
  tab.color_at(canvas(), across, down)
}

// The color of the flat cloth, this far from a home's top left corner.
pub fn color_in(tab: BrowserTab, address: Str, x: F64, y: F64) -> TestColor {
  color_on_cloth(tab, corner(home_at(address)) + Point(x, y))
}

pub fn is_gold(color: TestColor) -> Bool { color.r > 180 and color.g > 140 and color.b < 110 }

// Whether a short stretch of the flat cloth is more blue than red.
pub fn is_blue(tab: BrowserTab, x: F64, y: F64) -> Bool {
  (across, down) = pixel(tab, x, y)
  colors = [-1.0, 0.0, 1.0].map(offset => tab.color_at(canvas(), across + offset, down))
  colors.sum(color => Int(color.b)) > colors.sum(color => Int(color.r))
}

// The bathroom at 5K has a yellow wall, and its first patch goes in the top left corner. That's
// below the embroidery, if its wish has been granted.
pub fn has_blue_patch(tab: BrowserTab) -> Bool {
  if granted(tab) == "0 granted" {
    is_blue(tab, 1276.0, 578.0)
  } else {
    is_blue(tab, 1287.0, 598.0)
  }
}
