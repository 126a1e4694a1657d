// What the page shows of the stairs, and of those who take them.
import test_tabs { BrowserTab }
import ./life/layout { Point, gallery_y }
import ./life/memories { Memories }
import ./life/stairs { tread }
import ./rules/grid { Side }
import ./steps { canvas, load, open_page, pixel }

with test_tabs

fn is_rust_or_orange(tab: BrowserTab, at: Point) -> Bool {
  (x, y) = pixel(tab, at.x, at.y)
  color = tab.color_at(canvas(), x, y)
  Int(color.r) > Int(color.g) + 50 and color.g > color.b
}

test "a flight is printed underfoot on both sides of the shaft, from each floor to the next" {
  set_time_limit(2m)
  tab = open_page()

  // Until there's a friendship, a label for newcomers lies across the stairs.
  load(tab, Memories { friendships: [(0, 100)] })
  for floor in 0..8 {
    for height in [35.0, 85.0] {
      feet = Side.all.map(side => tread(side, gallery_y(floor) - height))
      expect feet.all(at => is_rust_or_orange(tab, at + Point(0.0, 12.0)))
    }
  }
}
