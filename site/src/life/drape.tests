import ../rules/grid { Room }
import ../rules/helpers { room, sewn_through }
import ./layout { corner, middle }

test "two distant walls are drawn touching exactly when there's a doorway" (
  first: Room,
  second: Room,
  third: Room,
) {
  var cloth = sewn_through([first, second, third])
  cloth.pull(each(500, full_tension - 1, full_tension))
  drape = Drape(cloth, 3.0, 9.0)
  left_walls = grid.rooms.map(to => drape.place(corner(to)))
  for from in [first, second, third] {
    wall = drape.place(corner(from) + Point(room_width, 0.0))
    for i, to in grid.rooms {
      // The two ends of a fold meet too, but back to back, behind the seam.
      are_fold_ends =
        cloth.pleats.any(p => from.column == p.right.column - 1 and to.column == p.left.column + 1)
      if to.column == from.column + 1 or are_fold_ends { continue }
      expect ((left_walls[i] - wall).length() < 0.000001) == (cloth.doorway(from, :right) == to)
    }
  }
}

test "pointing at a room of the gathered cloth finds that room" {
  var cloth = sewn_through([room(3, 1), room(15, 6)])
  cloth.pull(full_tension)
  drape = Drape(cloth, 0.0, 3.0)
  for home in grid.rooms {
    is_hidden = 3 < home.column < 15
    expect drape.is_folded(strip_at(middle(home).x)) == is_hidden
    if not is_hidden {
      expect drape.point_at(drape.place(middle(home))).map(layout.nearest_cell) == home
    }
  }
}
