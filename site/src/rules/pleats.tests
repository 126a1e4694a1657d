import ./helpers { room }

test "a slanted pleat lines up its knots, and leaves the overhang with no neighbor" {
  pleat = Pleat { left: room(2, 1), right: room(6, 3) }
  expect pleat.across(room(2, 1), :right) == room(6, 3)
  expect pleat.across(room(6, 8), :left) == room(2, 6)
  expect pleat.across(room(2, 7), :right) is none
  expect pleat.across(room(6, 1), :left) is none
  expect pleat.across(room(2, 1), :left) is none
  expect pleat.across(room(4, 2), :right) is none
}

test "knots are pleated from left to right, whatever order they were tied in" {
  expect between([room(12, 0), room(1, 5), room(6, 2)]) == [
    Pleat { left: room(1, 5), right: room(6, 2) },
    Pleat { left: room(6, 2), right: room(12, 0) },
  ]
}

test "there's no pleat without cloth to fold" {
  expect between([]).is_empty()
  expect between([room(3, 3)]).is_empty()
  expect between([room(3, 3), room(3, 7), room(4, 0)]).is_empty()
}
