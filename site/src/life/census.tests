import ../rules/helpers { room }
import ./households { address }

test "hundreds live in the block, and every room has someone with a name of their own" {
  expect people.size > 400
  for home in grid.rooms {
    names = living_in(home).map(id => people[id].name)
    expect names.size > 0 and Set.of(names).size == names.size
  }
}

test "the plan is read from the top floor down, and no two doors have the same number" {
  expect household_in(room(10, 4)) == :bath and household_in(room(10, 3)) == :diner
  expect address(room(0, 0)) == "1A" and address(room(10, 4)) == "5K"
  expect Set.of(grid.rooms.map(home => address(home))).size == grid.rooms.size
}
