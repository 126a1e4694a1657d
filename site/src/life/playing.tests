// Ways to play a world, which several files' tests share.
import ../rules/grid { Room }
import ./census { living_in }
import ./households
import ./layout
import ./wishes { Wish }
import ./world { World }

pub fn run(edit world: World, seconds: F64) {
  for _ in 0..seconds.floor().to_int_clamped(0) { world.advance(1.0) }
  world.advance(seconds - seconds.floor())
}

pub fn pulled(stops: [Room], effort: F64 = 1.0, seed: Int = 1) -> World {
  var world = World(seed)
  pull_through(edit world, stops, effort: effort)
  world
}

pub fn pull_through(edit world: World, stops: [Room], effort: F64 = 1.0) {
  world.needle.steer(layout.middle(grid.Cell { column: grid.shaft_column, floor: stops[0].floor }))
  for stop in stops {
    world.advance(1.0)
    world.needle.steer(layout.middle(stop))
    world.needle.put_down()
  }

  run(edit world, 1.2)
  world.needle.pull(effort)
  run(edit world, 2.0)
}

// Someone from each of a wish's homes.
pub fn friends_for(wish: Wish) -> (Int, Int) { (living_in(wish.left)[0], living_in(wish.right)[0]) }

pub fn home_at(address: Str) -> Room {
  grid.rooms.first_where(room => households.address(room) == address) else panic("no such home")
}
