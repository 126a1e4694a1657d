import json
import ../rules/helpers { Stops, room }
import ./census { living_in }
import ./doings
import ./drape { strip_at }
import ./layout { room_height }
import ./picture { Picture }
import ./playing { pulled, run }
import ../rules/grid

test "left alone, the block keeps its elevator busy, but makes no friendships" {
  var world = World(1)
  var riders = Set<Int>()
  for _ in 0..180 {
    world.advance(1.0)
    for id, figure in world.figures {
      if figure.is_aboard { riders.add(id) }
    }
  }

  expect riders.size >= 10 and world.block.friendships.count() == 0
}

test "every doorway is used, and the bather, the hens and the lonely all find company" {
  var world = pulled([room(14, 4)], seed: each(1..4))
  run(edit world, 8.0)
  expect world.block.occupants(room(14, 4)).has(living_in(room(10, 4))[0])
  expect living_in(room(10, 5)).all(hen => world.block.residents[hen].room() == room(14, 5))
  run(edit world, 7.0)
  expect world.block.friendships.has(living_in(room(10, 3))[0], living_in(room(14, 3))[0])
  for floor in 0..9 {
    (left, right) = (living_in(room(10, floor)), living_in(room(14, floor)))
    expect left.any(a => right.any(b => world.block.friendships.has(a, b)))
  }
}

test "nobody crosses while there's any slack" {
  var world = pulled([room(14, 4)], effort: 0.99)
  run(edit world, 20.0)
  expect world.block.friendships.count() == 0
}

test "whenever the cloth is dropped, the stranded queue, ride and are drawn at home again" {
  var world = pulled([room(0, 1), room(13, 3), room(18, 6)])
  run(edit world, each(2.5, 14.0))
  world.needle.let_go()
  var stranded = census.ids.filter(id => not world.block.residents[id].is_home())
  var riders = Set<Int>()
  friendships = copy world.block.friendships
  expect stranded.size > 5

  for _ in 0..400 {
    world.advance(0.35)
    for id in stranded {
      if world.figures[id].is_aboard { riders.add(id) }
    }

    stranded.retain(
      id => not (riders.has(id)
        and world.block.residents[id].is_home()
        and layout.nearest_cell(world.figures[id].feet) == people[id].home)
    )
  }

  expect stranded.is_empty() and world.block.friendships == friendships
}

test "everyone is shown just once: on the front of the cloth, at a seam or in the elevator" {
  var world = pulled([room(each(0, 5, 8), 1), room(each(10, 18), 6)])
  for _ in 0..40 {
    world.advance(0.3)
    hanging = world.drape(is_still: false)
    shown = Picture(world.figures, world.needle.cloth, hanging)
    expect shown.in_front.all(id => not hanging.is_folded(strip_at(world.figures[id].feet.x)))
    faces = (shown.at_seams + shown.riders).map(face => face.id)
    expect (shown.in_front + shown.in_folds + faces).sorted() == census.ids
  }
}

test "friends later sneak back to visit" {
  var world = pulled([room(14, 4)])
  run(edit world, 10.0)
  world.needle.let_go()
  var sneaking = Set<Int>(), visitors = Set<Int>()
  for _ in 0..240 {
    world.advance(1.0)
    for id, resident in world.block.residents {
      if doings.is_sneaking(world, id) { sneaking.add(id) }
      if sneaking.has(id) and resident.room() is some(at) and at != resident.home {
        visitors.add(id)
      }
    }
  }

  expect visitors.size >= 10
}

test "a reload brings back the same friends in the same order, and the sample book" {
  var world = pulled([room(0, 1), room(13, 3), room(18, 6)])
  run(edit world, 15.0)
  expect world.block.friendships.count() > 50 and world.found.size > 0

  // Saving or loading twice counts nothing twice.
  var saved = Memories {}, fresh = World(2)
  for _ in 0..2 {
    saved.merge(world.memories())
    fresh.remember(json.decode<Memories>(json.encode(saved)))
    expect fresh.block.friendships == world.block.friendships and fresh.found == world.found
    expect saved == world.memories()
  }
}

test "nobody is sent out again in the very beat that they get home" {
  var world = World(1)

  // With just these friends to visit, the same few go out again and again.
  world.remember(Memories { friendships: List.filled_by(80, id => (id, id + 200)) })
  for _ in 0..1000 {
    before = copy world.block.residents
    world.advance(1.0)
    for id, resident in world.block.residents {
      expect not (before[id].place is :arriving(_) and resident.place is :leaving(_))
    }
  }
}

// Those who stand still in a room, in the same place as a guest of their own size.
fn hidden_in_rooms(world: World) -> List<Int> {
  standing = census.ids.filter(
    id => not world.figures[id].is_walking and world.block.residents[id].room() is not none
  )
  guests = standing.filter(id => not world.block.residents[id].is_home())
  standing.filter(
    id => guests.any(
      guest => guest != id
        and people[guest].body == people[id].body
        and (world.figures[guest].feet - world.figures[id].feet).length() < 4.0
    )
  )
}

test "a friend who sneaks back to visit doesn't stand in their host's place" {
  var world = pulled([room(14, 4)])
  run(edit world, 10.0)
  world.needle.let_go()
  for _ in 0..240 {
    world.advance(1.0)
    expect hidden_in_rooms(world) == []
  }
}

test "whoever comes in, by whichever door, nobody in a room stays hidden" (stops: Stops, seed: u8) {
  set_time_limit(3m)
  var world = pulled(stops, seed: seed)
  for second in 0..120 {
    if second == 20 { world.needle.rewind() }
    world.advance(1.0)
    expect hidden_in_rooms(world) == []
  }
}

// Those who are out of the shaft, with their feet on neither a floor nor a gallery.
fn in_midair(world: World) -> List<Int> {
  census.ids.filter(id => {
    feet = world.figures[id].feet
    height = (layout.street_y - feet.y).floor_mod(room_height)
    not world.figures[id].is_aboard and layout.nearest_cell(feet).is_room() and height > 14.5
  })
}

test "those who are boarding as the needle is snatched don't fly after it through the homes" {
  var world = pulled([room(0, 4), room(4, 4), room(8, 4), room(12, 4), room(16, 4)])
  run(edit world, 10.0)
  world.needle.let_go()
  run(edit world, 14.0)
  riders = world.block.residents.count(resident => resident.place == :riding)
  while world.block.residents.count(resident => resident.place == :riding) <= riders {
    world.advance(0.02)
  }

  world.needle.steer(layout.middle(room(0, 0)))
  for _ in 0..100 {
    world.advance(0.02)
    expect in_midair(world) == []
  }
}

data Snatch { after_tenths: u8, to: grid.Room }
type Snatches = List<Snatch> where it.size <= 3

test "whenever the needle leaves or comes back, everyone keeps to the floors and the shaft" (
  stops: Stops,
  snatches: Snatches,
) {
  set_time_limit(3m)
  var world = pulled(stops)
  run(edit world, 8.0)
  for snatch in snatches {
    world.needle.rewind()
    for tenth in 0..Int(snatch.after_tenths) + 20 {
      if tenth == snatch.after_tenths { world.needle.steer(layout.middle(snatch.to)) }
      world.advance(0.1)
      expect in_midair(world) == []
    }
  }
}

// Only this file has the right to reach into a world's block, so other tests start outings by this.
pub fn send_out(edit world: World, id: Int, goal: grid.Room) { world.block.set_out(id, goal) }
