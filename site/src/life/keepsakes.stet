// What friendships leave on the cloth: bands on people's clothes, and patches on their walls.
import ../rules/friendships { Friendships }
import ../rules/grid { Room }
import ./census { living_in, people }
import ./layout { Point }
import ./patterns { Pattern, pattern_of }

// Whether any of these residents lives there.
spec fn lives_in(ids: [Int], home: Room) -> Bool {
  any id in ids { 0 <= id < people.size and people[id].home == home }
}

spec fn knows(id: Int, home: Room, friendships: Friendships) -> Bool {
  0 <= id < friendships.circles.size and lives_in(friendships.circles[id], home)
}

// The homes of these residents' friends, each once, in the order that they met.
pub fn homes_met(ids: [Int], friendships: Friendships) -> List<Room> {
  claim every home: Room {
    result.has(home) == any id in ids { knows(id, home, friendships) }
  }

  var homes = List<Room>()
  var is_listed = [false; grid.cell_count]
  for done, id in ids {
    invariant every room: Room { is_listed[room.index()] == homes.has(room) }
    invariant every room: Room {
      homes.has(room) == any other in ids[..done] { knows(other, room, friendships) }
    }

    for at, friend in friendships.circles[id] {
      invariant every room: Room {
        homes.has(room)
          == (lives_in(friendships.circles[id][..at], room)
            or any other in ids[..done] { knows(other, room, friendships) })
      }

      home = people[friend].home
      if not is_listed[home.index()] { homes.push(home) }
      is_listed[home.index()] = true
    }
  }

  homes
}

// A resident wears their own pattern, and below it those of all the homes that they've met.
pub fn outfit(id: Int, friendships: Friendships) -> List<Pattern> {
  claim every home: Room {
    if knows(id, home, friendships) { result.has(pattern_of(home)) }
  }

  [pattern_of(people[id].home)] + homes_met([id], friendships).map(pattern_of)
}

// A room has a patch for every home that anyone who lives there has met.
pub fn patches(room: Room, friendships: Friendships) -> List<Pattern> {
  homes_met(living_in(room), friendships).map(pattern_of)
}

pub data PatchPlace { center: Point, scale: F64 }

// Patches cover the wall from the top down. Once it's full, they all get smaller.
pub fn patch_places(count: Size) -> List<PatchPlace> {
  var across = 5
  while across * (4 * across / 5) < count { across += 1 }

  scale = 5.0 / F64(across)
  List.filled_by(count, i => {
    // The first few are spread out.
    column = if across == 5 { [0, 4, 2, 1, 3][i % 5] } else { i % across }
    from_corner = Point(11.0 + 22.0 * F64(column), 11.0 + 21.0 * F64(i / across))
    PatchPlace { center: Point(5.0, 3.0) + from_corner * scale, scale }
  })
}
