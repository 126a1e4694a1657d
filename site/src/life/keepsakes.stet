// What friendships leave on the cloth: bands on people's clothes, and patches on their walls.
import ../rules/friendships { Friendships }
import ../rules/grid { Room }
import ./census { living_in, people }
import ./patterns { Pattern, pattern_of }

const most_bands = 3

// The homes of these residents' friends, each once, in the order that they met.
pub fn homes_met(ids: [Int], friendships: Friendships) -> List<Room> {
  var homes = List<Room>()
  var is_listed = [false; grid.cell_count]
  for id in ids {
    for friend in friendships.circles[id] {
      home = people[friend].home
      if not is_listed[home.index()] { homes.push(home) }
      is_listed[home.index()] = true
    }
  }

  homes
}

// A resident wears their own pattern, and below it those of the last few homes that they've met.
pub fn outfit(id: Int, friendships: Friendships) -> List<Pattern> {
  met = homes_met([id], friendships)
  [pattern_of(people[id].home)] + met[max(0, met.size - most_bands)..].map(pattern_of)
}

// A room has a patch for every home that anyone who lives there has met.
pub fn patches(room: Room, friendships: Friendships) -> List<Pattern> {
  homes_met(living_in(room), friendships).map(pattern_of)
}
