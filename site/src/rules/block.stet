// Everyone who lives in the block. Only the functions in this file can move them.
import ./cloth { Cloth, are_touching }
import ./elevator { Stop }
import ./friendships { Friendships, are_kept, lists }
import ./grid { Cell, Room, Side }
import ./resident { Resident, beats_from_home, floor_on_foot, is_one_move, longest_way_home }

// Someone who's stranded looks around for this many beats before setting off.
const stranded_stay = 1

// A resident's id is their position in `residents`.
pub type Block {
  pub readonly residents: List<Resident>,
  pub readonly friendships: Friendships,
  pub readonly stop: Stop,
}
  claim @friendships.circles.size == @residents.size
  // Housemates don't count as friends.
  claim every a in 0..@residents.size {
    every b in 0..@residents.size {
      if @friendships.has(a, b) { @residents[a].home != @residents[b].home }
    }
  }
  claim every method { loses_nothing(old self, self) }

// Moves in one resident for each item of `homes`.
pub fn Block.new(homes: [Room]) -> Block {
  claim result.residents.size == homes.size and result.friendships.count() == 0
  claim every id, resident in result.residents { resident.home == homes[id] and resident.is_home() }

  Block {
    residents: homes.map(home => Resident(home)),
    friendships: Friendships(homes.size),
    stop: elevator.pickup(6),
  }
}

// Every resident is still there, with the same home and all the friends that they had.
pub spec fn loses_nothing(before: Block, after: Block) -> Bool {
  after.residents.size == before.residents.size
    and (every id in 0..before.residents.size {
      after.residents[id].home == before.residents[id].home
    })
    and are_kept(before.friendships, after.friendships)
}

// Takes a resident through the wall on one side of their room, and makes them friends with whoever
// is in the room beyond. Returns that room, or none if there's no way through.
pub fn Block.cross(edit self, id: Int, side: Side, cloth: Cloth) -> Room? {
  require 0 <= id < @residents.size
  claim every to: Cell {
    (result == to)
      == (old @residents[id].place is :inside(from) and are_touching(cloth, from, side, to))
  }

  claim if result is some(to) {
    @residents[id].place == :inside(to)
  } else {
    identical(self, old self)
  }

  claim every other in 0..@residents.size {
    other == id or @residents[other] == (old @residents)[other]
  }

  // They befriend everyone from another home who's in that room, and nobody else makes a friend.
  claim every a: Int {
    every b: Int {
      has_met = result is not none and (a == id or b == id) and are_together(@residents, a, b)
      @friendships.has(a, b) == ((old @friendships).has(a, b) or has_met)
    }
  }

  claim @stop == old @stop

  to = try cloth.doorway(try @residents[id].room(), side)
  @residents[id] = Resident { ..@residents[id], place: :inside(to), stay: stranded_stay }
  for other in 0..@residents.size {
    invariant every a: Int {
      every b: Int {
        is_done = (a == id and b < other) or (b == id and a < other)
        @friendships.has(a, b)
          == ((old @friendships).has(a, b) or (is_done and are_together(@residents, a, b)))
      }
    }

    if @residents[other].place == :inside(to) { @befriend(id, other) }
  }

  to
}

pub spec fn can_be_friends(residents: [Resident], a: Int, b: Int) -> Bool {
  0 <= a < residents.size and 0 <= b < residents.size and residents[a].home != residents[b].home
}

// Whether these are residents from different homes, who are in the same room.
pub spec fn are_together(residents: [Resident], a: Int, b: Int) -> Bool {
  can_be_friends(residents, a, b)
    and residents[a].place is :inside(_)
    and residents[a].place == residents[b].place
}

// Does nothing unless these are two residents from different homes.
fn Block.befriend(edit self, a: Int, b: Int) {
  claim @residents == old @residents and @stop == old @stop
  claim every x: Int {
    every y: Int {
      @friendships.has(x, y)
        == ((old @friendships).has(x, y)
          or (can_be_friends(@residents, a, b) and ((x, y) == (a, b) or (x, y) == (b, a))))
    }
  }

  are_residents = 0 <= a < @residents.size and 0 <= b < @residents.size
  if are_residents and @residents[a].home != @residents[b].home { @friendships.add(a, b) }
}

// Brings back saved friendships, and makes no others. A save may have been written by hand, so a
// pair that can't be friends is passed over.
pub fn Block.restore(edit self, saved: [(Int, Int)]) {
  claim @residents == old @residents and @stop == old @stop
  claim restores(old self, saved, self)

  for at, (a, b) in saved {
    invariant restores(old self, saved[..at], self)

    @befriend(a, b)
  }
}

pub spec fn restores(before: Block, saved: [(Int, Int)], after: Block) -> Bool {
  every a: Int {
    every b: Int {
      after.friendships.has(a, b)
        == (before.friendships.has(a, b)
          or (lists(saved, a, b) and can_be_friends(before.residents, a, b)))
    }
  }
}

// Starts someone who's at home on a visit. They'll come back by themselves.
pub fn Block.set_out(edit self, id: Int, goal: Room) {
  require 0 <= id < @residents.size

  // Nobody who's away is ever sent further.
  claim every other in 0..@residents.size {
    (old @residents)[other].is_home() or @residents[other] == (old @residents)[other]
  }

  // They step out of their own front door, and nothing else changes.
  claim every other, was in old @residents {
    @residents[other] == was or (other == id and @residents[id].place == :leaving(was.home))
  }

  claim @friendships == old @friendships and @stop == old @stop

  home = @residents[id].home
  if @residents[id].is_home() and goal != home {
    @residents[id] = Resident { home, place: :leaving(home), goal }
  }
}

// Moves every journey on by a beat. The elevator doesn't run while it's being a needle.
pub fn Block.beat(edit self, cloth: Cloth) {
  claim @friendships == old @friendships
  claim @stop == if cloth.is_sewn() { old @stop } else { elevator.next(old @stop) }

  // However the cloth lies, a beat takes nobody through a wall.
  claim every id, was in old @residents { is_one_move(was, @residents[id]) }

  // Nobody gets on or off the elevator at any floor but the one that it has come to.
  claim every id, was in old @residents {
    now = @residents[id]
    match (was.place, now.place) {
      (:queuing(floor), :riding) => floor == elevator.floor_at(@stop)
      (:riding, :arriving(_)) => now.goal.floor == elevator.floor_at(@stop)
      else => true
    }
  }

  // While the needle is out, nobody leaves a room or the elevator. Nobody else gets on it, or is
  // left in a queue.
  claim if cloth.is_sewn() {
    every id, was in old @residents {
      now = @residents[id]
      if was.place is :inside(_) | :riding {
        now == was
      } else {
        now.goal == was.goal and now.place is not :queuing(_) | :riding
      }
    }
  }

  claim if not cloth.is_sewn() { none_start_on_stairs(old self, self) }

  // Wherever the elevator is, those on the stairs go just one floor nearer to the one that they
  // want, and step off there.
  claim every id, was in old @residents {
    now = @residents[id]
    if was.place is :on_stairs(floor) {
      now.goal == was.goal and floor_on_foot(now) == max(floor - 1, min(floor + 1, was.goal.floor))
    }
  }

  claim if not cloth.is_sewn() {
    every id in 0..@residents.size {
      beats_from_home(@residents[id], @stop)
        <= max(0, beats_from_home((old @residents)[id], old @stop) - 1)
    }
  }

  if cloth.is_sewn() {
    @residents = @residents.map(resident => resident.after_beat_with_needle_out())
  } else {
    stop = @stop
    @residents = @residents.map(resident => resident.after_beat_with_elevator(stop))
    @stop = elevator.next(stop)
  }
}

pub spec fn none_start_on_stairs(before: Block, after: Block) -> Bool {
  after.residents.size == before.residents.size and every id, now in after.residents {
    if now.place is :on_stairs(_) { before.residents[id].place is :on_stairs(_) }
  }
}

pub spec fn has_no_queues(block: Block) -> Bool {
  every resident in block.residents { resident.place is not :queuing(_) }
}

spec fn after_beats(block: Block, beats: Int) -> Block {
  if beats <= 0 { return block }
  var later = after_beats(block, beats - 1)
  later.beat(Cloth())
  later
}

proof fn each_beat_counts(block: Block, beats: Int) {
  require beats >= 0

  spec later = after_beats(block, beats)
  claim every id in 0..later.residents.size {
    beats_from_home(later.residents[id], later.stop) <= max(0, longest_way_home - beats)
  }

  if beats > 0 { each_beat_counts(block, beats - 1) }
}

// Wherever they've all been left, everyone gets home once the elevator is back in its shaft. This
// is with no outings, so they're all home at once. `World.advance` has the rule with outings.
pub proof fn everyone_gets_home(block: Block) {
  claim every resident in after_beats(block, longest_way_home).residents { resident.is_home() }

  each_beat_counts(block, longest_way_home)
}

pub fn Block.occupants(self, room: Room) -> List<Int> {
  var ids = List<Int>()
  for id, resident in @residents {
    if resident.room() == room { ids.push(id) }
  }

  ids
}

pub data Headcount { at_home: Int = 0, visiting: Int = 0, traveling: Int = 0 }

pub fn Block.headcount(self) -> Headcount {
  claim result.at_home + result.visiting + result.traveling == @residents.size
  claim result.at_home == @residents.count(resident => resident.is_home())

  var count = Headcount {}
  for resident in @residents {
    if resident.is_home() {
      count.at_home += 1
    } else if resident.place is :inside(_) {
      count.visiting += 1
    } else {
      count.traveling += 1
    }
  }

  count
}
