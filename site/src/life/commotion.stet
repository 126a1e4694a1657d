// Spreads crazes: in the arms of those who travel, and through the walls to households that react.
import ../rules/block { Block }
import ../rules/cloth { Cloth }
import ../rules/grid { Room, Side }
import ./census { people }
import ./crazes { Craze, own_craze, reaction }
import ./households { household_in }
import ./news { News }

// These are in beats.
const spreading_age = 2
const lifetime = 10

// Without a limit, a ring of rooms could keep each other going for ever.
const longest_chain = 8

// `links` counts the reactions that led to it.
pub data Outbreak { craze: Craze, links: Int = 0, age: Int = 0 }

pub type Commotion {
  pub readonly outbreaks: Map<Room, Outbreak> = Map(),
  // What each resident who's away has picked up.
  carried: Map<Int, Craze> = Map(),
}

pub fn Commotion.new() -> Commotion { Commotion {} }

// A household gets carried away with its own craze.
pub fn Commotion.erupt(edit self, room: Room) {
  if not @outbreaks.has(room) {
    @outbreaks[room] = Outbreak { craze: own_craze(household_in(room)) }
  }
}

// Someone who comes into a room lets loose what they carry, and a guest picks up something else.
pub fn Commotion.arrive(edit self, id: Int, room: Room, edit news: News) {
  brought = @carried.swap_remove(id) else own_craze(people[id].household())
  result = reaction(brought, household_in(room)).map(outcome => outcome.0)
  if result is not none or not @outbreaks.has(room) {
    @strike(room, Outbreak { craze: brought }, edit news)
  }

  if room != people[id].home { @carried[id] = result else own_craze(household_in(room)) }
}

fn Commotion.strike(edit self, room: Room, cause: Outbreak, edit news: News) {
  if reaction(cause.craze, household_in(room)) is some((craze, story)) {
    @outbreaks[room] = Outbreak { craze, links: cause.links + 1 }
    news.report(room, story, if cause.links > 0 { :notable } else { :passing })
  } else {
    @outbreaks[room] = cause
  }
}

pub fn Commotion.beat(edit self, block: Block, cloth: Cloth, edit news: News) {
  var spreading = List<(Room, Outbreak)>()
  for room, edit outbreak in @outbreaks {
    outbreak.age += 1
    if outbreak.age == spreading_age and outbreak.links < longest_chain {
      spreading.push((room, outbreak))
    }
  }

  @outbreaks.retain((_, outbreak) => outbreak.age < lifetime)
  for (room, outbreak) in spreading {
    for next in neighbors(room, cloth) {
      reacts = reaction(outbreak.craze, household_in(next)) is not none
      if reacts and not @outbreaks.has(next) and block.occupants(next).size > 0 {
        @strike(next, outbreak, edit news)
      }
    }
  }
}

fn neighbors(room: Room, cloth: Cloth) -> List<Room> {
  grid.rooms.filter(other => other.is_beside(room))
    + Side.all.filter_map(side => cloth.doorway(room, side))
}
