// Decides who tries a doorway, and when. Whether they get through is up to the block's rules.
import random { Rng }
import ../rules/block { Block, has_no_queues, loses_nothing }
import ../rules/cloth { Cloth }
import ../rules/grid { Room, Side }
import ./census { people }
import ./crossings { moves_by_doorways, records_meetings }
import ./figures { Figure, threshold }

// These are the chances of going through a doorway, each time that someone thinks of it.
const leaving_guests = 0.2
const going_back_early = 0.15

pub type Mingling {
  // The seconds until each resident next thinks of moving. It's empty while there are no doorways.
  waits: List<F64> = [],
  rng: Rng,
}

pub fn Mingling.new(take rng: Rng) -> Mingling { Mingling { rng } }

// Returns those who have just crossed.
pub fn Mingling.advance(
  edit self,
  edit block: Block,
  edit figures: [Figure],
  cloth: Cloth,
  seconds: F64,
) -> List<Int> {
  claim loses_nothing(old block, block)
  claim records_meetings(old block, block)
  claim moves_by_doorways(old block, block)
  claim if has_no_queues(old block) { has_no_queues(block) }
  claim before Block.cross(_, _, _, given) { given == cloth }
  claim if not cloth.is_tight() { identical(block, old block) }

  if not cloth.is_tight() {
    for id in 0..@waits.size { figures[id].heading_for = none }
    @waits.clear()
    return []
  }

  for person in people[@waits.size..] {
    @waits.push(person.household().shyness + 1.5 * @rng.float())
  }

  var crossed = List<Int>()
  for id in census.ids {
    room = block.residents[id].room() else continue
    @waits[id] -= seconds
    if figures[id].heading_for is some(side) {
      if figures[id].feet == threshold(room, side) and block.cross(id, side, cloth) is some(to) {
        @step_through(edit figures, id, side, to, block)
        crossed.push(id)
      }
    } else if @waits[id] <= 0.0 {
      @waits[id] = 3.0 + 4.0 * @rng.float()
      figures[id].heading_for = @choose_doorway(block, figures, cloth, id, room)
    }
  }

  crossed
}

fn Mingling.choose_doorway(
  edit self,
  block: Block,
  figures: [Figure],
  cloth: Cloth,
  id: Int,
  room: Room,
) -> Side? {
  side = try @rng.choice(Side.all.filter(way => cloth.doorway(room, way) is not none))
  beyond = try cloth.doorway(room, side)

  // Two households that swapped rooms would never meet, so one of them waits.
  hosts = block.occupants(beyond)
  if hosts.any(host => figures[host].heading_for == side.opposite()) { return none }

  company = block.occupants(room).filter(other => people[other].home != people[id].home)
  is_lonely = people[id].household() == :diner
  if is_lonely and company.any(other => people[other].household() == :diner) { return none }

  chance = if beyond == people[id].home {
    going_back_early
  } else if hosts.is_empty() or (room == people[id].home and company.size > 0) {
    leaving_guests
  } else {
    1.0
  }

  if @rng.chance(chance) { side } else { none }
}

// The two thresholds are far apart on the flat cloth, but hang in the same place.
fn Mingling.step_through(
  edit self,
  edit figures: [Figure],
  id: Int,
  side: Side,
  to: Room,
  block: Block,
) {
  edit figure = figures[id]
  figure.feet = threshold(to, side.opposite())
  figure.heading_for = none

  // Everyone stays a while to get acquainted.
  for occupant in block.occupants(to) { @waits[occupant] = 6.0 + 6.0 * @rng.float() }
}
