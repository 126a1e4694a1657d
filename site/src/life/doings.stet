// What each resident is seen to be doing.
import ./census { Pastime, people }
import ./crazes { own_craze }
import ./world { World }

// This is none for someone who's walking.
pub fn pastime(world: World, id: Int) -> Pastime? {
  if world.figures[id].is_walking { return none }
  person = people[id]
  resident = world.block.residents[id]
  room = resident.room() else return :gaze
  if world.commotion.outbreaks.get(room) is some(outbreak) {
    if not resident.is_home() or outbreak.craze != own_craze(person.household()) {
      return outbreak.craze.pastime
    }
  }

  if resident.is_home() or person.body.is_animal() { person.pastime } else { :argue }
}

// Whether a resident is on the way to a friend's home.
pub fn is_sneaking(world: World, id: Int) -> Bool {
  resident = world.block.residents[id]
  resident.room() is none
    and world.block.friendships.circles[id].any(friend => people[friend].home == resident.goal)
}
