import ../rules/grid { Room }
import ./doings
import ./households { address }
import ./world { World }

// Finishes a sentence that begins "Kofi is".
pub fn whereabouts(world: World, id: Int) -> Text {
  resident = world.block.residents[id]
  cloth = world.needle.cloth
  goal = if resident.goal == resident.home { "home" } else { "to {address(resident.goal)}" }
  match resident.place {
    :inside(room) => {
      place = if resident.is_home() { "at home" } else { "visiting {address(room)}" }
      is_folded = not cloth.is_flat() and cloth.pleats.any(pleat => pleat.folds(room.column))
      if is_folded { "{place}, snug in a fold" } else { place }
    }
    :leaving(_) | :arriving(_) => if doings.is_sneaking(world, id) {
      "sneaking {goal}"
    } else {
      "on the way {goal}"
    }
    :queuing(_) => "queuing for the elevator {goal}"
    :on_stairs(_) => "taking the stairs {goal}"
    :riding => if cloth.is_sewn() {
      "in the needle, holding on"
    } else {
      "riding the elevator {goal}"
    }
  }
}

// Names those of these homes that have none of their own residents in. A guest can't grant a wish.
pub fn absence(world: World, homes: [Room]) -> Text? {
  empty =
    homes.filter(home => not world.block.residents.any(it => it.home == home and it.is_home()))
  if empty.is_empty() { none } else { "Nobody's in at {empty.map(address).join(" or ")}" }
}
