// Residents go out by themselves, to sneak back to their friends or on errands.
import random { Rng }
import ../rules/block { Block }
import ../rules/grid { Room }
import ./census { people }
import ./households { household_in }

// These are chances in each beat. The first is for each resident who has a friend.
const visit_chance = 0.008
const most_visits = 0.6
const errand_chance = 0.4

const shops: List<Room> =
  grid.rooms.filter(room => household_in(room) is :kitchen | :tailor | :salon | :dance)

// Who's going to see which friend, if anyone is.
pub fn pick_visit(block: Block, edit rng: Rng) -> (Int, Int)? {
  circles = block.friendships.circles
  free = census.ids.filter(id => circles[id].size > 0 and block.residents[id].is_home())
  if not rng.chance(min(most_visits, visit_chance * F64(free.size))) { return none }
  visitor = try rng.choice(free)
  (visitor, try rng.choice(circles[visitor].filter(friend => block.residents[friend].is_home())))
}

// Who's going to which shop, if anyone is. Nobody makes friends on an errand.
pub fn pick_errand(edit rng: Rng) -> (Int, Room)? {
  id = rng.below(people.size)
  has_company = census.living_in(people[id].home).size > 1
  if people[id].body != :adult or not has_company or not rng.chance(errand_chance) { return none }
  (id, try rng.choice(shops))
}
