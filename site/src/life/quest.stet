// The wish or the encounter that has been chosen, and the homes that the chalk rings for it.
import ../rules/grid { Room }
import ../rules/knots { Stitch }
import ../rules/pleats { are_far_enough_to_fold }
import ./encounters { Encounter }
import ./households { household_in }
import ./wishes { Wish }

pub type Quest = wish(Wish) | encounter(Encounter)

// An encounter's second kind of home has dashed rings.
pub data Ring { home: Room, is_dashed: Bool = false }

pub fn Quest.rings(self, seam: [Stitch]) -> List<Ring> {
  match self {
    :wish(wish) => wish.homes().map(home => Ring { home })
    :encounter(encounter) => homes_for(encounter, seam)
      .map(home => Ring { home, is_dashed: household_in(home) != encounter.first })
  }
}

fn homes_for(encounter: Encounter, seam: [Stitch]) -> List<Room> {
  homes = grid.rooms.filter(room => [encounter.first, encounter.second].has(household_in(room)))
  tied = seam.filter(it => it.is_tied).filter_map(it => homes.first_where(home => home == it.cell))
  undone = knots.clashes(seam).map(clash => clash.undone)
  knot = (tied.first_where(home => not undone.has(home)) else tied.first()) else return homes
  homes.filter(home => home == knot or are_partners(knot, home, encounter))
}

fn are_partners(a: Room, b: Room, encounter: Encounter) -> Bool {
  are_far_enough_to_fold(a, b) and encounters.between(household_in(a), household_in(b)) == encounter
}
