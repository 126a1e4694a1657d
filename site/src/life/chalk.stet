// What the tailor's chalk shows: what a pull would do, and the homes that are being looked for.
import ../rules/grid { Room }
import ../rules/knots { Clash }
import ../rules/pleats { Pleat }
import ./encounters { Encounter }
import ./households { address, household_in }
import ./quest { Ring }
import ./world { World }

// Two homes that would share a doorway.
pub data Mark { left: Room, right: Room, is_wish: Bool, new_encounter: Encounter? }

pub data Chalk { pleats: List<Pleat>, marks: List<Mark>, clashes: List<Clash>, rings: List<Ring> }

pub fn Chalk.new(world: World) -> Chalk {
  claim result.marks.map(it => (it.left, it.right)) == world.needle.forecast().doorways()

  forecast = world.needle.forecast()
  Chalk {
    pleats: forecast.pleats,
    marks: forecast.doorways().map(((left, right)) => mark(left, right, world)),
    clashes: knots.clashes(world.needle.seam()),
    rings: world.quest.map(quest => quest.rings(world.needle.seam())) else [],
  }
}

fn mark(left: Room, right: Room, world: World) -> Mark {
  encounter = encounters.between(household_in(left), household_in(right))
  Mark {
    left,
    right,
    is_wish: world.wishes.open.any(wish => wish.left == left and wish.right == right),
    new_encounter: if encounter is some(it) and not world.found.has(it) { it } else { none },
  }
}

pub fn Chalk.summary(self) -> Text {
  doorways = @marks.size.with_noun("doorway", "doorways")
  wishes = @marks.count(it => it.is_wish).with_noun("wish", "wishes")
  different = Set.of(@marks.filter_map(it => it.new_encounter))
  "{doorways}, {wishes} and {different.size.with_noun("new encounter", "new encounters")}"
}

// Names the latest two knots that are too close. Any others are only tagged on the cloth.
pub fn Chalk.warning(self) -> Text? {
  clash = try @clashes.first()
  undone = address(clash.undone)
  "{undone} and {address(clash.held)} are too close: {undone} came undone."
}
