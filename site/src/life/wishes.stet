// The introductions that residents ask for. Each cloth has a fixed order for all its wishes, and
// the first few whose homes haven't met are open. So tabs and reloads agree on those without saving
// them.
import json { Json }
import random
import ../rules/cloth { Cloth, paired_rooms_meet }
import ../rules/friendships { Friendships }
import ../rules/grid { Cell, Room }
import ../rules/knots { Stitch }
import ../rules/pleats { are_far_enough_to_fold }
import ./census { people }

const most_open = 3
const celebration_seconds = 5.0

// Two homes that two knots can join.
pub data Wish { left: Room, right: Room } where left.column + 2 <= right.column

pub Wish is Json

// 5K–5P, 8C–2R and 9A–4T.
pub const first_wishes: List<Wish> = [
  Wish { left: Cell { column: 10, floor: 4 }, right: Cell { column: 14, floor: 4 } },
  Wish { left: Cell { column: 2, floor: 7 }, right: Cell { column: 16, floor: 1 } },
  Wish { left: Cell { column: 0, floor: 8 }, right: Cell { column: 18, floor: 3 } },
]

// Any seam that's tied in just a wish's two homes joins them.
pub proof fn one_seam_joins(wish: Wish, cloth: Cloth) {
  require cloth.stitches.has(Stitch { cell: wish.left, is_tied: true })
  require cloth.stitches.has(Stitch { cell: wish.right, is_tied: true })
  require every stitch in cloth.stitches {
    if stitch.is_tied { stitch.cell == wish.left or stitch.cell == wish.right }
  }

  claim cloth.can_gather()
  claim if cloth.is_tight() { cloth.doorway(wish.left, :right) == wish.right }

  paired_rooms_meet(cloth, wish.left, wish.right)
}

pub fn Wish.homes(self) -> List<Room> { [@left, @right] }

// Whether someone from one of its homes is friends with someone from the other.
pub spec fn is_met(wish: Wish, friendships: Friendships) -> Bool {
  any a in 0..people.size {
    any b in 0..people.size {
      people[a].home == wish.left and people[b].home == wish.right and friendships.has(a, b)
    }
  }
}

fn Wish.has_met(self, friendships: Friendships) -> Bool {
  claim result == is_met(self, friendships)

  for id, person in people {
    if person.home != @left { continue }
    if friendships.circles[id].any(friend => people[friend].home == @right) { return true }
  }

  false
}

pub fn all_wishes() -> List<Wish> {
  claim every wish: Wish { result.has(wish) }

  prove every room: Room { grid.rooms.has(room) } by {
    prove grid.rooms[room.index() - room.floor - room.column / 10] == room
  }

  var wishes = List<Wish>()
  for done, left in grid.rooms {
    for at, right in grid.rooms {
      invariant every wish: Wish {
        is_done = grid.rooms[..done].has(wish.left)
          or (wish.left == left and grid.rooms[..at].has(wish.right))
        if is_done { wishes.has(wish) }
      }

      if left.column < right.column and are_far_enough_to_fold(left, right) {
        wishes.push(Wish { left, right })
      }
    }
  }

  wishes
}

// Changing this order would change the open wishes of every saved cloth.
fn in_order(cloth_number: Int) -> List<Wish> {
  claim every wish: Wish { result.has(wish) }

  var wishes = all_wishes(), rng = random.new(cloth_number)
  rng.shuffle(edit wishes)
  first_wishes + wishes
}

pub type Wishes {
  pub readonly open: List<Wish>,
  // These are in the order that they were granted.
  pub readonly granted: List<Wish> = [],
  cloth_number: Int,
}
  claim @open.size <= most_open and are_different(@open)
  // A granted wish counts once, and stays granted.
  claim are_different(@granted)
  claim every method { stay_granted(old self, self) }

spec fn are_different(wishes: [Wish]) -> Bool {
  every later in 0..wishes.size { not wishes[..later].has(wishes[later]) }
}

pub spec fn stay_granted(before: Wishes, after: Wishes) -> Bool {
  every wish in before.granted { after.granted.has(wish) }
}

// Three wishes are open, or else all that could be.
spec fn are_enough(open: [Wish], friendships: Friendships) -> Bool {
  open.size == 3 or every wish: Wish { open.has(wish) or is_met(wish, friendships) }
}

// The homes of every granted wish have met, and those of no open one have.
pub spec fn agree(wishes: Wishes, friendships: Friendships) -> Bool {
  (every wish in wishes.granted { is_met(wish, friendships) })
    and are_enough(wishes.open, friendships)
    and every wish in wishes.open { not is_met(wish, friendships) }
}

// No wish has expired.
pub spec fn none_expire(before: Wishes, after: Wishes) -> Bool {
  stay_granted(before, after)
    and every wish in before.open { after.open.has(wish) or after.granted.has(wish) }
}

pub fn Wishes.new(cloth_number: Int) -> Wishes { Wishes { open: first_wishes, cloth_number } }

// The homes that this one wished for, and has met.
pub fn Wishes.granted_to(self, home: Room) -> List<Room> {
  @granted
    .filter(wish => wish.left == home or wish.right == home)
    .map(wish => if wish.left == home { wish.right } else { wish.left })
}

// Grants the open wishes whose homes have met, and returns them.
pub fn Wishes.grant(edit self, friendships: Friendships) -> List<Wish> {
  claim every wish: Wish {
    @granted.has(wish)
      == ((old @granted).has(wish) or ((old @open).has(wish) and is_met(wish, friendships)))
  }

  claim every wish in @open { not is_met(wish, friendships) }
  claim none_expire(old self, self)
  claim if are_enough(old @open, friendships) { are_enough(@open, friendships) }

  met = @open.filter(wish => wish.has_met(friendships))
  if not met.is_empty() { @record(met, friendships) }
  met
}

// Takes in the wishes that a save has granted, once its friendships have been restored.
pub fn Wishes.recall(edit self, saved: [Wish], friendships: Friendships) {
  claim recalls(old self, saved, friendships, self)

  // Another tab may have joined two homes before it heard of their wish. But every tab starts with
  // the first wishes, so if one of those wasn't granted, its homes met before there were wishes.
  @record(saved + @open.filter(wish => not first_wishes.has(wish)), friendships)
}

pub spec fn recalls(
  before: Wishes,
  saved: [Wish],
  friendships: Friendships,
  after: Wishes,
) -> Bool {
  every wish: Wish {
    is_due = saved.has(wish) or (before.open.has(wish) and not first_wishes.has(wish))
    after.granted.has(wish) == (before.granted.has(wish) or (is_due and is_met(wish, friendships)))
  }
}

// Grants each of these whose homes have met, and replaces every open wish whose homes have.
fn Wishes.record(edit self, wishes: [Wish], friendships: Friendships) {
  claim every wish: Wish {
    @granted.has(wish)
      == ((old @granted).has(wish) or (wishes.has(wish) and is_met(wish, friendships)))
  }

  claim every wish in @open { not is_met(wish, friendships) }
  claim every wish in old @open { is_met(wish, friendships) or @open.has(wish) }
  claim if are_enough(old @open, friendships) { are_enough(@open, friendships) }

  var known = Set.of(@granted)
  for at, wish in wishes {
    invariant every other: Wish { known.has(other) == @granted.has(other) }
    invariant every other: Wish {
      @granted.has(other)
        == ((old @granted).has(other) or (wishes[..at].has(other) and is_met(other, friendships)))
    }

    if known.has(wish) or not wish.has_met(friendships) { continue }
    known.add(wish)
    @granted.push(wish)
  }

  if @open.any(wish => wish.has_met(friendships)) {
    @open.retain(wish => not wish.has_met(friendships))
    top_up(edit @open, in_order(@cloth_number), friendships)
  }
}

fn top_up(edit open: List<Wish>, wishes: [Wish], friendships: Friendships) {
  proved require open.size <= most_open and are_different(open)
  claim open.size <= most_open and are_different(open)
  claim every wish in old open { open.has(wish) }
  claim every wish in open { (old open).has(wish) or not is_met(wish, friendships) }
  claim open.size == most_open
    or every wish in wishes { open.has(wish) or is_met(wish, friendships) }

  for wish in wishes {
    if open.size == most_open { return }
    if not open.has(wish) and not wish.has_met(friendships) { open.push(wish) }
  }
}

// A wish that was granted `age` seconds ago.
pub data Celebration { wish: Wish, age: F64 = 0.0 }

// It's over once this reaches 1.
pub fn Celebration.progress(self) -> F64 { @age / celebration_seconds }
