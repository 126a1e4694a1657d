// The introductions that residents ask for. Each cloth has a fixed order for all its wishes, and
// the first few whose homes haven't met are open. So tabs and reloads agree on those without saving
// them.
import json { Json }
import random
import ../rules/friendships { Friendships }
import ../rules/grid { Cell, Room }
import ./census { people }

const most_open = 3
const celebration_seconds = 5.0

// Two homes that two knots can join.
pub data Wish { left: Room, right: Room } where left.column + 2 <= right.column

pub Wish is Json

// 5K–5P, 8C–2R and 9A–4T.
pub const first_wishes: List<Wish> = [
  Wish { left: Cell { column: 10, floor: 4 }, right: Cell { column: 14, floor: 4 } },
  Wish { left: Cell { column: 2, floor: 7 }, right: Cell { column: 16, floor: 1 } },
  Wish { left: Cell { column: 0, floor: 8 }, right: Cell { column: 18, floor: 3 } },
]

pub fn Wish.homes(self) -> List<Room> { [@left, @right] }

// Whether someone from one of its homes is friends with someone from the other.
pub fn Wish.has_met(self, friendships: Friendships) -> Bool {
  for id, person in people {
    if person.home != @left { continue }
    if friendships.circles[id].any(friend => people[friend].home == @right) { return true }
  }

  false
}

pub fn all_wishes() -> List<Wish> {
  var wishes = List<Wish>()
  for left in grid.rooms {
    for right in grid.rooms {
      if left.column + 2 <= right.column { wishes.push(Wish { left, right }) }
    }
  }

  wishes
}

// Changing this order would change the open wishes of every saved cloth.
fn in_order(cuts: Int) -> List<Wish> {
  var wishes = all_wishes(), rng = random.new(cuts)
  rng.shuffle(edit wishes)
  first_wishes + wishes
}

pub type Wishes {
  pub readonly open: List<Wish>,
  // These are in the order that they were granted.
  pub readonly granted: List<Wish> = [],
  cuts: Int,
}

// `cuts` is the cloth's number.
pub fn Wishes.new(cuts: Int) -> Wishes { Wishes { open: first_wishes, cuts } }

// The homes that this one wished for, and has met.
pub fn Wishes.granted_to(self, home: Room) -> List<Room> {
  @granted.filter(wish => wish.left == home or wish.right == home)
    .map(wish => if wish.left == home { wish.right } else { wish.left })
}

// Grants the open wishes whose homes have met, and returns them.
pub fn Wishes.grant(edit self, friendships: Friendships) -> List<Wish> {
  met = @open.filter(wish => wish.has_met(friendships))
  if not met.is_empty() { @record(met, friendships) }
  met
}

// Takes in the wishes that a save has granted, once its friendships have been restored.
pub fn Wishes.recall(edit self, saved: [Wish], friendships: Friendships) {
  // Another tab may have joined two homes before it heard of their wish. But every tab starts with
  // the first wishes, so if one of those wasn't granted, its homes met before there were wishes.
  @record(saved + @open.filter(wish => not first_wishes.has(wish)), friendships)
}

// Grants each of these whose homes have met, and replaces every open wish whose homes have.
fn Wishes.record(edit self, wishes: [Wish], friendships: Friendships) {
  var known = Set.of(@granted)
  for wish in wishes {
    if known.has(wish) or not wish.has_met(friendships) { continue }
    known.add(wish)
    @granted.push(wish)
  }

  if @open.any(wish => wish.has_met(friendships)) {
    @open = first_unmet(@open + in_order(@cuts), friendships)
  }
}

fn first_unmet(wishes: [Wish], friendships: Friendships) -> List<Wish> {
  var unmet = List<Wish>()
  for wish in wishes {
    if not unmet.has(wish) and not wish.has_met(friendships) { unmet.push(wish) }
    if unmet.size == most_open { return unmet }
  }

  unmet
}

// A wish that was granted `age` seconds ago.
pub data Celebration { wish: Wish, age: F64 = 0.0 }

// It's over once this reaches 1.
pub fn Celebration.progress(self) -> F64 { @age / celebration_seconds }
