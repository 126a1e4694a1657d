// What the block remembers after the page is closed. Everyone starts the next visit at home.
import json { Json }
import ./encounters { Encounter }
import ./wishes { Wish }

pub data Memories {
  friendships: List<(Int, Int)> = [],
  encounters: List<Encounter> = [],
  // The cloth that these were made on. The first is 0, and of two cloths the higher is the newer.
  cloth_number: Int = 0,
  granted: List<Wish> = [],
}

// Saves have always had the number under this key.
pub Memories is Json { cloth_number as "cuts" }

// A save as any version of the page may have written it.
data AnySave {
  friendships: List<(Int, Int)> = [],
  encounters: List<Text> = [],
  cloth_number: Int = 0,
  granted: List<json.Tree> = [],
}

AnySave is Json { cloth_number as "cuts" }

// An encounter or a wish that this version lacks is passed over, so that it can't cost anyone their
// friends.
pub fn parse(text: Str) -> Memories? {
  if json.try_decode<Memories>(text) is some(memories) { return memories }
  save = try json.try_decode<AnySave>(text)
  Memories {
    friendships: save.friendships,
    encounters: save.encounters.filter_map(name => Encounter.from_name(name)),
    cloth_number: save.cloth_number,
    granted: save.granted.filter_map(wish => json.try_decode<Wish>(json.encode(wish))),
  }
}

// Two tabs may both be making friends, so a save adds to what's there from the same cloth.
pub fn Memories.merge(edit self, other: Memories) {
  // Of two cloths, all that's left is the newer one, whichever of them is saved last.
  claim if other.cloth_number < old @cloth_number { self == old self }
  claim if other.cloth_number > old @cloth_number { self == other }
  claim @cloth_number == max(old @cloth_number, other.cloth_number)

  // Of one cloth, it keeps every friendship, encounter and granted wish, and invents none.
  spec is_same_cloth = other.cloth_number == old @cloth_number
  claim if is_same_cloth {
    every pair: (Int, Int) {
      @friendships.has(pair) == ((old @friendships).has(pair) or other.friendships.has(pair))
    }
  }

  claim if is_same_cloth {
    every found: Encounter {
      @encounters.has(found) == ((old @encounters).has(found) or other.encounters.has(found))
    }
  }

  claim if is_same_cloth {
    every wish: Wish {
      @granted.has(wish) == ((old @granted).has(wish) or other.granted.has(wish))
    }
  }

  if other.cloth_number != @cloth_number {
    if other.cloth_number > @cloth_number { self = other }
    return
  }

  add_missing(edit @friendships, other.friendships)
  add_missing(edit @encounters, other.encounters)
  add_missing(edit @granted, other.granted)
}

fn add_missing<T: Key + Copy + Owned>(edit items: List<T>, others: [T]) {
  known = Set.of(items)
  items.extend(others.filter(item => not known.has(item)))
}

// Whether saving `other` would change these.
pub fn Memories.lags_behind(self, other: Memories) -> Bool {
  var merged = copy self
  merged.merge(other)
  merged != self
}

pub proof fn a_save_reads_back(memories: Memories) {
  claim parse(json.encode(memories)) == memories
}
