// What the block remembers after the page is closed. Everyone starts the next visit at home.
import json { Json }
import ./encounters { Encounter }
import ./wishes { Wish }

pub data Memories {
  friendships: List<(Int, Int)> = [],
  encounters: List<Encounter> = [],
  // How many times a fresh cloth had been cut before these were made.
  cuts: Int = 0,
  granted: List<Wish> = [],
}

pub Memories is Json

// A save as any version of the page may have written it.
data AnySave is Json {
  friendships: List<(Int, Int)> = [],
  encounters: List<Text> = [],
  cuts: Int = 0,
  granted: List<json.Tree> = [],
}

// An encounter or a wish that this version lacks is passed over, so that it can't cost anyone their
// friends.
pub fn parse(text: Str) -> Memories? {
  if json.try_decode<Memories>(text) is some(memories) { return memories }
  save = try json.try_decode<AnySave>(text)
  Memories {
    friendships: save.friendships,
    encounters: save.encounters.filter_map(name => Encounter.from_name(name)),
    cuts: save.cuts,
    granted: save.granted.filter_map(wish => json.try_decode<Wish>(json.encode(wish))),
  }
}

// Two tabs may both be making friends, so a save adds to what's there.
pub fn Memories.merge(edit self, other: Memories) {
  claim every pair in old @friendships { @friendships.has(pair) }
  claim if other.cuts >= old @cuts {
    every pair in other.friendships { @friendships.has(pair) }
  }

  claim every pair in @friendships { (old @friendships).has(pair) or other.friendships.has(pair) }

  // Nor does it take anything out of the sample book.
  claim every found in old @encounters { @encounters.has(found) }
  claim if other.cuts >= old @cuts {
    every found in other.encounters { @encounters.has(found) }
  }

  // It keeps every granted wish, and invents none.
  claim every wish: Wish {
    @granted.has(wish)
      == ((old @granted).has(wish) or (other.cuts >= old @cuts and other.granted.has(wish)))
  }

  // What was forgotten for a fresh cloth stays forgotten, and every tab can tell that it was.
  claim if other.cuts < old @cuts { self == old self }
  claim @cuts == max(old @cuts, other.cuts)

  if other.cuts < @cuts { return }
  @cuts = other.cuts
  known = Set.of(@friendships)
  @friendships.extend(other.friendships.filter(pair => not known.has(pair)))
  for encounter in other.encounters {
    if not @encounters.has(encounter) { @encounters.push(encounter) }
  }

  counted = Set.of(@granted)
  @granted.extend(other.granted.filter(wish => not counted.has(wish)))
}

pub proof fn a_save_reads_back(memories: Memories) {
  claim parse(json.encode(memories)) == memories
}
