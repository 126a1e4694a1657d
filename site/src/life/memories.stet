// What the block remembers after the page is closed. Everyone starts the next visit at home.
import json { Json }
import ./encounters { Encounter }

pub data Memories { friendships: List<(Int, Int)> = [], encounters: List<Encounter> = [] }
pub Memories is Json

// Two tabs may both be making friends, so a save adds to what's there.
pub fn Memories.merge(edit self, other: Memories) {
  claim every pair in old @friendships { @friendships.has(pair) }
  claim every pair in other.friendships { @friendships.has(pair) }
  claim every pair in @friendships { (old @friendships).has(pair) or other.friendships.has(pair) }

  known = Set.of(@friendships)
  @friendships.extend(other.friendships.filter(pair => not known.has(pair)))
  for encounter in other.encounters {
    if not @encounters.has(encounter) { @encounters.push(encounter) }
  }
}

pub proof fn a_save_reads_back(memories: Memories) {
  claim json.try_decode<Memories>(json.encode(memories)) == memories
}
