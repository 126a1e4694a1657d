// Words for claiming that a change to the block is explained by the calls of `Block.cross` that
// were made meanwhile. That function's own claims say when a call gets someone through.
import ../rules/block { Block, are_together }
import ../rules/resident { is_one_move }

// Whether a call of `Block.cross` has brought one of these two into a room with the other.
spec fn have_met(a: Int, b: Int) -> Bool {
  any Block.cross(block, crosser) returned reached {
    reached is not none and (crosser == a or crosser == b) and are_together(block.residents, a, b)
  }
}

// Those who have met are friends now, and nobody else has gained or lost a friend.
pub spec fn records_meetings(before: Block, after: Block) -> Bool {
  every a: Int {
    every b: Int {
      after.friendships.has(a, b) == (before.friendships.has(a, b) or have_met(a, b))
    }
  }
}

// Everyone is as they were, or is in a room that they've crossed into.
pub spec fn moves_by_doorways(before: Block, after: Block) -> Bool {
  after.residents.size == before.residents.size and every id, now in after.residents {
    now == before.residents[id]
      or any Block.cross(_, crosser) returned reached {
        crosser == id and reached is some(room) and now.place == :inside(room)
      }
  }
}

// The same, with a beat. Everyone has made at most one move by the galleries, or else is in a room
// that they've crossed into, or just outside its door.
pub spec fn moves_fairly(before: Block, after: Block) -> Bool {
  after.residents.size == before.residents.size and every id, now in after.residents {
    is_one_move(before.residents[id], now)
      or any Block.cross(_, crosser) returned reached {
        crosser == id
          and reached is some(room)
          and (now.place == :inside(room) or now.place == :leaving(room))
      }
  }
}
