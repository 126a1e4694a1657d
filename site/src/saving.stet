// Keeps the world's memories in the browser's storage, which every tab shares.
//
// The page reads the save as it opens, and whenever it finds that another tab has changed it. It
// looks for such a change before each write, and as it's hidden, shown or left.
//
// It writes when there's something new to remember, when the save that it has read lacks something,
// and when a fresh cloth is cut. After a write fails, it also tries as it's hidden, shown or left.
//
// The cloth with the higher number wins, in the save and on the page, and takes nothing from the
// other. With the same number, each gains what the other has. `Memories.merge` and `World.remember`
// have the claims for that.
import storage
import ./life/memories { Memories }
import ./play

live saved =
  storage.slot("memories", Memories {}, from_text: memories.parse, on.outside_change: catch_up())

// On one cloth, none of these three ever falls. So their sum changes just when there's something
// new to remember, and it's far cheaper to watch in every frame than the memories are.
live memory_count =
  play.world.block.friendships.count() + play.world.found.size + play.world.wishes.granted.size

// Takes in what an earlier visit or another tab has saved, which may be on another cloth.
pub fn catch_up() {
  memories = @saved.found else return
  if memories.cloth_number > play.world.cloth_number { play.replace_world(memories.cloth_number) }
  play.remember(memories)

  // The storage has no lock, so another tab may have written over this cloth's save before it heard
  // of it. And one that's been open since before there were wishes leaves them out.
  if memories.lags_behind(play.world.memories()) { save() }
}

fn save() {
  memories = play.world.memories()
  @saved.change(it => it.merge(memories))
}

task save_new_memories {
  restart on @memory_count

  if @memory_count > 0 { save() }
}

// Each failure brings up a notice, so a failed save isn't tried again on a timer. Leaving is also
// the last chance to notice a save that has been written over.
task check_on_leaving {
  loop {
    await Window.wait_for(["visibilitychange", "pagehide"])
    if @saved.has_failed { save() } else { @saved.read_again() }
  }
}

pub fn cut_fresh_cloth() {
  // This tab may not have heard of the latest cloth.
  @saved.read_again()
  play.replace_world(max(play.world.cloth_number, @saved.value.cloth_number).saturating_add(1))
  @saved.set(play.world.memories())
}
