// Everything that goes on in the block, from one frame to the next. To follow a frame, start at
// `World.advance`. A function's own claims have to stand at its top, but what's proved from them,
// about many frames or a reload, is in proofs/.
import random { Rng }
import ../rules/block { Block, has_no_queues, loses_nothing, none_start_on_stairs, restores }
import ../rules/friendships { lists }
import ../rules/resident { beats_from_home, longest_way_home }
import ./breeze { Breeze }
import ./census { people }
import ./commotion { Commotion }
import ./crossings { moves_by_doorways, moves_fairly, records_meetings }
import ./drape { Drape }
import ./encounters { Encounter }
import ./figures { Figure }
import ./households { address }
import ./memories { Memories }
import ./mingling { Mingling }
import ./needle { Needle }
import ./news { News }
import ./outings
import ./quest { Quest }
import ./shaft
import ./wishes { Celebration, Wish, Wishes, agree, none_expire, stay_granted }

part proofs/frame, proofs/getting_home, proofs/queuing, proofs/reloading, proofs/timing

pub const beat_seconds = 1.1

// The page counts any longer frame as this long. It's less than a beat, so no beat goes unseen.
pub const longest_frame = 1.0

pub type FrameTime = F64 where 0.0 <= it <= longest_frame

// A slow frame is played out in steps that are no longer than this.
const longest_step = 0.1

// The chance, in each beat, that some household gets carried away.
const eruption_chance = 0.2

pub type World {
  pub readonly block: Block,
  pub needle: Needle,
  pub readonly figures: List<Figure> = figures.at_home(),
  pub readonly commotion: Commotion = Commotion(),
  pub readonly news: News = News(),
  pub readonly found: Set<Encounter> = Set(),
  pub readonly wishes: Wishes,
  pub readonly celebrations: List<Celebration> = [],
  // This is cleared when it comes about.
  pub quest: Quest? = none,
  // A fresh cloth has a higher number than the one that it replaces.
  pub readonly cloth_number: Int,
  mingling: Mingling,
  rng: Rng,
  pub readonly time: F64 = 0.0,
  since_beat: F64 = 0.0,
  breeze: Breeze = Breeze(),
}
  // Everyone in the census is always in the block, and has the same home in every world.
  claim @block.residents.size == people.size and @figures.size == people.size
  claim every id in 0..people.size { @block.residents[id].home == people[id].home }
  claim 0.0 <= @since_beat < beat_seconds
  claim every method { loses_nothing(old @block, @block) }
  claim agree(@wishes, @block.friendships)
  claim every method { stay_granted(old @wishes, @wishes) }

pub fn World.new(seed: Int, cloth_number: Int = 0) -> World {
  claim result.block.friendships.count() == 0
    and result.found.is_empty()
    and result.cloth_number == cloth_number
  claim result.wishes.open == wishes.first_wishes and result.wishes.granted.is_empty()

  block = Block(people.map(person => person.home))
  World {
    needle: Needle(shaft.landing(block.stop)),
    block,
    wishes: Wishes(cloth_number),
    cloth_number,
    mingling: Mingling(random.stream(seed, 0)),
    rng: random.stream(seed, 1),
  }
}

pub fn World.memories(self) -> Memories {
  claim result.cloth_number == @cloth_number
  claim every a: Int {
    every b: Int {
      lists(result.friendships, a, b) == @block.friendships.has(a, b)
    }
  }

  Memories {
    friendships: @block.friendships.history,
    encounters: Encounter.all.filter(it => @found.has(it)),
    cloth_number: @cloth_number,
    granted: @wishes.granted,
  }
}

pub fn World.remember(edit self, memories: Memories) {
  // Nothing that was made on another cloth comes onto this one.
  spec is_same_cloth = memories.cloth_number == old @cloth_number
  claim is_same_cloth or identical(self, old self)
  claim if is_same_cloth { restores(old @block, memories.friendships, @block) }
  claim @block.residents == old @block.residents and @cloth_number == old @cloth_number
  claim if is_same_cloth {
    wishes.recalls(old @wishes, memories.granted, @block.friendships, @wishes)
  }

  if memories.cloth_number != @cloth_number { return }
  @block.restore(memories.friendships)
  @wishes.recall(memories.granted, @block.friendships)
  if @quest is some(:wish(wish)) and not @wishes.open.has(wish) { @quest = none }
  for encounter in memories.encounters {
    if not @found.has(encounter) { @bring_about(encounter) }
  }
}

fn World.bring_about(edit self, encounter: Encounter) {
  @found.add(encounter)
  if @quest == :encounter(encounter) { @quest = none }
}

pub fn World.advance(edit self, seconds: FrameTime) {
  // Only a crossing takes anyone through a wall, or makes a friendship.
  claim moves_fairly(old @block, @block)
  claim records_meetings(old @block, @block)

  // Each crossing is judged by the needle's own cloth, as it is at that moment.
  claim before Block.cross(_, _, _, cloth) {
    last Needle.advance(moved) returned _ and cloth == moved.cloth
  }

  // So is each beat, which is when people start on the stairs.
  claim before Block.beat(_, cloth) {
    last Needle.advance(moved) returned _ and cloth == moved.cloth
  }

  claim if old @needle.phase == :in_shaft { none_start_on_stairs(old @block, @block) }

  // While the needle is out, a frame either empties the queues, or counts toward the beat that
  // will.
  claim @needle.phase == :in_shaft
    or has_no_queues(@block)
    or has_moved_on(old @since_beat, seconds, @since_beat)

  // Since the wishes agree with the friendships, an open one is granted if its homes have met, and
  // otherwise stays open.
  claim none_expire(old @wishes, @wishes)

  // Left alone, the block makes no friendships.
  claim if old @needle.phase == :in_shaft { @block.friendships == old @block.friendships }

  // Whatever outings start, everyone who's away either ends the frame at home, or has its length
  // taken off their limit.
  claim if old @needle.phase == :in_shaft {
    @needle.phase == :in_shaft and every id, was in old @block.residents {
      was.is_home()
        or @block.residents[id].is_home()
        or seconds_from_home(self, id) <= seconds_from_home(old self, id) - seconds + 1e-9
    }
  }

  steps = (seconds / longest_step).ceil().to_int_clamped(0)
  prove steps <= 10 and (steps > 0 or seconds < 1e-12)
  spec var has_beaten = false
  for done in 0..steps {
    invariant keeps_time(
      old @since_beat,
      part_of(seconds, done, steps),
      has_beaten,
      @since_beat,
      done,
    )
    invariant holds_midframe(old self, self, has_beaten)

    proof a_step_keeps_time(old @since_beat, seconds, has_beaten, @since_beat, done, steps)
    spec has_beaten = has_beaten or @since_beat + seconds / F64(steps) >= beat_seconds
    @step(seconds / F64(steps))
  }

  proof a_frame_counts_down(old @since_beat, seconds, has_beaten, @since_beat, steps)
}

fn World.step(edit self, seconds: FrameTime) {
  spec due = old @since_beat + seconds
  claim none_expire(old @wishes, @wishes)
  claim records_meetings(old @block, @block)
  claim if due >= beat_seconds {
    moves_fairly(old @block, @block)
  } else {
    moves_by_doorways(old @block, @block)
  }

  claim @since_beat == if due >= beat_seconds { due - beat_seconds } else { due }
  claim if @needle.phase != :in_shaft and (due >= beat_seconds or has_no_queues(old @block)) {
    has_no_queues(@block)
  }

  claim if old @needle.phase == :in_shaft { none_start_on_stairs(old @block, @block) }
  claim if old @needle.phase == :in_shaft {
    @needle.phase == :in_shaft
      and @block.friendships == old @block.friendships
      and if due >= beat_seconds {
        are_nearer_home(old @block, @block)
      } else {
        @block == old @block
      }
  }

  @time += seconds
  @move_needle(seconds)
  @since_beat += seconds
  if @since_beat >= beat_seconds {
    @since_beat -= beat_seconds
    @beat()
  }

  figures.walk(edit @figures, @block.residents, @needle.position, @since_beat, seconds)
  crossers = @mingling.advance(edit @block, edit @figures, @needle.cloth, seconds)
  prove if due >= beat_seconds { moves_fairly(old @block, @block) }
  granted = @wishes.grant(@block.friendships)
  @celebrate(granted, seconds)
  for id in crossers {
    @enter_room(id)
    @note_encounter(id)
  }

  @news.advance(seconds)
}

fn World.beat(edit self) {
  claim identical(@needle, old @needle) and identical(@since_beat, old @since_beat)
  claim if @needle.cloth.is_sewn() {
    has_no_queues(@block)
  } else {
    are_nearer_home(old @block, @block) and none_start_on_stairs(old @block, @block)
  }

  outdoors = census.ids.filter(id => @block.residents[id].room() is none)
  prove every id, was in @block.residents { was.place is :inside(_) or outdoors.has(id) } by {
    prove census.ids[id] == id
  }

  @block.beat(@needle.cloth)
  for id in outdoors { @enter_room(id) }

  @commotion.beat(@block, @needle.cloth, edit @news)
  someone = @block.residents[@rng.below(people.size)]
  if someone.is_home() and @rng.chance(eruption_chance) { @commotion.erupt(someone.home) }
  if not @needle.cloth.is_sewn() { @start_outings(outdoors) }
}

fn World.celebrate(edit self, granted: [Wish], seconds: F64) {
  claim identical(@block, old @block) and identical(@wishes, old @wishes)
  claim identical(@needle, old @needle) and identical(@since_beat, old @since_beat)

  for edit celebration in @celebrations { celebration.age += seconds }
  @celebrations.retain(celebration => celebration.progress() < 1.0)
  for wish in granted {
    if @quest == :wish(wish) { @quest = none }
    @celebrations.push(Celebration { wish })
    story = "They've met {address(wish.right)} at last, and are being unbearable about it."
    @news.report(wish.left, story, :headline)
  }
}

// This does nothing for someone who's still outdoors.
fn World.enter_room(edit self, id: Int) {
  room = @block.residents[id].room() else return
  figures.make_room(edit @figures, @block, id, room)
  @commotion.arrive(id, room, edit @news)
}

fn World.note_encounter(edit self, id: Int) {
  room = @block.residents[id].room() else return
  for other in @block.occupants(room) {
    if people[other].home == people[id].home { continue }
    encounter = encounters.between(people[id].household(), people[other].household()) else continue
    @news.report(room, encounter.story, if @found.has(encounter) { :notable } else { :headline })
    @bring_about(encounter)
  }
}

// Those who have only just come in stay for a beat, or no frame would ever show them at home.
fn World.start_outings(edit self, were_outdoors: [Int]) {
  claim identical(@needle, old @needle) and identical(@since_beat, old @since_beat)
  claim @block.stop == old @block.stop and @block.friendships == old @block.friendships
  claim every id, was in old @block.residents {
    now = @block.residents[id]
    now == was or (was.is_home() and not were_outdoors.has(id) and now.place == :leaving(was.home))
  }

  if outings.pick_errand(edit @rng) is some((id, shop)) and not were_outdoors.has(id) {
    @block.set_out(id, shop)
  }

  if outings.pick_visit(@block, edit @rng) is some((id, friend)) and not were_outdoors.has(id) {
    @block.set_out(id, people[friend].home)
    story = "{people[id].full_name()} is sneaking out to see {people[friend].full_name()}."
    @news.report(people[id].home, story, :passing)
  }
}

fn World.move_needle(edit self, seconds: F64) {
  before = @needle.cloth.tightness()
  @needle.advance(seconds, shaft.car(@block.stop, @since_beat / beat_seconds))
  @breeze.advance(before, @needle.cloth.tightness(), seconds)
}

pub fn World.drape(self, is_still: Bool) -> Drape {
  Drape(
    @needle.cloth,
    @time,
    if is_still { 0.0 } else { @breeze.height(@needle.cloth.tightness()) },
  )
}
