// The page's state, and the ways to change it.
import extra/gestures { Motion }
import ./life/camera { Camera }
import ./life/chalk { Chalk }
import ./life/hand { Grip, Hand, grip_at }
import ./life/layout { Point, is_in_building, middle, nearest_cell }
import ./life/memories { Memories }
import ./life/pace { Pace }
import ./life/quest { Quest }
import ./life/world { FrameTime, World }
import ./rules/grid { Room, Step }

pub var world = new_world(0)
pub var camera = Camera(Point(1200.0, 600.0))

// The pointer that has hold of the needle or the tassel.
pub var hand: Hand? = none

// The home whose card is open.
pub var card_home: Room? = none

// For someone who prefers reduced motion, there's no breeze and the camera doesn't move by itself.
var is_still = false

pub var pace = Pace {}

pub live drape = @world.drape(@is_still or @pace.is_coarse())
pub live chalk = Chalk(@world)
pub live would_open_doorways = not @chalk.marks.is_empty()
pub live is_pulling = @world.needle.effort > 0.0

fn new_world(cloth_number: Int) -> World {
  World(Random.below(1_000_000), cloth_number: cloth_number)
}

// Only this file can change the world, so saving.stet does that by these two.
pub fn replace_world(cloth_number: Int) {
  @hand = none
  @world = new_world(cloth_number)
}

pub fn remember(memories: Memories) { @world.remember(memories) }

// The cable doesn't slip while there's any sign that someone is there.
pub fn attend() { @world.needle.attend() }

task notice_input {
  loop {
    _ = await Window.wait_for_input(takes_escape: false)
    attend()
  }
}

task notice_hiding {
  loop {
    await Window.wait_for(["visibilitychange"])
    @pace.was_hidden = true
  }
}

pub fn start(size: Point, prefers_stillness: Bool) {
  @camera = Camera(size)
  @is_still = prefers_stillness
}

pub fn advance(seconds: FrameTime, size: Point) {
  @pace.note_frame(seconds)
  @camera.size = size
  if @hand is some(hand) {
    if hand.scrolling(size) is some(speed) {
      @camera.follow(Motion { x: 0.0, y: 0.0, dx: speed.x * seconds, dy: speed.y * seconds })
    }

    hand.work(edit @world.needle, @camera)
  }

  @world.advance(seconds)
  @camera.watch(@world.needle.cloth, @is_still)
  if not @is_pulling { @camera.end_close_up() }
  @camera.advance(seconds)
}

pub fn move_camera(motion: Motion) { @camera.follow(motion) }

pub fn zoom(scale: F64) {
  move_camera(Motion { x: @camera.size.x / 2.0, y: @camera.size.y / 2.0, scale })
}

pub fn room_under(pixel: Point) -> Room? {
  point = try @drape.point_at(@camera.from_screen(pixel))
  if is_in_building(point) { Room.of(nearest_cell(point)) } else { none }
}

// With no home, the card closes.
pub fn show_card(home: Room?) { @card_home = home }
pub fn close_card() { @card_home = none }

// Choosing what's already chosen clears it.
pub fn choose_quest(quest: Quest) {
  @world.quest = if @world.quest == quest { none } else { quest }
}

pub fn clear_quest() { @world.quest = none }

// Moving the view under a hand that holds the needle would steer it.
pub fn go_to(room: Room) {
  if @hand is none { @camera.show(@drape.place(middle(room))) }
}

// Moves the card on to the next home, or opens it next to the needle.
pub fn look(across: Step, up: Step) {
  room = (@card_home else nearest_cell(@world.needle.position)).next_room(across, up)
  show_card(room)
  @camera.show(@drape.place(middle(room)))
}

pub fn grip_under(pixel: Point) -> Grip? { grip_at(pixel, @world.needle, @drape, @camera) }

// Returns false if there's nothing there to take hold of.
pub fn grab(pointer: Int, at: Point) -> Bool {
  grip = grip_under(at) else return false
  @hand = Hand { grip, pointer, start: at, at }
  true
}

pub fn drag(pointer: Int, to: Point) {
  if edit @hand is some(hand) and hand.pointer == pointer {
    hand.move(to)
    hand.work(edit @world.needle, @camera)
  }
}

pub fn release(is_canceled: Bool) {
  held = @hand.take() else return
  held.release(edit @world.needle, is_canceled)
  if held.is_tapping_home() and not is_canceled { show_card(room_under(held.at)) }
}

pub fn nudge(across: F64, down: F64) {
  @world.needle.nudge(across, down)
  if @world.needle.phase is :steered(goal) { @camera.show(goal) }
}

pub fn tie() { @world.needle.put_down() }

pub fn pull_or_let_go() {
  @hand = none
  if @is_pulling { @world.needle.let_go() } else { @world.needle.pull(1.0) }
}

pub fn unpick() {
  @hand = none
  @world.needle.rewind()
}
