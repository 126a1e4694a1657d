// The canvas, and the loop that draws on it.
import browser
import extra/gestures
import extra/zoomable/buttons
import ./card { HomeCard }
import ./draw/scene { Attention, Scene }
import ./finder { Finder }
import ./life/layout { Point }
import ./life/world { longest_frame }
import ./play
import ./saving
import ./slate { Slate }

// The pointers that are panning and zooming.
var pointers = gestures.Pointers.new()
var hover: Point? = none

live hovered_room = if @hover is some(pixel) { play.room_under(pixel) } else { none }
live can_grab = @hover is some(pixel) and play.grip_under(pixel) is not none

fn animate(canvas: HTMLCanvasElement) {
  is_still = window.match_media("(prefers-reduced-motion: reduce)").matches
  var scene = Scene(canvas.get_context("2d") else return, is_still)
  saving.catch_up()
  play.start(size_of(canvas), is_still)
  var last_frame = await Window.next_frame()
  loop {
    attention = Attention {
      hand: play.hand,
      card_home: play.card_home,
      hovered: @hovered_room,
      chalk: play.chalk,
    }

    scene.is_coarse = play.pace.is_coarse()
    scene.draw(play.world, play.drape, play.camera, attention)
    now = await Window.next_frame()

    // A hidden tab gets no frames, so a long gap counts as a short one.
    play.advance(((now - last_frame) / 1000.0).clamp(0.0, longest_frame), size_of(canvas))
    last_frame = now
  }
}

fn size_of(canvas: HTMLCanvasElement) -> Point {
  Point(F64(canvas.client_width), F64(canvas.client_height))
}

fn press(event: PointerEvent) {
  if event.button != 0 or play.hand is not none { return }
  has_grabbed = @pointers.count() == 0 and play.grab(event.id, Point(event.x, event.y))
  if not has_grabbed { @pointers.press(event) }
}

fn move(event: PointerEvent) {
  @hover = if event.touch { none } else { Point(event.x, event.y) }
  play.drag(event.id, Point(event.x, event.y))
  if @pointers.move(event) is some(motion) { play.move_camera(motion) }
}

fn lift(event: PointerEvent) {
  if play.hand?.pointer == event.id { play.release(is_canceled: false) }
  if @pointers.lift(event) { play.show_card(play.room_under(Point(event.x, event.y))) }
}

fn cancel(event: PointerEvent) {
  if play.hand?.pointer == event.id { play.release(is_canceled: true) }
  @pointers.cancel(event)
}

// A button that's let go in another window is never reported.
task release_on_blur {
  loop {
    await Window.wait_for(["blur"])
    play.release(is_canceled: true)
  }
}

pub view Stage() {
  <div class="stage">
    <canvas
      role="img"
      aria-label="An apartment block, printed on cloth"
      on.mount={await animate(element)}
      class.can-grab={@can_grab}
      class.grabbing={play.hand is not none}
      on.pointerdown={press(event)}
      on.pointermove={move(event)}
      on.pointerup={lift(event)}
      on.pointercancel={cancel(event)}
      // The browser would make a click of a tap, which could land on the card that it has opened.
      on.touchend.prevent={}
      // It also moves a tap to a button nearby, unless what's under the finger takes a mouse.
      on.mousedown={}
      on.pointerleave={@hover = none}
      on.wheel.prevent={play.move_camera(gestures.wheel(event, always_zooms: true))}
    ></canvas>
    <Slate/>
    if play.world.quest is some(quest) { <Finder quest={quest}/> }
    if play.card_home is some(room) { <HomeCard room={room}/> }
    <buttons.Buttons
      can_zoom_in={play.camera.can_zoom_in()}
      can_zoom_out={play.camera.can_zoom_out()}
      on.zoom={play.zoom(value)}
    />
  </div>
}
