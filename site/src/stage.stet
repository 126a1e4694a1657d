// The canvas, and the loop that draws on it.
import browser
import extra/gestures
import extra/zoomable/buttons
import ./draw/scene { Scene }
import ./life/layout { Point }
import ./play

var pointers = gestures.Pointers.new()

fn animate(canvas: HTMLCanvasElement) {
  var scene = Scene(canvas.get_context("2d") else return)
  play.start(size_of(canvas))
  var last_frame = await Window.next_frame()
  loop {
    scene.draw(play.drape, play.camera)
    now = await Window.next_frame()

    // A hidden tab gets no frames, so a long gap counts as a short one.
    play.advance((now - last_frame).clamp(0.0, 1000.0) / 1000.0, size_of(canvas))
    last_frame = now
  }
}

fn size_of(canvas: HTMLCanvasElement) -> Point {
  Point(F64(canvas.client_width), F64(canvas.client_height))
}

pub view Stage() {
  <div class="stage">
    <canvas
      role="img"
      aria-label="An apartment block, printed on cloth"
      on.mount={await animate(element)}
      on.pointerdown={@pointers.press(event)}
      on.pointermove={if @pointers.move(event) is some(motion) { play.move_camera(motion) }}
      on.pointerup={@pointers.lift(event)}
      on.pointercancel={@pointers.cancel(event)}
      on.wheel.prevent={play.move_camera(gestures.wheel(event, always_zooms: true))}
    ></canvas>
    <buttons.Buttons
      can_zoom_in={play.camera.can_zoom_in()}
      can_zoom_out={play.camera.can_zoom_out()}
      on.zoom={play.zoom(value)}
    />
  </div>
}
