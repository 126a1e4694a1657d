// Draws one frame.
import browser
import ../life/camera { Camera }
import ../life/drape { Drape, strip_count }
import ../life/layout { Point }
import ./fabric
import ./print { Print }
import ./tools { Pen, placed }

pub type Scene { pen: Pen, print: Print }

pub fn Scene.new(pen: Pen) -> Scene { Scene { pen, print: Print() } }

pub fn Scene.draw(edit self, drape: Drape, camera: Camera) {
  @clear(camera.size)
  origin = camera.to_screen(Point {})
  placed(@pen, origin.x, origin.y, camera.scale(), () => {
    @draw_layer(drape, camera, is_folded: true)
    @draw_layer(drape, camera, is_folded: false)
  })
}

// Also fits the canvas's pixels to the screen's.
fn Scene.clear(self, size: Point) {
  ratio = min(window.device_pixel_ratio, 2.0)
  canvas = @pen.canvas
  (width, height) = ((size.x * ratio).to_int_clamped(1), (size.y * ratio).to_int_clamped(1))
  if canvas.width != width or canvas.height != height {
    canvas.width = width
    canvas.height = height
  }

  @pen.reset_transform()
  @pen.clear_rect(0, 0, width, height)
  @pen.scale(ratio, ratio)
  @pen.line_cap = :round
  @pen.line_join = :round
  @pen.image_smoothing_quality = :medium
}

// The folds are one layer, and the cloth that stays in front of them is another.
fn Scene.draw_layer(self, drape: Drape, camera: Camera, is_folded: Bool) {
  strips = List.filled_by(strip_count, i => i).filter(strip => drape.is_folded(strip) == is_folded)
  for strip in strips.sorted_by(strip => -drape.depth(strip)) {
    fabric.draw_strip(@pen, @print, drape, strip, 1.0 / camera.scale())
  }
}
