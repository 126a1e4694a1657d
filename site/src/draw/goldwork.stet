// The gold of a granted wish: a burst of sequins, and the embroidery that stays.
import browser
import math { tau }
import ../life/camera { Camera }
import ../life/drape { Drape }
import ../life/layout { Point, headroom, middle, room_height, room_width }
import ../life/reasons { title }
import ../life/wishes { Celebration }
import ./dyes { bullion, cream, ink, scarlet }
import ./labels
import ./motifs
import ./tools { Pen, box, dot, fill, line, placed }

const thread_shade = "#a86a08"

// Hangs a valance in a room whose top left corner is at the origin, and trims its gallery. The
// gold is on a dark ground, or it would be lost on a yellow wall.
pub fn embroider(pen: Pen) {
  fill(pen, ink, "M0 0H120V16Q100 35 80 18Q60 37 40 18Q20 35 0 16Z")
  for (x, scale) in [(20.0, 1.0), (60.0, 1.1), (100.0, 1.0)] {
    placed(pen, x, 12.0, scale, () => draw_rosette(pen))
  }

  line(pen, bullion, 3.5, "M40 3V14M80 3V14")
  box(pen, bullion, 1.0, headroom + 2.0, room_width - 2.0, room_height - headroom - 4.0)
  for x in 2..116 by 4 { line(pen, thread_shade, 0.7, "M{x} 98l3-10") }
}

fn draw_rosette(pen: Pen) {
  for _ in 0..8 {
    fill(pen, bullion, "M0 0Q7-8 0-12Q-7-8 0 0Z")
    line(pen, thread_shade, 0.5, "M0-3V-9")
    pen.rotate(tau / 8.0)
  }

  dot(pen, scarlet, 0.0, 0.0, 2.5)
}

// If `is_still`, the sequins fade where they are.
pub fn draw_sequins(pen: Pen, drape: Drape, celebration: Celebration, is_still: Bool) {
  flight = if is_still { 0.7 } else { 1.0 - (1.0 - celebration.progress()).powi(4) }
  pen.global_alpha = min(1.0, 3.0 * (1.0 - celebration.progress()))
  for home in celebration.wish.homes() {
    for i in 0..24 {
      angle = tau * F64(i) / 24.0 + 0.5 * flight
      at = drape.place(middle(home))
        + Point(angle.cos(), angle.sin()) * (50.0 + flight * (60.0 + 35.0 * F64(i % 3)))
      placed(pen, at.x, at.y, 1.3 - 0.25 * F64(i % 3), () => {
        pen.rotate(3.0 * angle)
        line(pen, ink, 4.0, motifs.outline(:stars))
        fill(pen, if i % 4 == 0 { cream } else { bullion }, motifs.outline(:stars))
      })
    }
  }

  pen.global_alpha = 1.0
}

// These are in the screen's pixels, so they're seen even if the homes aren't.
pub fn draw_banners(pen: Pen, camera: Camera, celebrations: [Celebration]) {
  for i, celebration in celebrations {
    at = Point(camera.size.x / 2.0, 76.0 + 36.0 * F64(i))
    labels.draw(pen, "✦ Wish granted: {title(celebration.wish)} ✦", at, camera.size.x, dye: bullion)
  }
}
