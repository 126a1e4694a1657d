// Draws one frame.
import browser
import ../life/camera { Camera }
import ../life/chalk { Chalk }
import ../life/drape { Drape }
import ../life/hand { Hand, tassel }
import ../life/households { name_plate }
import ../life/layout { Point, eyelet }
import ../life/picture { Picture }
import ../life/world { World }
import ../rules/grid { Room }
import ./artwork { Artwork }
import ./cable
import ./car
import ./chalkwork
import ./dyes
import ./fabric
import ./goldwork
import ./labels
import ./seams
import ./threads
import ./tools { Pen, placed }

// What the person is holding and looking at.
pub data Attention { hand: Hand?, card_home: Room?, hovered: Room?, chalk: Chalk }

pub type Scene {
  pen: Pen,
  artwork: Artwork,
  // Whether to give up some smoothness for speed.
  pub is_coarse: Bool = false,
  // Whether the person prefers reduced motion.
  is_still: Bool,
}

pub fn Scene.new(pen: Pen, is_still: Bool) -> Scene {
  Scene { pen, artwork: Artwork(doll_painter: :gpu), is_still }
}

pub fn Scene.draw(edit self, world: World, drape: Drape, camera: Camera, attention: Attention) {
  // After a graphics reset, a slow GPU would take seconds to draw the dolls' many small sheets.
  if @artwork.is_wiped() and not @is_canvas_lost() { @artwork = Artwork(doll_painter: :cpu) }
  @artwork.update(world)
  @clear(camera.size)
  picture = Picture(world.figures, world.needle.cloth, drape)
  origin = camera.to_screen(Point {})
  placed(@pen, origin.x, origin.y, camera.scale(), () => {
    @draw_folds(world, drape, camera, picture)
    @draw_front(world, drape, camera, picture, attention.chalk)
    if world.news.current is some(story) and drape.shows(story.room) {
      cable.frame(@pen, drape, story.room, dyes.gold)
    }

    chalkwork.draw(@pen, drape, attention.chalk, world.needle.cloth.tightness())
    for celebration in world.celebrations {
      goldwork.draw_sequins(@pen, drape, celebration, @is_still)
    }

    if attention.card_home is some(room) { threads.draw(@pen, world, drape, room) }
    cable.draw_end(@pen, world.needle.cloth, drape, car.eye(world.needle, drape))
    car.draw(@pen, world.needle, drape, () => @artwork.troupe.draw_faces(@pen, picture.riders))
    seams.draw_faces(@pen, @artwork.troupe, picture)
  })

  goldwork.draw_banners(@pen, camera, world.celebrations)
  @draw_prompts(world, drape, camera, attention.hand)
  if attention.hovered is some(room) and attention.hand?.grip != :tassel {
    at = camera.to_screen(drape.place(eyelet(room) - Point(0.0, 28.0)))
    labels.draw(@pen, name_plate(room), at - Point(0.0, 16.0), camera.size.x)
  }
}

// After a reset, it takes the browser a moment to give the canvas back. Some browsers can't say.
fn Scene.is_canvas_lost(self) -> Bool {
  @pen.is_context_lost() catch _ { false }
}

// Also fits the canvas's pixels to the screen's.
fn Scene.clear(self, size: Point) {
  ratio = min(window.device_pixel_ratio, if @is_coarse { 1.0 } else { 2.0 })
  canvas = @pen.canvas
  (width, height) = ((size.x * ratio).to_int_clamped(1), (size.y * ratio).to_int_clamped(1))
  if canvas.width != width or canvas.height != height {
    canvas.width = width
    canvas.height = height
  }

  @pen.reset_transform()
  @pen.clear_rect(0, 0, width, height)
  @pen.scale(ratio, ratio)
  @pen.line_cap = :round
  @pen.line_join = :round
}

fn Scene.draw_folds(self, world: World, drape: Drape, camera: Camera, picture: Picture) {
  @pen.image_smoothing_enabled = not @is_coarse
  fabric.draw_folds(@pen, @artwork.print, drape, 1.0 / camera.scale())
  @pen.image_smoothing_enabled = true
  cable.draw_stitches(@pen, world.needle.cloth, drape, is_folded: true)
  @artwork.troupe.draw(@pen, world, drape, camera, picture.in_folds, () => {})
}

fn Scene.draw_front(
  self,
  world: World,
  drape: Drape,
  camera: Camera,
  picture: Picture,
  chalk: Chalk,
) {
  cloth = world.needle.cloth
  @pen.image_smoothing_quality = if @is_coarse and not cloth.is_flat() { :low } else { :medium }
  fabric.draw_front(@pen, @artwork.print, drape, 1.0 / camera.scale())
  @pen.image_smoothing_quality = :medium
  seams.draw_doorways(@pen, cloth, drape)
  @artwork.troupe.draw(
    @pen,
    world,
    drape,
    camera,
    picture.in_front,
    () => seams.draw_addresses(@pen, cloth, drape),
  )
  seams.draw_joined_tables(@pen, cloth, drape)
  pleats = if world.needle.phase == :rewinding { cloth.pleats } else { chalk.pleats }
  cable.draw_pleats(@pen, pleats, cloth, drape)
  cable.draw_stitches(@pen, cloth, drape, is_folded: false)
  @artwork.emblems.draw(@pen, world, drape)
}

// The tassel, and the labels that show a newcomer what to take hold of.
fn Scene.draw_prompts(self, world: World, drape: Drape, camera: Camera, hand: Hand?) {
  needle = camera.to_screen(world.needle.hanging_at(drape))
  is_newcomer = world.block.friendships.count() == 0
  if hand is some(holding) and holding.grip == :tassel {
    cable.draw_tassel(@pen, needle, holding.at)
  } else if tassel(world.needle, drape, camera) is some(at) {
    cable.draw_tassel(@pen, needle, at + Point(3.0 * (3.0 * world.time).sin(), 0.0))
    if is_newcomer {
      labels.draw(@pen, "Pull me", at + Point(0.0, 46.0), camera.size.x)
    }
  } else if is_newcomer and world.needle.phase == :in_shaft {
    labels.draw(
      @pen,
      "← Drag me sideways →",
      needle + Point(0.0, 20.0 + 96.0 * camera.scale()),
      camera.size.x,
    )
  }
}
