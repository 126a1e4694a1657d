// What the chalk says, in words at the foot of the cloth.
import ./play

pub view Slate() {
  <div class="slate" role="status">
    if play.chalk.warning() is some(warning) { <p class="clash">{warning}</p> }
    if not play.world.needle.seam().is_empty() and not play.world.needle.cloth.is_tight() {
      <p class="counts">{play.chalk.summary()}</p>
    }
  </div>
}
