// What the chalk says, in words at the foot of the cloth.
import ./play

pub view Slate() {
  live is_seam_in = play.world.needle.phase is not :in_shaft | :rewinding

  <div class="slate" role="status">
    if @is_seam_in and not play.world.needle.cloth.is_tight() {
      <p class="counts">{play.chalk.summary()}</p>
    }
  </div>
}
