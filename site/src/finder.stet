// Says what's ringed in chalk, and points the way to a wish's homes.
import icons { Icon }
import ./life/households { address }
import ./life/quest { Quest }
import ./life/reasons { title }
import ./life/signposts { Signpost, signposts }
import ./play

pub view Finder(quest: Quest) {
  <div class="legend">
    match quest {
      :wish(wish) => <span>{title(wish)}</span>
      :encounter(encounter) => {
        <span>{encounter.first.title}</span>
        if encounter.second != encounter.first {
          <span class="dashed">{encounter.second.title}</span>
        }
      }
    }
    <button class="small" on.click={play.clear_quest()}>"Clear"</button>
  </div>

  // They don't bob in the breeze, so that they're easy to press.
  if quest is :wish(wish) {
    for post in signposts(wish, play.world.drape(is_still: true), play.camera)
        key post.home.index() {
      <SignpostButton post={post}/>
    }
  }
}

view SignpostButton(post: Signpost) {
  <button
    class="plain signpost"
    aria-label="Go to {address(post.home)}"
    style.left="{post.at.x.round()}px"
    style.top="{post.at.y.round()}px"
    on.click={play.go_to(post.home)}
  >
    {address(post.home)}
    <span style.rotate="{post.heading.round_to(2)}rad"><Icon name={icons.arrow_right}/></span>
  </button>
}
