// Says what's ringed in chalk.
import ./life/quest { Quest }
import ./life/reasons { title }
import ./play

pub view Finder(quest: Quest) {
  <div class="legend">
    match quest {
      :wish(wish) => <span>{title(wish)}</span>
      :encounter(encounter) => {
        <span>{encounter.first.title}</span>
        if encounter.second != encounter.first {
          <span class="dashed">{encounter.second.title}</span>
        }
      }
    }
    <button class="small" on.click={play.seek(none)}>"Clear"</button>
  </div>
}
