// The sample book lists the encounters to find, and explains how to sew.
import widgets/dialog
import widgets/shortcuts
import ./controls
import ./life/encounters { Encounter }
import ./life/patterns { Pattern }
import ./play
import ./saving
import ./swatch { Swatch }

pub view SampleBook() {
  var is_open = false

  fn choose(encounter: Encounter) {
    play.choose_quest(:encounter(encounter))
    @is_open = false
  }

  action start_over() {
    skip if running

    detail = "Every friendship and every patch will go, and the sample book will be emptied."
    if await dialog.confirm(
      "Cut a fresh cloth?",
      detail: detail,
      accept: "Forget everything",
      is_destructive: true,
    ) {
      saving.cut_fresh_cloth()
      @is_open = false
    }
  }

  <button on.click={@is_open = true}>
    "Sample book {play.world.found.size}/{Encounter.all.size}"
  </button>
  if @is_open {
    <dialog.Dialog class="book" aria-label="Sample book" on.close={@is_open = false}>
      <header>
        <h2>"Sample book"</h2>
        <button class="ghost" on.click={@is_open = false}>"Close"</button>
      </header>
      <p>
        "The needle ties a knot wherever you put it down. To introduce two homes, put it down in "
        "one, drag it on to the other, and pull. They can be on any floors, as long as there's a "
        "column of cloth between them to fold. Choose a sample, and chalk will ring the homes for it."
      </p>
      <ul>
        for encounter in Encounter.all {
          <Sample encounter={encounter} on.choose={choose(encounter)}/>
        }
      </ul>
      <h3>"Sewing by keyboard"</h3>
      <shortcuts.Sheet commands={controls.commands()}/>
      <button on.click={start_over()}>"Cut a fresh cloth"</button>
    </dialog.Dialog>
  }
}

view Sample(encounter: Encounter, on.choose) {
  live is_found = play.world.found.has(encounter)

  <li class.found={@is_found}>
    <button
      class="plain"
      aria-pressed={play.world.quest == :encounter(encounter)}
      on.click={on.choose()}
    >
      <Swatch pattern={Pattern { motif: encounter.first.motif, colorway: :orange }}/>
      <Swatch pattern={Pattern { motif: encounter.second.motif, colorway: :blue }}/>
      <span>
        <b>{encounter.title()}</b>
        <small>
          if @is_found { {encounter.story} } else { "Not yet introduced" }
        </small>
      </span>
    </button>
  </li>
}
