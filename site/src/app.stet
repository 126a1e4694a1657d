import widgets/dialog
import widgets/shortcuts
import ./book { SampleBook }
import ./controls { Controls }
import ./life/households { address }
import ./life/world { World }
import ./play
import ./rules/block { Block }
import ./saving
import ./sound { SoundButton }
import ./stage { Stage }
import ./wishlist { Wishlist }

// The world is only replaced for a fresh cloth, which is cut in another tab, or from the sample
// book once the person has said yes.
claim before saving.cut_fresh_cloth() { dialog.confirm returned true }
claim never uses saving.cut_fresh_cloth except [SampleBook]
claim never uses play.replace_world except [saving.cut_fresh_cloth, saving.catch_up]

// The page moves people only by `World.advance`, whose claims have the rules.
claim never uses Block.cross except [World.advance]
claim never uses Block.beat except [World.advance]
claim never uses Block.set_out except [World.advance]

// Any friendship that no crossing made has come from the save, by `World.remember`, which takes
// only its own cloth's.
claim never uses Block.restore except [saving.catch_up]
claim never uses Block.restore except [World.remember]

var listener = shortcuts.Listener()

view Page() {
  <main
    class="dark"
    on.pointermove={play.attend()}
    on.wheel={play.attend()}
    on.keydown={
      if @listener.press(event, controls.commands()) is some(id) { controls.run(id, event.repeat) }
    }
  >
    <header>
      <h1>"The Elevator " <em>"is a"</em> " Needle"</h1>
      <Tally/>
      <div class="tools"><SampleBook/><SoundButton/></div>
    </header>
    <Wishlist/>
    <Stage/>
    <footer><Gossip/><Controls/></footer>
    <dialog.ConfirmDialog/>
  </main>
}

view Tally() {
  live count = play.world.block.headcount()

  <dl class="tally">
    <div><dt>"at home"</dt><dd>"{@count.at_home}"</dd></div>
    <div><dt>"visiting"</dt><dd>"{@count.visiting}"</dd></div>
    <div><dt>"on the way"</dt><dd>"{@count.traveling}"</dd></div>
    <div><dt>"friendships"</dt><dd>{play.world.block.friendships.count().with_commas()}</dd></div>
  </dl>
}

view Gossip() {
  <p class="gossip">
    if play.world.news.current is some(story) {
      <span key={story.text}><b>{address(story.room)}</b> " {story.text}"</span>
    } else {
      <span class="muted">"All is quiet. Suspiciously quiet."</span>
    }
  </p>
}
