import widgets/dialog
import widgets/shortcuts
import ./book { SampleBook }
import ./controls { Controls }
import ./life/households { address }
import ./play
import ./sound { SoundButton }
import ./stage { Stage }

var listener = shortcuts.Listener()

view Page() {
  <main
    class="dark"
    on.keydown={if @listener.press(event, controls.commands) is some(id) { controls.run(id) }}
  >
    <header>
      <h1>"The Elevator " <em>"is a"</em> " Needle"</h1>
      <Tally/>
      <div class="tools"><SampleBook/><SoundButton/></div>
    </header>
    <Stage/>
    <footer><Gossip/><Controls/></footer>
    <dialog.ConfirmDialog/>
  </main>
}

view Tally() {
  live count = play.world.block.headcount()

  <dl class="tally">
    <div><dt>"at home"</dt><dd>"{@count.at_home}"</dd></div>
    <div><dt>"visiting"</dt><dd>"{@count.visiting}"</dd></div>
    <div><dt>"on the way"</dt><dd>"{@count.traveling}"</dd></div>
    <div><dt>"friendships"</dt><dd>{play.world.block.friendships.count().with_commas()}</dd></div>
  </dl>
}

view Gossip() {
  <p class="gossip">
    if play.world.news.current is some(story) {
      <span key={story.text}><b>{address(story.room)}</b> " {story.text}"</span>
    } else {
      <span class="muted">"All is quiet. Suspiciously quiet."</span>
    }
  </p>
}
