import widgets/shortcuts
import ./controls { Controls }
import ./stage { Stage }

var listener = shortcuts.Listener()

view Page() {
  <main
    class="dark"
    on.keydown={if @listener.press(event, controls.commands) is some(id) { controls.run(id) }}
  >
    <header><h1>"The Elevator " <em>"is a"</em> " Needle"</h1></header>
    <Stage/>
    <footer><Controls/></footer>
  </main>
}
