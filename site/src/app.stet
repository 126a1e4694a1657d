import ./stage { Stage }

view Page() {
  <main class="dark">
    <header><h1>"The Elevator " <em>"is a"</em> " Needle"</h1></header>
    <Stage/>
  </main>
}
