// Four Corners on the Shore: a puzzle about fitting a square to the edge of a brine lake.
import ./views/stage { Stage }

view Page() {
  <main class="game dark">
    <Stage/>
    <aside class="panel">
      <h1>"Four Corners " <span>"on the Shore"</span></h1>
    </aside>
  </main>
}
