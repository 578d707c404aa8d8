// Four Corners on the Shore: a puzzle about fitting a square to the edge of a brine lake.
import ./state/game
import ./views/crew_list { CrewList }
import ./views/stage { Stage }

view Page() {
  <main class="game dark" on.keydown.escape={game.cancel_gesture()}>
    <Stage/>
    <aside class="panel">
      <h1>"Four Corners " <span>"on the Shore"</span></h1>
      <CrewList/>
      <button on.click={game.regroup()}>"Regroup"</button>
    </aside>
  </main>
}
