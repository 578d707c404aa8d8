// Four Corners on the Shore: a puzzle about fitting a square to the edge of a brine lake.
import ./state/game
import ./views/caption { Caption }
import ./views/crew_list { CrewList }
import ./views/stage { Stage }
import ./views/tally { Limits, Tally }

view Page() {
  <main class="game dark" on.keydown.escape={game.cancel_gesture()}>
    <div class="sea">
      <Stage/>
      <Caption/>
    </div>
    <aside class="panel">
      <h1>"Four Corners " <span>"on the Shore"</span></h1>
      <Tally/>
      <CrewList/>
      <Limits/>
      <button on.click={game.regroup()}>"Regroup"</button>
    </aside>
  </main>
}
