import ./board { Board }
import ./game

view Page() {
  <main>
    <h1>"The Hamster's Floor Plan"</h1>
    <button class="primary" on.click={game.lights_out()}>"Lights out"</button>
    <Board/>
  </main>
}
