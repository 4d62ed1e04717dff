import icons { Icon }
import widgets/dialog
import widgets/toasts
import widgets/tooltips
import ./adoption { Adoption }
import ./agreement { Agreement }
import ./board { Board }
import ./game
import ./ledger { Ledger }
import ./lens { LensPicker }
import ./night_bar { NightBar }
import ./panels/notebook { Notebook }
import ./panels/scorecard { Scorecard }
import ./picture/critter { Portrait }
import ./playback
import ./toolbar { Toolbar }
import ./workshop

var is_choosing = false

live is_night = playback.watched is not none

view Page() {
  <div class="page" class.dark={@is_night}>
    <header>
      <h1>"The Hamster's Floor Plan"</h1>
      <button class="ghost" on.click={@is_choosing = true}>
        <Icon name={icons.paw_print}/>"Hamsters"
      </button>
    </header>
    <main>
      <Stage/>
      <aside>
        <Resident/>
        if game.is_agreed and not @is_night { <Agreement/> }
        <Notebook/>
      </aside>
      if game.last_night is some(last) and not @is_night { <Scorecard last={last}/> }
    </main>
    if @is_choosing { <Adoption on.close={@is_choosing = false}/> }
    <dialog.ConfirmDialog/>
    <toasts.ToastList/>
    <tooltips.Tooltips/>
  </div>
}

view Stage() {
  <section class="stage" aria-label="The home">
    if playback.watched is some(shown) { <NightBar shown={shown}/> } else { <Toolbar/> }
    <Board/>
    if playback.watched is some(shown) {
      <p class="caption">{playback.entries_so_far.last()?.text else ""}</p>
      <Ledger seeds={shown.trail.beats[playback.index].seeds}/>
    } else {
      <p class="caption hint">{workshop.tool.hint()}</p>
      <LensPicker/>
      <Ledger seeds={game.current.seeds}/>
    }
  </section>
}

view Resident() {
  <section class="resident">
    <Portrait hamster={game.hamster}/>
    <hgroup>
      <h2>{game.hamster.title}</h2>
      <p>
        "{game.hamster.breed} · "
        if @is_night { "Night {game.current.nights}" } else { "Day {game.current.nights + 1}" }
      </p>
    </hgroup>
    <button class="primary" on.click={if @is_night { playback.stop() } else { lights_out() }}>
      if @is_night {
        <Icon name={icons.sunrise}/>"Skip to morning"
      } else {
        <Icon name={icons.moon}/>"Lights out"
      }
    </button>
  </section>
}

fn lights_out() {
  game.lights_out()
  playback.start()
}
