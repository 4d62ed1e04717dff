import icons { Icon }
import widgets/dialog
import widgets/toasts
import widgets/tooltips
import ./adoption { Adoption }
import ./agreement { Agreement, LastStar }
import ./board { Board }
import ./commands
import ./drag
import ./forecast { Forecast }
import ./game
import ./help { Help }
import ./ledger { Ledger }
import ./lens { LensPicker }
import ./light_switch { LightSwitch }
import ./night_bar { NightBar }
import ./panels/notebook { Notebook }
import ./panels/scorecard { Scorecard }
import ./picture/critter { Portrait }
import ./playback
import ./rules/home { Home }
import ./saved { Saved }
import ./toolbar { Toolbar }
import ./workshop

// A home's own claims cover what's done to it by day. These keep a night, and a new home, to the
// functions that are meant for them.
claim never uses Home.lights_out except [game.lights_out]
claim never uses Home.built except [game.start_over, Saved.visited_home]

// A home is started over only after a yes.
claim before game.start_over() { dialog.confirm returned true }

type Popup = hamsters | help

var popup: Popup? = none

view Page() {
  <div
    class="page"
    class.dark={playback.is_night}
    on.keydown={commands.press(event)}
    on.touchstart={drag.touch_anywhere(event.handle)}
  >
    <Masthead/>
    if game.is_save_unreadable {
      <p class="alert warning unreadable" role="alert">
        "Your saved homes and records couldn't be read, so this is a new game."
      </p>
    }
    for loss in game.losses key loss {
      <p class="alert warning unreadable" role="alert">{loss.explain()}</p>
    }
    <main>
      <Stage/>
      <aside>
        <Resident/>
        if not playback.is_night {
          if game.current.is_in_week() { <LastStar/> } else if game.is_agreed { <Agreement/> }
        }
        <Notebook/>
      </aside>
      if game.last_night is some(last) and not playback.is_night { <Scorecard last={last}/> }
    </main>
    if @popup == :hamsters { <Adoption on.close={@popup = none}/> }
    if @popup == :help { <Help on.close={@popup = none}/> }
    <dialog.ConfirmDialog/>
    <toasts.ToastList/>
    <tooltips.Tooltips/>
  </div>
}

view Masthead() {
  <header>
    <h1>"The Hamster's Floor Plan"</h1>
    <p class="tagline">"You put up the signs. She makes up her own mind."</p>
    <button class="ghost" aria-label="Hamsters" on.click={@popup = :hamsters}>
      <Icon name={icons.paw_print}/><span class="wide-only">"Hamsters"</span>
    </button>
    <button class="ghost" aria-label="How to play" on.click={@popup = :help}>
      <Icon name={icons.circle_question_mark}/><span class="wide-only">"How to play"</span>
    </button>
  </header>
}

view Stage() {
  <section class="stage" aria-label="The home">
    if playback.watched is some(shown) { <NightBar shown={shown}/> } else { <Toolbar/> }
    <Forecast/>
    <Board/>
    if playback.watched is some(shown) {
      <p class="caption">{playback.entries_so_far.last()?.text else ""}</p>
      <Ledger seeds={shown.trail.beats[playback.index].seeds}/>
    } else {
      <p class="caption hint">{workshop.tool.hint()}</p>
      <div class="readouts"><LensPicker/><Ledger seeds={game.current.seeds}/></div>
    }
  </section>
}

view Resident() {
  <section class="resident">
    <Portrait hamster={game.hamster}/>
    <hgroup>
      <h2>{game.hamster.title}</h2>
      <p>
        "{game.hamster.breed} · "
        if playback.is_night {
          "Night {game.current.nights}"
        } else {
          "Day {game.current.nights + 1}"
        }
      </p>
    </hgroup>
    <LightSwitch/>
  </section>
}
