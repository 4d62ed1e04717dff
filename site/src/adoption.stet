// The dialog for choosing a hamster. Each one's home is kept while another is visited.
import widgets/dialog
import ./game
import ./picture/critter { Portrait }
import ./rules/stories
import ./rules/tastes { Hamster }

pub view Adoption(on.close) {
  action start_over() {
    skip if running

    asked_about = game.hamster
    week = if game.current.is_in_week() { ", and this week is given up" } else { "" }
    is_sure = await dialog.confirm(
      "Start {asked_about.title}'s home over?",
      detail: "It goes back to how it was on the first day{week}. Your records are kept.",
      accept: "Yes, start over",
      is_destructive: true,
    )
    if is_sure and game.hamster == asked_about {
      game.start_over()
      await on.close()
    }
  }

  <dialog.Dialog class="adoption" aria-label="Hamsters" on.close={on.close()}>
    <h2>"Who needs a home?"</h2>
    <div class="hamsters">
      for hamster in Hamster.all {
        <Card
          hamster={hamster}
          on.choose={
            if hamster != game.hamster { game.visit(hamster) }
            on.close()
          }
        />
      }
    </div>
    <footer>
      <button class="ghost" on.click={start_over()}>
        "Start {game.hamster.title}'s home over"
      </button>
      <button on.click={on.close()}>"Close"</button>
    </footer>
  </dialog.Dialog>
}

view Card(hamster: Hamster, on.choose) {
  <button
    class="plain hamster"
    aria-label="Visit {hamster.title}"
    aria-current={hamster == game.hamster}
    on.click={on.choose()}
  >
    <span class="face"><Portrait hamster={hamster}/></span>
    <b>{hamster.title}</b>
    <span>{stories.of(hamster).blurb}</span>
    <small>{hamster.quirk()}</small>
    <span class="records">
      if game.records.get(hamster) is some(nights) {
        <span class="badge success">"Agreed in {nights.with_noun("night", "nights")}"</span>
      }
      if game.best_weeks.get(hamster) is some(stars) {
        <span class="badge warning">"Best week: {stars.with_noun("star", "stars")}"</span>
      }
    </span>
  </button>
}
