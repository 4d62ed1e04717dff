// The happy ending.
import icons { Icon }
import ./game
import ./panels/notebook
import ./rules/tastes { Hamster }

pub view Agreement() {
  live next = Hamster.all.first_where(other => not game.records.has(other))

  <section class="agreement">
    <h2>"Home, sweet home"</h2>
    <p>
      "You and {game.hamster.title} agree, after {game.current.nights.with_noun("night", "nights")}."
      if @next is none { " That's every hamster housed." }
    </p>
    if not game.current.is_in_week() {
      <button on.click={notebook.turn_to_week()}>
        <Icon name={icons.calendar_days}/>"Try a week of weather"
      </button>
    }
    if @next is some(other) {
      <button on.click={game.visit(other)}>
        "Meet {other.title}"<Icon name={icons.arrow_right}/>
      </button>
    }
  </section>
}
