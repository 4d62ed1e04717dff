// The happy ending, and the line that takes its place while a week runs.
import icons { Icon }
import ./game
import ./panels/notebook
import ./rules/tastes { Hamster }
import ./rules/weather { Weekday }

pub view Agreement() {
  live next = Hamster.all.first_where(other => not game.records.has(other))

  <section class="agreement">
    <h2>"Home, sweet home"</h2>
    <p>
      "You and {game.hamster.title} agree, after {game.current.nights.with_noun("night", "nights")}."
      if @next is none { " That's every hamster housed." }
    </p>
    <button on.click={notebook.turn_to_week()}>
      <Icon name={icons.calendar_days}/>"Try a week of weather"
    </button>
    if @next is some(other) {
      <button on.click={game.visit(other)}>
        "Meet {other.title}"<Icon name={icons.arrow_right}/>
      </button>
    }
  </section>
}

// On Monday there's nothing to tell yet.
pub view LastStar() {
  if game.current.week is some(week) and week.missed.last() is some(missed) {
    night = Weekday.all[week.missed.size - 1]
    <p class="last-star" class.earned={missed.is_empty()} role="status">
      <Icon name={icons.star}/>
      "{night.title} earned {if missed.is_empty() { "a" } else { "no" }} star."
    </p>
  }
}
