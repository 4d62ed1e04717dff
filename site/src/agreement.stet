// The happy ending.
import icons { Icon }
import ./game
import ./rules/tastes { Hamster }

pub view Agreement() {
  live next = Hamster.all.first_where(other => not game.records.has(other))

  <section class="agreement">
    <h2>"Home, sweet home"</h2>
    <p>
      "You and {game.hamster.title} agree, after {game.current.nights.with_noun("night", "nights")}."
      if @next is none { " That's every hamster housed." }
    </p>
    if @next is some(other) {
      <button on.click={game.visit(other)}>
        "Meet {other.title}"<Icon name={icons.arrow_right}/>
      </button>
    }
  </section>
}
