// The morning's cleaning.
import icons { Icon }
import ../game
import ../rules/chores { Chore }

pub view ChoreList(due: [Chore]) {
  <div class="chores" tabindex="-1">
    for chore in due {
      <div class="chore">
        <span>{chore.label}</span>
        <button
          class="small"
          aria-label="{chore.verb}: {chore.label}"
          on.click={game.make([chore.change])}
        >
          {chore.verb}
        </button>
      </div>
    }
    if due.size > 1 {
      <button on.click={game.make(due.map(chore => chore.change))}>
        <Icon name={icons.brush}/>"Do them all"
      </button>
    }
    if due.is_empty() {
      <p class="spotless"><Icon name={icons.sparkles}/>"Spick and span."</p>
    }
  </div>
  <h3>"Clean carefully"</h3>
  <p class="advice">
    "Scooping and sweeping leave her scent behind, so she tends to keep each room for what it was. "
    "To break a habit, pick the room and scrub it. But if you scrub her nest or her hoard, she'll sulk for a night."
  </p>
}
