// The table of the hamster's ratings, under the board.
import extra/data_table
import ../rules/choice
import ../rules/night { Night }
import ../rules/reasons
import ../rules/scores
import ../rules/tastes { Factor, Hamster, Role }

pub view Scorecard(last: Night) {
  var role = Role.bed

  <section class="scorecard">
    <header>
      <h2>"How {last.trail.hamster.title} rated the rooms last night"</h2>
      <div class="segmented" role="group" aria-label="Ratings">
        for each in Role.all {
          <button
            aria-label="As a {each.word()}"
            aria-pressed={each == @role}
            on.click={@role = each}
          >
            {each.title}
          </button>
        }
      </div>
    </header>
    <Ratings key={@role} last={last} role={@role}/>
    <p>
      "Each heading says what one unit is worth to her. She picks her bedroom first, then her toilet, then her pantry, "
      "and beyond {choice.far} tubes everywhere seems equally far."
    </p>
  </section>
}

view Ratings(last: Night, role: Role) {
  live table = data_table.table(
    scores.ratings(last, role),
    rating => rating.room,
    columns(last.trail.hamster, role),
  )

  <data_table.Table table={@table} label="Ratings as a {role.word()}" cards={false}>
    view cell(rating, field) {
      match field {
        "room" => <span class="room">{rating.room}</span>
        "total" => <b class="total">{reasons.signed(rating.total)}</b>
        "note" => <span class="note" class.chosen={rating.is_chosen}>{rating.note}</span>
        else => <Points text={@table.cell_text(rating, field)}/>
      }
    }
  </data_table.Table>
}

view Points(text: Str) {
  <span class="points" class.nothing={text == "0"}>{text.replace("-", "−")}</span>
}

// A factor that she doesn't care about, for this role, gets no column.
fn columns(hamster: Hamster, role: Role) -> List<data_table.Column> {
  var found: List<data_table.Column> = [
    data_table.column("room", "Room"),
    data_table.column("total", "Score", numeric: true),
  ]
  for factor in Factor.all {
    weight = hamster.weight(role, factor)
    if weight == 0 { continue }
    label = "{factor.title} ({reasons.with_sign(weight)})"
    found.push(data_table.column(factor.name, label, sortable: false, numeric: true))
  }

  found.push(data_table.column("note", "Outcome", sortable: false))
  found
}
