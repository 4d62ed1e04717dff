// The table of the hamster's ratings, under the board.
import extra/data_table
import ../game
import ../rules/choice { Outlook }
import ../rules/night { Night }
import ../rules/reasons
import ../rules/scores
import ../rules/tastes { Factor, Hamster, Role }

pub view Scorecard(last: Night) {
  var role = Role.bed
  var wants_tonight = false

  live is_tonight = @wants_tonight and game.current.is_in_week()
  live outlook = if @is_tonight { game.current.tonight() } else { last.evening.outlook }

  <section class="scorecard">
    <header>
      <h2>
        "How {@outlook.hamster.title} "
        if @is_tonight { "will rate the rooms tonight" } else { "rated the rooms last night" }
      </h2>
      if game.current.is_in_week() {
        <div class="segmented" role="group" aria-label="Night">
          <button aria-pressed={not @is_tonight} on.click={@wants_tonight = false}>
            "Last night"
          </button>
          <button aria-pressed={@is_tonight} on.click={@wants_tonight = true}>"Tonight"</button>
        </div>
      }
      <div class="segmented" role="group" aria-label="Ratings">
        for each in Role.all {
          <button
            aria-label="As a {each.word()}"
            aria-pressed={each == @role}
            on.click={@role = each}
          >
            {each.title}
          </button>
        }
      </div>
    </header>
    if @is_tonight { <Choices outlook={@outlook}/> }
    <Ratings key={@role} outlook={@outlook} role={@role}/>
    <p>
      "Each heading says what one unit is worth to her. "
      if @outlook.potty_in_reach() is some(room) {
        "The potty makes {room.phrase()} her toilet, whatever it scores. She picks her bedroom next, then her pantry, "
      } else {
        "She picks her bedroom first, then her toilet, then her pantry, "
      }
      "and beyond {choice.far} tubes everywhere seems equally far."
    </p>
  </section>
}

view Choices(outlook: Outlook) {
  live chosen = outlook.choose()

  <p class="choices">
    "As the home stands, her bedroom will be {@chosen.bed.phrase()}, her pantry {@chosen.pantry.phrase()}, "
    "and her toilet {@chosen.toilet.phrase()}."
  </p>
}

view Ratings(outlook: Outlook, role: Role) {
  live table = data_table.table(
    scores.ratings(outlook, role),
    rating => rating.room,
    columns(outlook.hamster, role),
  )

  <data_table.Table table={@table} label="Ratings as a {role.word()}" class="in-pane">
    view cell(rating, field) {
      match field {
        "room" => <span class="room">{rating.room}</span>
        "total" => <b class="total">{reasons.signed(rating.total)}</b>
        "note" => <span class="note" class.chosen={rating.is_chosen}>{rating.note}</span>
        else => <Points text={@table.cell_text(rating, field)}/>
      }
    }
  </data_table.Table>
}

view Points(text: Str) {
  <span class="points" class.nothing={text == "0"}>{text.replace("-", "−")}</span>
}

// A factor that she doesn't care about, for this role, gets no column.
fn columns(hamster: Hamster, role: Role) -> List<data_table.Column> {
  var found: List<data_table.Column> = [
    data_table.column("room", "Room"),
    data_table.column("total", "Score", numeric: true),
  ]
  for factor in Factor.all {
    weight = hamster.weight(role, factor)
    if weight == 0 { continue }
    label = "{factor.title} ({reasons.with_sign(weight)})"
    found.push(data_table.column(factor.name, label, sortable: false, numeric: true))
  }

  found.push(data_table.column("note", "Outcome", sortable: false))
  found
}
