// What the owner and the hamster each want, and how the last night measured up.
import icons { Icon }
import ../game
import ../rules/night { Night }
import ../rules/tastes { Role }
import ../rules/wishes { Need, Wish }

pub view WishList() {
  live short = game.last_night?.shortfall()

  if game.last_night is some(last) {
    <Standing last={last}/>
  } else {
    <p class="blurb">{game.current.story().blurb}</p>
    <small>"{game.hamster.quirk()} Turn the lights out to see what she makes of this home."</small>
  }
  <h3>"You would like"</h3>
  <ul class="yours">
    for role in Role.all { <SignWish role={role}/> }
  </ul>
  <h3>"{game.hamster.title} would like"</h3>
  <ul class="hers">
    for need in Need.all { <WishRow wish={:need(need)}/> }

    // On Monday the eighth wish is already listed, though last night wasn't judged by it.
    if game.current.is_in_week() or @short is not none {
      <WishRow wish={:food(@short else 0)} is_judged={@short is not none}/>
    }
  </ul>
}

view Standing(last: Night) {
  live judged = wishes.for_night(game.current, last)
  live met = @judged.count(wish => wish.is_met(game.current, last))
  live was_in_week = last.evening.outlook.weekday is not none

  <p class="standing" role="status">
    if @was_in_week or @met < @judged.size {
      "Last night met {@met} of {@judged.size} wishes."
    } else if game.is_agreed {
      "You both agree on this home."
    } else {
      "You've remodeled since she agreed. Give her another night."
    }
  </p>
}

view SignWish(role: Role) {
  live is_fixed = game.current.story().fixed.has(role)

  <WishRow wish={wishes.for_sign(game.current, role)} is_fixed={@is_fixed}>
    if game.last_night is some(last) and not @is_fixed and not game.current.is_in_week() {
      <button
        class="link"
        aria-label="Let her have her way about the {role.word()}"
        on.click={game.make([:sign(role, last.choice.of(role))])}
      >
        "Let her have her way"
      </button>
    }
  </WishRow>
}

// The children are shown only if the wish was missed.
view WishRow(wish: Wish, is_judged: Bool = true, is_fixed: Bool = false, children: view()) {
  // It's none until a night has been judged by this wish.
  live is_met: Bool? = if is_judged and game.last_night is some(last) {
    wish.is_met(game.current, last)
  } else {
    none
  }

  <li class.met={@is_met == true} class.unmet={@is_met == false}>
    match @is_met {
      some(true) => <span class="mark" role="img" aria-label="Met"><Icon name={icons.check}/></span>
      some(false) => <span class="mark" role="img" aria-label="Not met">
        <Icon name={icons.x}/>
      </span>
      none => <span class="mark"></span>
    }
    <div>
      <span class="title">{wish.title()}</span>
      if is_fixed {
        <span
          class="heart"
          role="img"
          aria-label="Your heart is set on this"
          data-tip="Your heart is set on this"
        >
          <Icon name={icons.heart}/>
        </span>
      }
      if @is_met == false and game.last_night is some(last) {
        <small>{wish.why_missed(game.current, last)}" "children()</small>
      }
    </div>
  </li>
}
