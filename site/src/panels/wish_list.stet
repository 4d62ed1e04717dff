// What the owner and the hamster each want, and how the last night measured up.
import icons { Icon }
import ../game
import ../rules/night { Night }
import ../rules/tastes { Role }
import ../rules/wishes { Need, Verdict }

pub view WishList() {
  live food = if game.last_night is some(last) { wishes.judge_food(last) } else { none }

  if game.last_night is some(last) {
    <Standing last={last}/>
  } else {
    <p class="blurb">{game.current.story().blurb}</p>
    <small>"{game.hamster.quirk()} Turn the lights out to see what she makes of this home."</small>
  }
  <h3>"You would like"</h3>
  <ul class="yours">
    for role in Role.all { <SignWish role={role}/> }
  </ul>
  <h3>"{game.hamster.title} would like"</h3>
  <ul class="hers">
    for need in Need.all {
      <Wish
        title={need.title}
        verdict={game.last_night.map(last => wishes.judge_need(game.current, last, need))}
      />
    }
    if game.current.is_in_week() or @food is not none {
      <Wish title={wishes.food_title} verdict={@food}/>
    }
  </ul>
}

view Standing(last: Night) {
  live met = wishes.count_met(game.current, last)

  <p class="standing" role="status">
    if wishes.judge_food(last) is some(food) {
      "Last night met {@met + if food.is_met { 1 } else { 0 }} of {wishes.total + 1} wishes."
    } else if game.is_agreed {
      "You both agree on this home."
    } else if @met == wishes.total {
      "You've remodeled since she agreed. Give her another night."
    } else {
      "Last night met {@met} of {wishes.total} wishes."
    }
  </p>
}

view SignWish(role: Role) {
  live verdict = game.last_night.map(last => wishes.judge_sign(game.current, last, role))
  live is_fixed = game.current.story().fixed.has(role)

  <Wish
    title="{role.title} in {game.current.signs.of(role).phrase()}"
    verdict={@verdict}
    is_fixed={@is_fixed}
  >
    if game.last_night is some(last)
        and @verdict?.is_met == false
        and not @is_fixed
        and not game.current.is_in_week() {
      <button
        class="link"
        aria-label="Let her have her way about the {role.word()}"
        on.click={game.make([:sign(role, last.choice.of(role))])}
      >
        "Let her have her way"
      </button>
    }
  </Wish>
}

// A wish has no verdict until there has been a night.
view Wish(title: Str, verdict: Verdict?, is_fixed: Bool = false, children: view()) {
  <li class.met={verdict?.is_met == true} class.unmet={verdict?.is_met == false}>
    match verdict?.is_met {
      some(true) => <span class="mark" role="img" aria-label="Met"><Icon name={icons.check}/></span>
      some(false) => <span class="mark" role="img" aria-label="Not met">
        <Icon name={icons.x}/>
      </span>
      none => <span class="mark"></span>
    }
    <div>
      <span class="title">{title}</span>
      if is_fixed {
        <span
          class="heart"
          role="img"
          aria-label="Your heart is set on this"
          data-tip="Your heart is set on this"
        >
          <Icon name={icons.heart}/>
        </span>
      }
      if verdict is some(judged) and not judged.is_met {
        <small>{judged.detail}" "children()</small>
      }
    </div>
  </li>
}
