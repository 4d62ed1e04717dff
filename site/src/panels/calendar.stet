// The seven nights of a week, with the stars that they have earned.
import icons { Icon }
import widgets/dialog
import ../game
import ../picture/sky { WeatherIcon }
import ../rules/weather { Weekday }
import ../rules/wishes { Wish }

pub view Calendar() {
  <p class="tally" role="status">
    if game.current.week is some(week) {
      if week.is_over() {
        "The week is over, with {week.stars().with_noun("star", "stars")}."
      } else {
        "{week.stars().with_noun("star", "stars")} so far."
      }
    } else {
      "Will this home hold through a week?"
    }
  </p>
  if not game.current.is_in_week() { <Invitation/> }
  <ol class="calendar" aria-label="Calendar">
    for i, weekday in Weekday.all key i {
      <Day weekday={weekday} missed={game.current.week?.missed.get(i)}/>
    }
  </ol>
  if game.current.is_in_week() { <GiveUp/> }
}

view Invitation() {
  if game.is_agreed {
    <button class="primary" on.click={game.start_week()}>"Start a week"</button>
  } else {
    <small>"You can start a week whenever you both agree on the home."</small>
  }
}

// `missed` is none until the night has been played.
view Day(weekday: Weekday, missed: [Wish]?) {
  live is_tonight = game.current.weekday() == weekday

  <li data-day={weekday.name} aria-current={if @is_tonight { "date" } else { "false" }}>
    <WeatherIcon sky={weekday.weather}/>
    <div>
      <div class="day">
        <b>{weekday.title}</b>
        <span class="dish">{weekday.describe_dish()}</span>
        if @is_tonight { <span class="badge primary">"Tonight"</span> }
        if missed?.is_empty() == true {
          <span class="star" role="img" aria-label="Star"><Icon name={icons.star}/></span>
        }
      </div>
      <small class="weather">{weekday.weather.describe()}</small>
      if missed is some(wishes) and not wishes.is_empty() {
        <small class="missed">
          "Missed: {wishes.map(wish => wish.calendar_title()).join("; ")}"
        </small>
      }
    </div>
  </li>
}

view GiveUp() {
  action give_up() {
    skip if running

    asked_about = game.hamster
    is_sure = await dialog.confirm(
      "Give this week up?",
      detail: "Its stars won't count toward a record. The home stays as it is.",
      accept: "Yes, give it up",
      is_destructive: true,
    )
    if is_sure and game.hamster == asked_about { game.give_up_week() }
  }

  <button on.click={give_up()}>"Give the week up"</button>
}
