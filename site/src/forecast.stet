// The line above the board in a week. It tells of tonight, or of the night that's being watched.
import ./drag
import ./game
import ./picture/sky { WeatherIcon }
import ./playback
import ./rules/weather { Weekday }

pub view Forecast() {
  if playback.watched is some(shown) {
    if shown.evening.outlook.weekday is some(weekday) {
      <div class="forecast"><Conditions lead="{weekday.title} night." weekday={weekday}/></div>
    }
  } else if game.current.weekday() is some(weekday) {
    <div class="forecast">
      <Conditions lead="Tonight is {weekday.title}." weekday={weekday}/>
      if drag.preview.changes_left() is some(left) {
        <span class="badge changes" class.warning={left <= 0} role="status">
          "{left.with_noun("change", "changes")} left"
        </span>
      }
    </div>
  }
}

view Conditions(lead: Str, weekday: Weekday) {
  <WeatherIcon sky={weekday.weather}/>
  <p><b>{lead}</b>" {weekday.weather.describe()}. {weekday.describe_dish()}."</p>
}
