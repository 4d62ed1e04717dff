// How each weather is drawn.
import icons { Drawing, Icon }
import ../rules/weather { Weather }

table symbol(sky: Weather) -> Drawing {
  :calm        => icons.leaf
  :full_moon   => icons.moon_star
  :door_ajar   => icons.door_open
  :visitors    => icons.footprints
  :window_open => icons.wind
  :hall_light  => icons.lightbulb
  :storm       => icons.cloud_lightning
}

pub view WeatherIcon(sky: Weather) { <Icon name={symbol(sky)}/> }
