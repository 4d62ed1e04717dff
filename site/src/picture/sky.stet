// How each weather is drawn.
import icons { Drawing, Icon }
import ../rules/grid
import ../rules/weather { Weather }
import ./layout

table symbol(sky: Weather) -> Drawing {
  :calm        => icons.leaf
  :full_moon   => icons.moon_star
  :door_ajar   => icons.door_open
  :visitors    => icons.footprints
  :window_open => icons.wind
  :hall_light  => icons.lightbulb
  :storm       => icons.cloud_lightning
}

pub view WeatherIcon(sky: Weather) { <Icon name={symbol(sky)}/> }

// A wash of color over the pegs that the weather touches, with its symbol beside each one.
pub view Overcast(sky: Weather) {
  effect = sky.effect() else return
  touched = grid.pegs.filter(peg => effect.region.has(peg))
  (first, last) = (touched[0], touched[touched.size - 1])
  reach = layout.pitch / 2

  // On the left it takes in the row numbers, so that its edge doesn't cross them.
  (left, top) =
    (layout.x(first) - reach - (if first.column == 0 { 14 } else { 0 }), layout.y(first) - reach)

  <g class="weather {sky.name}" data-weather={sky.title}>
    <rect
      x={left}
      y={top}
      width={layout.x(last) + reach - left}
      height={layout.y(last) + reach - top}
      rx="22"
    />
    for peg in touched key peg.name() {
      <g data-touched={peg.name()} transform="{layout.place(peg)} translate(36 -71) scale(1.4)">
        <Icon name={symbol(sky)} width="24" height="24"/>
      </g>
    }
  </g>
}
