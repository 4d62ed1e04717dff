// The wall that the home hangs on, with the window and the door that make its corners differ.
import ../rules/grid
import ../rules/weather { Weather }
import ./layout
import ./sky { Overcast }

pub view Scenery(sky: Weather) {
  <g aria-hidden="true">
    <Patterns/>
    <rect class="wall" width={layout.width} height={layout.height}/>
    <rect fill="url(#wallpaper)" width={layout.width} height={layout.height}/>
    <rect class="skirting" y="684" width={layout.width} height="36"/>
    <Door/>
    <rect class="board-shadow" x="108" y="44" width="932" height="624" rx="26"/>
    <rect class="pegboard" x="104" y="34" width="932" height="624" rx="26"/>
    <rect fill="url(#holes)" x="130" y="60" width="880" height="580"/>
    <rect fill="url(#gloom)" width={layout.width} height={layout.height}/>
    <rect class="nightfall" width={layout.width} height={layout.height}/>
    <path class="beam" fill="url(#beam)" d="M 70 52 L 760 150 L 420 520 L 70 262 Z"/>
    <WindowFrame/>
    <Overcast sky={sky}/>
    <Coordinates/>
    <g class="breeze">
      <path d="M 1100 668 C 1020 672 960 650 890 655 c -34 3 -36 -30 -10 -28"/>
      <path d="M 1090 560 C 1060 520 1010 495 950 500 c -30 3 -34 -26 -10 -26"/>
      <path d="M 1100 690 C 980 700 860 670 740 668 c -34 0 -34 -30 -8 -28"/>
    </g>
  </g>
}

view Patterns() {
  <defs>
    <pattern id="wallpaper" width="44" height="44" patternUnits="userSpaceOnUse">
      <rect width="22" height="44" fill="white" opacity="0.22"/>
    </pattern>
    <pattern id="holes" x="30" y="20" width="30" height="30" patternUnits="userSpaceOnUse">
      <circle cx="15" cy="15" r="2.4" fill="#8a6236" opacity="0.28"/>
    </pattern>
    <pattern
      id="mesh"
      width="11"
      height="11"
      patternUnits="userSpaceOnUse"
      patternTransform="rotate(45)"
    >
      <path d="M 0 1 H 11 M 1 0 V 11" stroke="#76828f" stroke-width="1.6"/>
    </pattern>
    <pattern id="gingham" width="16" height="16" patternUnits="userSpaceOnUse">
      <rect width="16" height="16" fill="#fff1ea"/>
      <rect width="8" height="16" fill="#d6453d" opacity="0.55"/>
      <rect width="16" height="8" fill="#d6453d" opacity="0.55"/>
    </pattern>
    <linearGradient id="gloom" x1="0.1" y1="0" x2="0.9" y2="1">
      <stop offset="0.3" stop-color="#46305a" stop-opacity="0"/>
      <stop offset="1" stop-color="#46305a" stop-opacity="0.36"/>
    </linearGradient>
    <linearGradient id="beam" x1="0" y1="0" x2="0.8" y2="0.6">
      <stop offset="0" stop-color="#fffde8" stop-opacity="0.85"/>
      <stop offset="1" stop-color="#fffde8" stop-opacity="0"/>
    </linearGradient>
    <radialGradient id="glow">
      <stop offset="0" stop-color="#ffe9ad" stop-opacity="0.6"/>
      <stop offset="1" stop-color="#ffe9ad" stop-opacity="0"/>
    </radialGradient>
  </defs>
}

view WindowFrame() {
  <rect class="sky" x="-20" y="48" width="102" height="216"/>
  <g class="sun">
    <circle cx="40" cy="100" r="34" opacity="0.35"/>
    <circle cx="40" cy="100" r="22"/>
  </g>
  <g class="moon">
    <path d="M 46 76 a 24 24 0 1 0 16 36 a 21 21 0 0 1 -16 -36"/>
    <circle cx="18" cy="180" r="2"/>
    <circle cx="60" cy="196" r="1.5"/>
    <circle cx="12" cy="72" r="1.5"/>
  </g>
  <path class="hill" d="M -20 264 V 232 Q 30 204 82 236 V 264 Z"/>
  <path class="window-frame" d="M -20 48 H 82 V 264 H -20 M -20 156 H 82 M -20 270 H 90"/>
}

view Door() {
  <rect class="door-frame" x="1054" y="286" width="110" height="440"/>
  <rect class="door" x="1068" y="300" width="96" height="400"/>
  <path class="door-panels" d="M 1150 330 H 1108 V 470 H 1150 M 1150 530 H 1108 V 670 H 1150"/>
  <circle class="doorknob" cx="1087" cy="502" r="9"/>
  <rect class="door-gap" x="1068" y="700" width="96" height="20"/>
}

view Coordinates() {
  for peg in grid.pegs key peg.name() {
    if peg.row == 0 {
      <text class="coordinate" x={layout.x(peg)} y="23">{peg.letter()}</text>
    }
    if peg.column == 0 {
      <text class="coordinate" x="121" y={layout.y(peg) + 6}>"{peg.row + 1}"</text>
    }
  }
}

// Flags along the top of the board and falling confetti, for a home that's agreed on. Each swag
// hangs between two column letters.
pub view Bunting() {
  <g class="bunting" aria-hidden="true">
    for swag in 0..=grid.columns {
      <g transform="translate({layout.x(grid.pegs[0]) + layout.pitch * swag - layout.pitch / 2} 0)">
        <path class="string" d="M -62 -2 Q 0 34 62 -2"/>
        for i in -1..=1 {
          <path
            class="flag color-{(3 * swag + i + 1) % 4}"
            d="M -14 0 H 14 L 0 28 Z"
            transform="translate({32 * i} {16 - 5 * i * i}) rotate({-16 * i})"
          />
        }
      </g>
    }
    for i in 0..48 {
      <rect
        class="confetti color-{i % 4}"
        x={i * 431 % layout.width}
        y="-30"
        width="11"
        height="17"
        style.animation-delay="{i * 53 % 1500}ms"
      />
    }
  </g>
}
