// The hamster, facing right, with her feet 18 units below the origin. Her coat is in critter.css.
import ../rules/tastes { Hamster }

pub type Gait = still | scurrying | busy | straining

pub view Awake(hamster: Hamster, load: Int = 0, gait: Gait = :still) {
  <g class="critter {hamster.name} {gait.name}" data-load={load}>
    <ellipse class="paw far" cx="-8" cy="17" rx="5" ry="3"/>
    <ellipse class="paw near" cx="16" cy="17" rx="4" ry="3"/>
    <g class="body">
      <circle class="skin" cx="-28" cy="7" r="3.5"/>
      <circle class="ear" cx="17" cy="-16" r="5.5"/>
      <path
        class="fur"
        d="M -27 3 C -27 -14 -14 -19 -2 -17 C 12 -20 24 -12 30 0 C 31 8 22 16 10 16 H -12 C -22 16 -27 11 -27 3 Z"
      />
      <path class="band" d="M -12 -16 Q -7 -17 -2 -16 Q -6 0 -2 15 H -11 Q -16 0 -12 -16 Z"/>
      <path
        class="belly"
        d="M -20 13 C -10 6 6 8 14 2 C 20 -1 25 -1 29 1 C 29 8 21 15 10 15 H -12 Z"
      />
      if load > 0 { <Cheek load={load}/> }
      <circle class="ear" cx="7" cy="-16" r="6.5"/>
      <circle class="eye" cx="20" cy="-6" r="3"/>
      <circle fill="white" cx="21" cy="-7" r="1.1"/>
      <circle class="skin" cx="30" r="2.4"/>
      <path class="whiskers" d="M 27 4 l 10 1 M 26 6 l 9 5"/>
    </g>
    <ellipse class="paw near" cx="-14" cy="17" rx="5.5" ry="3"/>
    <ellipse class="paw far" cx="9" cy="18" rx="4" ry="2.5"/>
  </g>
}

view Cheek(load: Int) {
  <g transform="translate({15 - load / 2} 6)">
    <ellipse class="cheek" pathLength="100" rx={7.5 + 1.6 * F64(load)} ry={5.5 + 1.5 * F64(load)}/>
    <ellipse class="blush" cx="1" rx={3.5 + 0.4 * F64(load)} ry={2.2 + 0.3 * F64(load)}/>
  </g>
}

pub view Asleep(hamster: Hamster) {
  <g class="critter asleep {hamster.name}">
    <g class="body">
      <path
        class="fur"
        d="M -25 8 C -27 -12 -10 -18 2 -16 C 18 -16 27 -2 26 9 C 25 17 14 18 0 18 S -24 17 -25 8 Z"
      />
      <path class="band" d="M -14 -12 Q -9 -15 -5 -15 Q -11 0 -7 17 L -16 16 Q -20 0 -14 -12 Z"/>
      <path class="belly" d="M 0 17 C 2 8 14 5 25 7 C 25 16 14 17 0 17 Z"/>
      <circle class="ear" cx="4" cy="-9" r="5.5"/>
      <path class="eyelid" d="M 11 2 q 4 4 8 0"/>
      <circle class="skin" cx="25" cy="9" r="2.3"/>
      <ellipse class="paw" cx="12" cy="16" rx="4" ry="2.5"/>
    </g>
    <text class="snore" x="20" y="-16">"z"</text>
    <text class="snore later" x="20" y="-16">"z"</text>
  </g>
}

pub view Portrait(hamster: Hamster) {
  <svg class="portrait" viewBox="-38 -38 80 74" aria-hidden="true">
    <Awake hamster={hamster} load={2}/>
  </svg>
}
