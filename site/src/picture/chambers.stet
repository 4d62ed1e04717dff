// Each chamber is drawn cut open, round the origin. It reaches about 55 units each way, and its
// floor is 38 below.
import ../rules/parts { Chamber }

pub view Shell(chamber: Chamber, is_spinning: Bool = false) {
  <g stroke-width="4" stroke-linejoin="round" stroke-linecap="round">
    match chamber {
      :cage => <Cage/>
      :tower => <Tower/>
      :hut => <Hut/>
      :coconut => <Coconut/>
      :carton => <Carton/>
      :teapot => <Teapot/>
      :loft => <Loft/>
      :sand => <SandBath/>
      :wheel => <Wheel is_spinning={is_spinning}/>
    }
  </g>
}

pub view Blanket() {
  <path
    class="blanket"
    d="M -52 4 C -54 -40 -34 -62 0 -62 S 54 -40 52 4 q -10 6 -16 -8 q -8 -16 -18 -12 q -18 -8 -36 0 q -10 -4 -18 12 q -6 14 -16 8 Z"
    fill="url(#gingham)"
    stroke="#a8322d"
    stroke-width="3"
    stroke-linejoin="round"
  />
}

view Cage() {
  <path d="M -14 -52 v -10 h 28 v 10" fill="none" stroke="#66727f"/>
  <path
    d="M -56 40 V -26 Q -56 -52 -28 -52 H 28 Q 56 -52 56 -26 V 40 Z"
    fill="#fffaf0"
    stroke="#66727f"
  />
  <path
    d="M -42 -47 V 40 M -28 -51 V 40 M -14 -51 V 40 M 0 -51 V 40 M 14 -51 V 40 M 28 -51 V 40 M 42 -47 V 40 M -55 -22 H 55"
    stroke="#b4bec8"
    stroke-width="2"
  />
  <rect
    x="27"
    y="-42"
    width="17"
    height="34"
    rx="7"
    fill="#bfe6fb"
    stroke="#4b94bd"
    stroke-width="2.5"
  />
  <path d="M 35 -7 v 6 l -7 8" fill="none" stroke="#66727f"/>
  <path
    d="M -44 -22 l -2 -15 M -39 -22 l 1 -19 M -33 -22 l -2 -16 M -28 -22 l 4 -17"
    stroke="#dcb64a"
    stroke-width="3"
  />
  <path d="M -48 -27 h 26 l -4 14 h -18 Z" fill="#7fb069" stroke="#4e7d3e" stroke-width="2.5"/>
  <path d="M -60 38 H 60 L 55 56 H -55 Z" fill="#4f8fd1" stroke="#2f639b"/>
}

view Tower() {
  <path d="M 0 -60 V -78" stroke="#4b94bd" stroke-width="3"/>
  <path d="M 1 -79 l 20 6 l -20 7 Z" fill="#f2695c"/>
  <path d="M -44 40 V -20 C -44 -74 44 -74 44 -20 V 40 Z" fill="#dff4fd" stroke="#5aa9d2"/>
  <path
    d="M -43 -20 H 43 M -15 -20 C -15 -44 -8 -56 0 -60 C 8 -56 15 -44 15 -20"
    fill="none"
    stroke="#a5d6ee"
    stroke-width="2.5"
  />
  <path
    d="M -33 16 V -8 M -33 26 v 1 M -31 -30 q 3 -12 12 -18"
    fill="none"
    stroke="white"
    stroke-width="5"
  />
  <rect x="-50" y="38" width="100" height="15" rx="6" fill="#8a7bd8" stroke="#5c4fae"/>
}

view Hut() {
  <path d="M -48 50 V -18 L 0 -54 L 48 -18 V 50 Z" fill="#d09a5b" stroke="#7d4f24"/>
  <path
    d="M -47 -4 H 47 M -47 14 H 47 M -47 32 H 47 M -40 -22 H 40"
    stroke="#a9743b"
    stroke-width="2"
  />
  <path
    d="M -38 40 V 8 C -38 -34 38 -34 38 8 V 40 Z"
    fill="#5b3a20"
    stroke="#7d4f24"
    stroke-width="3"
  />
  <path d="M -56 -14 L 0 -57 L 56 -14" fill="none" stroke="#8f3128" stroke-width="15"/>
  <path d="M -56 -14 L 0 -57 L 56 -14" fill="none" stroke="#d9574a" stroke-width="8"/>
}

view Coconut() {
  <path
    d="M 0 -52 q -4 -16 -24 -16 q 4 14 24 16 q 8 -20 28 -16 q -6 16 -28 16"
    fill="#6fae5c"
    stroke="#44793a"
    stroke-width="2.5"
  />
  <circle r="54" fill="#80512e" stroke="#4c2d15"/>
  <path
    d="M -38 -26 l -4 7 M -22 -39 l -7 4 M 2 -44 h -8 M 24 -39 l 6 4 M 40 -24 l 3 7 M -47 -4 v 6 M 47 -2 v 6"
    stroke="#b08150"
    stroke-width="2.5"
  />
  <path d="M -26 41 A 40 38 0 1 1 26 41 Z" fill="#3c2515" stroke="#fff6e6" stroke-width="6"/>
}

view Carton() {
  <path
    d="M -50 -38 l -10 -19 h 46 l 12 19 M 50 -38 l 11 -15 h -44 l -15 15"
    fill="#e5bd85"
    stroke="#96692f"
    stroke-width="3"
  />
  <rect x="-50" y="-38" width="100" height="88" rx="3" fill="#d6a869" stroke="#96692f"/>
  <path
    d="M -40 40 V -8 l 8 -6 l 9 3 l 10 -6 l 11 4 l 11 -5 l 10 5 l 11 -3 l 10 8 V 40 Z"
    fill="#6f4d28"
    stroke="#96692f"
    stroke-width="2.5"
  />
  <path d="M -8 -36 h 16 v 13 l -4 -3 l -4 3 l -4 -3 l -4 3 Z" fill="#f3e2bd"/>
  <path
    d="M 28 -22 v -9 m -3 3 l 3 -3 l 3 3 M 39 -22 v -9 m -3 3 l 3 -3 l 3 3"
    fill="none"
    stroke="#a8322d"
    stroke-width="2"
  />
}

view Teapot() {
  <path d="M 38 -26 C 70 -56 78 -2 48 6" fill="none" stroke="#3b64ad" stroke-width="8"/>
  <path
    d="M -46 2 C -62 -4 -60 -28 -68 -42 l 13 -3 C -50 -34 -48 -26 -36 -24 Z"
    fill="#f7faff"
    stroke="#3b64ad"
    stroke-width="3.5"
  />
  <circle cy="-57" r="7" fill="#3b64ad"/>
  <path d="M -24 -40 C -20 -56 20 -56 24 -40 Z" fill="#c6d8f7" stroke="#3b64ad" stroke-width="3.5"/>
  <path
    d="M -32 51 C -66 30 -56 -30 -24 -40 H 24 C 56 -30 66 30 32 51 Z"
    fill="#f7faff"
    stroke="#3b64ad"
  />
  <path
    d="M -26 -26 Q 0 -36 26 -26"
    fill="none"
    stroke="#6f97dd"
    stroke-width="5"
    stroke-dasharray="0 11"
  />
  <path
    d="M -27 40 C -52 20 -38 -20 0 -20 S 52 20 27 40 Z"
    fill="#62759e"
    stroke="#3b64ad"
    stroke-width="2.5"
  />
}

view Loft() {
  live outline = "M -52 40 V -24 L -26 -52 H 26 L 52 -24 V 40 Z"

  <path d={@outline} fill="#eef3f4"/>
  <path d={@outline} fill="url(#mesh)" fill-opacity="0.6" stroke="#59646f"/>
  <path d="M 6 -18 H 50" stroke="#58a577" stroke-width="7"/>
  <rect x="-56" y="38" width="112" height="13" rx="6" fill="#6cbd8c" stroke="#3a7d55"/>
}

view SandBath() {
  <path d="M -30 -42 A 53 53 0 1 0 30 -42 Z" fill="#fdf3f6" stroke="#cf7d9b"/>
  <path d="M -46 24 Q -26 14 -4 26 T 45 26 A 51 51 0 0 1 -46 24 Z" fill="#efce83"/>
  <path
    d="M -28 31 h 0 M -12 40 h 0 M 4 34 h 0 M 18 42 h 0 M 30 35 h 0 M -2 47 h 0"
    stroke="#c79c47"
    stroke-width="3"
  />
  <path d="M 28 22 L 38 -10 m -5 -2 l 10 3" stroke="#e0604f"/>
  <path d="M -40 -6 q 2 -14 13 -23" fill="none" stroke="white" stroke-width="5"/>
  <rect x="-36" y="-52" width="72" height="13" rx="6" fill="#f0a5c0" stroke="#cf7d9b"/>
}

view Wheel(is_spinning: Bool) {
  <path d="M -34 57 L 0 0 L 34 57 Z" fill="none" stroke="#66727f" stroke-width="6"/>
  <g class="wheel" class.spinning={is_spinning}>
    <circle r="47" fill="#fff4d2" stroke="#c2861b" stroke-width="13"/>
    <path
      d="M -42 0 H 42 M 0 -42 V 42 M -30 -30 L 30 30 M -30 30 L 30 -30"
      stroke="#f0c35a"
      stroke-width="3"
    />
    <circle r="47" fill="none" stroke="#ffcd4a" stroke-width="7" stroke-dasharray="9 9.45"/>
    <circle r="7" fill="#e0604f"/>
  </g>
}
