// The scenery. The picture runs from -300 to 1300, and a phone sees only 220 to 780 of that.

const bulb_count = 21

// The string of bulbs lights up from left to right, as far as `lit`, which runs from 0 to 1.
pub view Barn(lit: F64) {
  <defs>
    <radialGradient id="lamplight">
      <stop offset="0" stop-color="#ffd98a" stop-opacity="0.55"/>
      <stop offset="1" stop-color="#ffd98a" stop-opacity="0"/>
    </radialGradient>
    <radialGradient id="dusk" r="0.62">
      <stop offset="0.35" stop-color="#1d100c" stop-opacity="0"/>
      <stop offset="1" stop-color="#1d100c" stop-opacity="0.85"/>
    </radialGradient>
  </defs>
  <Wall/>
  <Floor/>
  <g transform="translate(60 110)"><Window/></g>
  <g transform="translate(905 165)"><StarQuilt/></g>
  <g transform="translate(20 338)"><Bale/></g>
  <g transform="translate(62 292)"><Bale/></g>
  <g transform="translate(124 338)"><Bale/></g>
  <g transform="translate(880 338)"><Bale/></g>
  <g transform="translate(884 292)"><Hen/></g>
  <rect x="-300" width="1600" height="560" fill="url(#dusk)"/>
  <ellipse cx="500" cy="440" rx="430" ry="135" fill="url(#lamplight)"/>
  <Bulbs lit={lit}/>
}

view Wall() {
  <rect x="-300" width="1600" height="320" fill="#6e2a20"/>
  for plank in 0..32 {
    <rect x={plank * 50 - 300} width="48" height="320" fill="hsl(9 52% {27 + plank * 7 % 5}%)"/>
  }
  <path
    d="M-300 14h1600M-70 0v320M1070 0v320M-70 130L50 14M1070 130L950 14M-300 308h1600"
    stroke="#3d1d12"
    stroke-width="26"
  />
}

view Floor() {
  <rect x="-300" y="320" width="1600" height="240" fill="#a56c38"/>
  for board in -16..=16 {
    <path d="M{500 + board * 56} 320L{500 + board * 105} 560" stroke="#7f4d25" stroke-width="2"/>
  }
}

view Window() {
  <rect x="-62" y="-12" width="134" height="134" fill="#1b2750"/>
  <path d="M42 6a19 19 0 1 0 14 30a16 16 0 0 1 -14 -30" fill="#fdf0c4"/>
  <path
    d="M-40 10v.1M-16 34v.1M-44 74v.1M28 72v.1M54 84v.1"
    stroke="#fdf0c4"
    stroke-width="3.5"
    stroke-linecap="round"
  />
  <path d="M-62 104q34 -20 70 -4t64 -2v24h-134z" fill="#111a36"/>
  <path
    d="M-62 -12h134v134h-134zM5 -12v134M-62 55h134"
    fill="none"
    stroke="#e9d3a8"
    stroke-width="7"
  />
}

view StarQuilt() {
  <rect x="-58" y="-58" width="116" height="116" fill="#f3e3c0" stroke="#3d1d12" stroke-width="6"/>
  for point in 0..8 {
    <path
      d="M0 0V-29L20 -49V-20z"
      transform="rotate({point / 2 * 90}) scale({1 - point % 2 * 2} 1)"
      fill={if point % 2 == 0 { "#c8452f" } else { "#2f6f73" }}
    />
  }
}

// A bale of hay, which stands on the origin.
pub view Bale() {
  <rect x="-52" y="-46" width="104" height="46" rx="7" fill="#d9a845"/>
  <path d="M-44 -36h22M8 -38h30M-14 -24h26M-42 -13h18M20 -12h24" stroke="#b3832c" stroke-width="2"/>
  <path d="M-24 -46v46M24 -46v46" stroke="#7a4a1e" stroke-width="3"/>
}

view Hen() {
  <g class="hen">
    <path d="M-18 -38q2 14 14 12q14 0 28 -12q6 38 -22 38q-28 0 -30 -38z" fill="#fff6e3"/>
    <path d="M-29 -46q1 -10 6 -4q4 -8 7 3z" fill="#e0442e"/>
    <circle cx="-22" cy="-39" r="9" fill="#fff6e3"/>
    <path d="M-30 -41l-8 3l8 3z" fill="#f2b134"/>
    <circle cx="-25" cy="-40" r="1.6" fill="#24130c"/>
    <path d="M-8 -17q10 10 21 -3" fill="none" stroke="#dcc9a2" stroke-width="2.5"/>
  </g>
}

// Returns the height of the wire, which hangs in three swags.
fn wire_y(x: Int) -> Int {
  along = (x - 80).floor_mod(280)
  26 + along * (280 - along) / 700
}

view Bulbs(lit: F64) {
  <path
    d="M80 26q140 56 280 0q140 56 280 0q140 56 280 0"
    fill="none"
    stroke="#24130c"
    stroke-width="2.5"
  />
  for bulb in 0..bulb_count {
    x = 100 + bulb * 40
    <g
      class="bulb"
      class.lit={F64(bulb + 1) <= lit * F64(bulb_count)}
      transform="translate({x} {wire_y(x) + 8})"
    >
      <circle class="glow" r="30" fill="url(#lamplight)"/>
      <ellipse rx="6" ry="8"/>
    </g>
  }
}
