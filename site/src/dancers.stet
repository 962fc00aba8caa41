// Draws the dancers, in the barn's coordinates.
import ./figures { Pose, Spot, Square }

const floor_width = 235.0
const floor_depth = 74.0
const shoulder_y = -54.0
const longest_reach = 30.0

const clothes: List<Literal> = ["#e8604c", "#f2b134", "#4fb39b", "#8fa3f5"]
const skins: List<Literal> = ["#f3c9a3", "#8d5a3b", "#c98e62", "#f7d7bb", "#6b422b"]
const hairs: List<Literal> = ["#2b1a14", "#b5541f", "#e8c56b", "#4a2c1a"]

pub view Dancers(square: Square) {
  <g class="dancers">
    for pose in square.poses() {
      <Dancer pose={pose} flare={square.depth(:swing)} lift={square.depth(:star)}/>
    }
  </g>
}

// `flare` spreads a skirt, and `lift` raises the hand that reaches for the middle.
view Dancer(pose: Pose, flare: F64, lift: F64) {
  x = 500.0 + pose.spot.x * floor_width
  y = 460.0 + pose.spot.y * floor_depth
  color = clothes[pose.dancer / 2]
  skin = skins[pose.dancer % 5]
  has_skirt = pose.dancer % 2 == 1
  kick = pose.stride * 7.0

  <g class="dancer" transform="translate({x} {y}) scale({1.12 + 0.1 * pose.spot.y})">
    <ellipse rx="19" ry="5" fill="#2a1408" opacity="0.3"/>
    <g transform="translate(0 {-5.0 * pose.stride.abs()})" stroke-linecap="round">
      <path
        d="M-5 -32L{kick - 6.0} -5M5 -32L{6.0 - kick} -5"
        stroke={if has_skirt { skin } else { "#2f4670" }}
        stroke-width={if has_skirt { 5 } else { 8 }}
      />
      <path d="M{kick - 9.0} -3h4M{5.0 - kick} -3h4" stroke="#3a1f12" stroke-width="7"/>
      <path d={arms(pose, lift)} stroke={skin} stroke-width="5.5"/>
      <rect x="-10" y="-59" width="20" height="29" rx="7" fill={color}/>
      if has_skirt {
        <Skirt color={color} hem={20.0 + 12.0 * flare} length={22.0 - 7.0 * flare}/>
      } else {
        <path d="M-9 -32h18" stroke="#3a1f12" stroke-width="4"/>
        <path d="M-7 -58h14l-7 9z" fill="#fff6e3"/>
      }
      <Head skin={skin} hair={hairs[pose.dancer / 2]} has_hat={not has_skirt}/>
    </g>
  </g>
}

// Returns the path of both arms. Whichever hand reaches further left belongs to the left shoulder.
fn arms(pose: Pose, lift: F64) -> Text {
  side = if pose.hands[0].x <= pose.hands[1].x { -1.0 } else { 1.0 }
  arm(pose.spot, pose.hands[0], side, 0.0) + arm(pose.spot, pose.hands[1], -side, lift)
}

fn arm(from: Spot, to: Spot, side: F64, lift: F64) -> Text {
  reach = (to.x - from.x) * floor_width
  across = reach + side * max(0.0, 7.0 - reach.abs())
  down = 19.0 + (to.y - from.y) * floor_depth - 42.0 * lift - reach.abs() * 0.15
  scale = min(1.0, longest_reach / max(1.0, across.hypot(down)))
  "M{side * 9.0} {shoulder_y}l{across * scale} {down * scale}"
}

view Skirt(color: Literal, hem: F64, length: F64) {
  bottom = length - 40.0

  <path
    d="M{-hem} {bottom}Q0 {bottom + 9.0} {hem} {bottom}"
    fill="none"
    stroke="#fff6e3"
    stroke-width="7"
  />
  <path d="M-8 -41h16L{hem} {bottom}Q0 {bottom + 8.0} {-hem} {bottom}z" fill={color}/>
  <path d="M-8 -41h16" stroke="#fff6e3" stroke-width="3"/>
}

view Head(skin: Literal, hair: Literal, has_hat: Bool) {
  if not has_hat {
    <path d="M-12 -70l-4 14M12 -70l4 14" stroke={hair} stroke-width="6"/>
  }
  <circle cy="-70" r="11.5" fill={skin}/>
  <path d="M-4 -70v1M4 -70v1" stroke="#24130c" stroke-width="2.6"/>
  <path d="M-3.5 -65q3.5 3 7 0" fill="none" stroke="#24130c" stroke-width="1.3"/>
  if has_hat {
    <path d="M-10 -77l2 -12q8 3 16 0l2 12z" fill="#5a3119"/>
    <path d="M-19 -80q19 7 38 0" fill="none" stroke="#44230f" stroke-width="4.5"/>
  } else {
    <path d="M-13 -69a13 14 0 0 1 26 0q-8 -3 -13 -8q-5 5 -13 8z" fill={hair}/>
  }
}
