// The ending's two kinds of chart.
import ./luck { Luck }
import ./pace { Pace }
import ./score { Score }

const width = 420.0
const luck_floor = 112.0
const tallest_bar = 62.0

// Shows how often this luck gets each score, with the player's score among them.
pub view LuckChart(score: Score, luck: Luck, unit: Str) {
  chances = luck.chances()
  slot = (width - 20.0) / F64(chances.size)
  peak = chances.max() else 1.0
  bar = score.bar()
  bar_x = 10.0 + F64(bar) * slot
  you_x = 10.0 + (F64(score.points) + 0.5) * slot

  <svg
    class="luck"
    viewBox="0 0 {width} 138"
    role="img"
    aria-label="Luck averages {luck.average().to_fixed(0)} {unit}. You had {score.points}."
  >
    if bar < chances.size {
      <rect
        class="beyond"
        x={bar_x}
        y="28"
        width={width - 10.0 - bar_x}
        height={luck_floor - 28.0}
      />
      <text class="bar" x={width - 10.0} y="131" text-anchor="end">"{bar} or more beats luck"</text>
    }
    for points, chance in chances key points {
      height = tallest_bar * chance / peak
      <rect
        class="chance"
        x={10.0 + (F64(points) + 0.1) * slot}
        y={luck_floor - height}
        width={slot * 0.8}
        height={height}
      />
    }
    <path class="axis" d="M10 {luck_floor}H{width - 10.0}"/>
    <text class="average" x="10" y="131">"Luck averages {luck.average().to_fixed(0)}"</text>
    <path class="needle" d="M{you_x} 22V{luck_floor}"/>
    <g class="you" transform="translate({you_x.clamp(36.0, width - 36.0)} 0)">
      <rect x="-36" width="72" height="24" rx="12"/>
      <text y="17" text-anchor="middle">"You: {score.points}"</text>
    </g>
  </svg>
}

pub data RoundPace { key round: Int, label: Text, pace: Pace }

// Shows each round's typical times as two dots on a line. The scale covers just the times shown.
pub view PaceChart(rounds: [RoundPace]) {
  times = rounds.flat_map(it => [it.pace.ordinary_ms, it.pace.slip_ms])
  quickest = times.min() else 0

  // A least span keeps a gap of a few milliseconds from filling the chart.
  span = max((times.max() else 0) - quickest, 150)

  <svg
    class="pace"
    viewBox="0 0 {width} {rounds.size * 26 + 26}"
    role="group"
    aria-label="Typical times"
  >
    <text class="ordinary" x="95" y="14">"● ordinary calls"</text>
    <text class="slip" x="225" y="14">"◆ slips"</text>
    <text x={width - 10.0} y="14" text-anchor="end">"slower →"</text>
    for i, row in rounds {
      ordinary_x = 150 + (row.pace.ordinary_ms - quickest) * 195 / span
      slip_x = 150 + (row.pace.slip_ms - quickest) * 195 / span
      side = if row.pace.slip_ms >= row.pace.ordinary_ms { 1 } else { -1 }
      <g class="round" transform="translate(0 {i * 26 + 38})">
        <text x="10" y="5">{row.label}</text>
        <path class="gap" d="M{ordinary_x} 0H{slip_x}"/>
        <circle class="ordinary" cx={ordinary_x} r="6"/>
        <path class="slip" d="M{slip_x} -7l7 7l-7 7l-7 -7z"/>
        <Time class="ordinary" x={ordinary_x} side={-side} ms={row.pace.ordinary_ms}/>
        <Time class="slip" x={slip_x} side={side} ms={row.pace.slip_ms}/>
      </g>
    }
  </svg>
}

view Time(x: Int, side: Int, ms: Int, ...text) {
  <text x={x + side * 11} y="5" text-anchor={if side > 0 { "start" } else { "end" }} ...>
    "{ms} ms"
  </text>
}
