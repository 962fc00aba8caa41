// Shows the ring, and the eight rules that are read off it.
import math { tau }
import ./marks { Chip, Shape }
import ./pattern { Pattern, Place, Rule, next_place, place_count, places, previous_place, twin }

const ring_radius = 140.0

pub view Secret(secret: Pattern) {
  var chosen: Place = 1

  <section class="sheet light secret">
    <Ring secret={secret} chosen={@chosen}/>
    <div class="stack">
      <p class="eyebrow">"The secret"</p>
      <h2>"Eight calls, round and round"</h2>
      <p>
        "Each move is on the ring twice, so no key is favored, and one call never gave away the "
        "next. Two calls did. Pick a rule to find it on the ring."
      </p>
      <div class="rules" role="group" aria-label="The eight rules">
        for place in places {
          <button class="plain" aria-pressed={place == @chosen} on.click={@chosen = place}>
            <RuleText rule={secret.rule_at(place)}/>
          </button>
        }
      </div>
      <p class="slip-note">
        "To cover his tracks, Jeb sometimes slipped. In place of this rule's "
        <b>{secret.rule_at(@chosen).next.label}</b>
        " he'd call "
        <b>{secret.rule_at(twin(@chosen)).next.label}</b>
        ", and carry on round from there."
      </p>
    </div>
  </section>
}

pub view RuleText(rule: Rule) {
  <span class="rule">
    <Chip call={rule.first}/> " " <Chip call={rule.second}/> " → " <Chip call={rule.next}/>
  </span>
}

// Returns the point that's this many places round the ring, clockwise from the top.
fn point(along: F64) -> (F64, F64) {
  angle = along * tau / F64(place_count)
  (ring_radius * angle.sin(), -ring_radius * angle.cos())
}

// Returns the path from one place to the next, which stops short of both.
fn arc_from(place: Place) -> Text {
  (x1, y1) = point(F64(place) + 0.36)
  (x2, y2) = point(F64(place) + 0.6)
  "M{x1} {y1}A{ring_radius} {ring_radius} 0 0 1 {x2} {y2}"
}

// Returns the path of a slip from this place, which bends through the inside of the ring.
fn shortcut_from(place: Place) -> Text {
  (x1, y1) = point(F64(place))
  (x2, y2) = point(F64(next_place(twin(place))))
  "M{x1 * 0.72} {y1 * 0.72}Q0 0 {x2 * 0.68} {y2 * 0.68}"
}

view Ring(secret: Pattern, chosen: Place) {
  order = places.map(place => Text(secret.call_at(place).label)).join(", ")
  in_rule = [previous_place(chosen), chosen, next_place(chosen)]

  <svg viewBox="-184 -184 368 368" role="img" aria-label="A ring of calls: {order}">
    <marker id="arrow" viewBox="-4 -5 9 10" markerWidth="3.6" markerHeight="4" orient="auto">
      <path d="M-4 -5L5 0L-4 5z" fill="context-stroke"/>
    </marker>
    <path class="shortcut" d={shortcut_from(chosen)} marker-end="url(#arrow)"/>
    for place in places {
      (x, y) = point(F64(place))
      call = secret.call_at(place)
      <path
        class="arc"
        class.chosen={place == chosen or next_place(place) == chosen}
        d={arc_from(place)}
        marker-end="url(#arrow)"
      />
      <g
        class="place call-{call.name}"
        class.chosen={in_rule.has(place)}
        transform="translate({x} {y})"
      >
        <circle r="35"/>
        <g transform="translate(0 -9)"><Shape call={call}/></g>
        <text y="18">{call.label}</text>
      </g>
    }
  </svg>
}
