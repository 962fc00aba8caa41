import test_tabs { css }
import ./player { after_round }

with test_tabs

test "the ring and the rules are the ones that the calls followed" {
  set_time_limit(120s)
  var player = after_round(1)
  player.start_next_round()
  player.leave_early()
  player.tell("They seemed random")
  tab = player.tab
  ring = tab.texts(css(".place text"))
  rules = tab.texts(css(".rules button"))
  expect ring.size == 8 and Set.of(rules).size == 8
  for i in 0..8 {
    (first, second, next) = (ring[(i + 7) % 8], ring[i], ring[(i + 1) % 8])
    expect next == player.usual_after(first, second)
    expect rules[i] == "{first} {second} → {next}"
  }

  // The one round that was danced had one slip for each rule.
  tab.click(css(".rules button:nth-child(4)"))
  expect tab.texts(css(".place.chosen text")) == ring[2..5]
  [usual, slip] = tab.texts(css(".slip-note b")) else panic("the note names two calls")
  expect usual == ring[4]
  heard = player.heard
  runs = List.filled_by(heard.size - 2, i => heard[i..i + 3].list())
  expect runs.count(run => run == [ring[2], ring[3], slip]) == 1

  // The slip's arrow points at its call, and at the place that he carried on from.
  (from, to) = ends_of(tab.attribute(css(".shortcut"), "d") else "")
  landing = to.round().to_int_clamped() % 8
  at = runs.find_where(run => run == [ring[2], ring[3], slip]) else panic("it was heard")
  expect from.is_near(3.0, 1e-6) and ring[landing] == slip
  expect heard[at + 3] == ring[(landing + 1) % 8]
}

// Returns where a path starts and ends, each in places clockwise from the top of the ring.
fn ends_of(path: Str) -> (F64, F64) {
  words = path.replace("M", "").replace("A", " ").replace("Q", " ")
  numbers = words.split(' ').list().filter_map(word => word.to_float())
  [x, y] = numbers.last_items(2) else panic("a path ends at a point")
  (places_round(numbers[0], numbers[1]), places_round(x, y))
}

fn places_round(x: F64, y: F64) -> F64 { (x.atan2(-y).to_degrees() / 45.0).floor_mod(8.0) }

test "the ring's arrows run clockwise, from each place to the next" {
  for place in places {
    (from, to) = ends_of(arc_from(place))
    expect F64(place) < from < to < F64(place + 1)
  }
}
