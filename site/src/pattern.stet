// The caller's secret: a ring of eight calls that he goes round and round.
//
// Each call stands at two places on the ring, with a different call after each. So one call never
// says what comes next, and two calls always do. Those are the eight hidden rules.
import ./calls { Call }

pub const place_count = 8

pub type Place = Int where 0 <= it < place_count

pub const places: List<Place> = [0, 1, 2, 3, 4, 5, 6, 7]

pub fn next_place(place: Place) -> Place { (place + 1) % place_count }

pub fn previous_place(place: Place) -> Place { (place + place_count - 1) % place_count }

// The other place that has the same call.
pub table twin(place: Place) -> Place {
  0    => 6
  1    => 4
  2    => 7
  3    => 5
  4    => 1
  5    => 3
  6    => 0
  else => 2
}

// Every ring has the shape a b c d b d a c. Patterns differ in which call plays which part.
pub type Pattern { a: Call, b: Call, c: Call, d: Call }
  claim @a != @b and @a != @c and @a != @d and @b != @c and @b != @d and @c != @d

pub fn Pattern.of(a: Call, b: Call, c: Call, d: Call) -> Pattern? {
  if a == b or a == c or a == d or b == c or b == d or c == d { return none }
  Pattern { a, b, c, d }
}

pub fn Pattern.call_at(self, place: Place) -> Call {
  match place {
    0 | 6 => @a
    1 | 4 => @b
    2 | 7 => @c
    else => @d
  }
}

// After `first` and then `second` comes `next`.
pub data Rule { first: Call, second: Call, next: Call }

// Returns the rule that applies when the caller has just reached this place.
pub fn Pattern.rule_at(self, place: Place) -> Rule {
  Rule {
    first: @call_at(previous_place(place)),
    second: @call_at(place),
    next: @call_at(next_place(place)),
  }
}

// Whether one of the eight rules gives these three calls in a row.
pub spec fn Pattern.allows(self, first: Call, second: Call, next: Call) -> Bool {
  any place in 0..place_count { @rule_at(place) == Rule { first, second, next } }
}

// Whether the ring runs straight across the keys, as D F J K or K J F D. People would spot that,
// and fingers roll through it quickly without having learned anything.
fn Pattern.has_sweep(self) -> Bool {
  places.any(start => {
    run = [0, 1, 2, 3].map(step => @call_at((start + step) % place_count))
    run == Call.all or run == Call.all.reversed()
  })
}

// Returns the patterns that the caller chooses from.
pub fn all() -> List<Pattern> {
  var found = List<Pattern>()
  for a in Call.all {
    for b in Call.all {
      for c in Call.all {
        for d in Call.all {
          if Pattern.of(a, b, c, d) is some(pattern) and not pattern.has_sweep() {
            found.push(pattern)
          }
        }
      }
    }
  }

  found
}

// No key is more common than another.
pub proof fn every_call_is_on_the_ring_twice(pattern: Pattern, call: Call) {
  claim places.count(place => pattern.call_at(place) == call) == 2
}

pub proof fn no_call_comes_twice_running(pattern: Pattern, place: Place) {
  claim pattern.call_at(place) != pattern.call_at(next_place(place))
}

pub proof fn rules_never_disagree(pattern: Pattern, first: Call, second: Call, x: Call, y: Call) {
  claim if pattern.allows(first, second, x) and pattern.allows(first, second, y) { x == y }
}
