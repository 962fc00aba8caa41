// The typical times that the rests and the ending tell. They decide nothing.
import ./dance { Step }
import ./races { Race, ms_at }

// Returns the middle time, or the midpoint of the middle two, rounded toward 0.
pub fn median(ms: [Int]) -> Int? {
  claim (result is none) == ms.is_empty()
  claim if result is some(middle) {
    ms.count(it => it > middle) * 2 <= ms.size and ms.count(it => it < middle) * 2 <= ms.size
  }

  if ms.is_empty() { return none }
  ordered = ms.sorted()
  (ordered[(ms.size - 1) / 2] + ordered[ms.size / 2]) / 2
}

fn ms_lost(steps: [Step], race: Race) -> Int { ms_at(steps, race.slip) - ms_at(steps, race.rival) }

pub data Pace { ordinary_ms: Int, slip_ms: Int }

// Returns the typical times of the calls in these races. The gap between them is taken race by
// race, since fingers and rounds differ by more than a slip costs.
pub fn Pace.of(steps: [Step], raced: [Race]) -> Pace? {
  claim (result is none) == raced.is_empty()

  // The gap that's told is a middling one, so it can't say the opposite of most of the races.
  claim if result is some(told) {
    raced.count(race => ms_lost(steps, race) > told.slip_ms - told.ordinary_ms) * 2 <= raced.size
      and raced.count(race => ms_lost(steps, race) < told.slip_ms - told.ordinary_ms) * 2
        <= raced.size
  }

  ordinary_ms = try median(raced.map(race => ms_at(steps, race.rival)))
  gap = try median(raced.map(race => ms_lost(steps, race)))
  Pace { ordinary_ms, slip_ms: ordinary_ms + gap }
}
