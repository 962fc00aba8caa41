// Chooses the ordinary calls that each slip is raced against.
import ./dance { Step }
import ./program { calm_calls, first_judged_round, round_count }

// A slip and an ordinary call, each by its position among the evening's steps.
pub data Race { slip: Int, rival: Int }

pub fn Race.is_slip_first(self) -> Bool { @slip < @rival }

// Whether a step of this round has a time that can be compared. A call just after a surprise or a
// rest is slow for that reason alone, and no slip comes there.
fn is_settled(steps: [Step], round: Int, at: Int) -> Bool {
  at >= calm_calls
    and steps[at].cue.round == round
    and steps[at].ms is not none
    and steps[at - calm_calls..at].all(
      step => step.cue.round == round and step.cue.kind == :ordinary
    )
}

// Returns every race between a slip and an ordinary call that left the caller at the same place.
// Those asked for the same key after the same key, so a nimble finger favors neither.
fn possible_races(steps: [Step], round: Int) -> List<Race> {
  var races = List<Race>()
  for slip, step in steps {
    if step.cue.kind != :slip or not is_settled(steps, round, slip) { continue }
    for rival, other in steps {
      if other.cue.kind != :ordinary or other.cue.place != step.cue.place { continue }
      if is_settled(steps, round, rival) { races.push(Race { slip, rival }) }
    }
  }

  races
}

// People speed up or tire as a round goes on, and its slips tend to come early. So races are left
// out until the slip comes first in exactly half. This is given no times, so it can't pick winners.
fn evened(take possible: List<Race>) -> List<Race> {
  var races = possible
  loop {
    slip_first = races.count(race => race.is_slip_first())
    if slip_first * 2 == races.size { return races }
    _ = races.remove(least_missed(races, slip_first * 2 > races.size))
  }
}

// Returns the position of the race on this side that says least. That's one whose slip has the most
// rivals, and of those, the one whose calls are furthest apart.
fn least_missed(races: [Race], is_slip_first: Bool) -> Int {
  side = races.filter(race => race.is_slip_first() == is_slip_first)
  least = side.max_by(race => (rival_count(races, race.slip), (race.slip - race.rival).abs()))
    else panic("the longer side has a race")
  races.find(least) else panic("it's one of the races")
}

pub fn rival_count(races: [Race], slip: Int) -> Size { races.count(race => race.slip == slip) }

pub fn of_round(steps: [Step], round: Int) -> List<Race> { evened(possible_races(steps, round)) }

// People speed up a lot while they find the keys, so the warm-up isn't judged.
pub fn judged(steps: [Step]) -> List<Race> {
  var races = List<Race>()
  for round in first_judged_round..=round_count { races.append(of_round(steps, round)) }
  races
}
