// Chooses the ordinary calls that each slip is raced against.
import ./calls { Call }
import ./dance { Dance, Step }
import ./program { calm_calls, first_judged_round, round_count }

// A slip and an ordinary call, each by its position among the evening's steps.
pub data Race { slip: Int, rival: Int }

pub fn Race.is_slip_first(self) -> Bool { @slip < @rival }

pub fn ms_at(steps: [Step], at: Int) -> Int {
  steps[at].ms else panic("only timed calls are raced")
}

// Whether each of the other three calls has been heard since this step's call last was.
pub fn is_overdue(steps: [Step], at: Int) -> Bool {
  require 0 <= at < steps.size
  claim never panics

  last_heard = steps[..at].find_last_where(step => step.cue.call == steps[at].cue.call) else -1
  Call.all.all(call => steps[last_heard + 1..at + 1].any(step => step.cue.call == call))
}

pub type Favorite = slip | rival | neither

// People expect an overdue call with nothing learned, so it has a head start on one that isn't.
pub fn Race.favorite(self, steps: [Step]) -> Favorite {
  require 0 <= @slip < steps.size and 0 <= @rival < steps.size
  claim never panics

  match (is_overdue(steps, @slip), is_overdue(steps, @rival)) {
    (true, false) => :slip
    (false, true) => :rival
    else => :neither
  }
}

// Whether these are a slip and an ordinary call of this round that took the same two keys.
pub spec fn is_fair(steps: [Step], round: Int, race: Race) -> Bool {
  is_comparable(steps, round, race.slip)
    and is_comparable(steps, round, race.rival)
    and steps[race.slip].cue.kind == :slip
    and steps[race.rival].cue.kind == :ordinary
    and steps[race.slip].cue.place == steps[race.rival].cue.place
}

pub spec fn is_comparable(steps: [Step], round: Int, at: Int) -> Bool {
  2 <= at < steps.size
    and steps[at].ms is not none
    and steps[at].cue.round == round
    and steps[at - 1].cue.round == round
    and steps[at - 1].cue.kind == :ordinary
    and steps[at - 2].cue.round == round
    and steps[at - 2].cue.kind == :ordinary
}

pub proof fn rivals_took_the_same_two_keys(dance: Dance, round: Int, race: Race) {
  require is_fair(dance.steps, round, race)
  claim dance.steps[race.slip].cue.call == dance.steps[race.rival].cue.call
  claim dance.steps[race.slip - 1].cue.call == dance.steps[race.rival - 1].cue.call
}

pub spec fn copies(races: [Race], race: Race) -> Int { races.count(other => other == race) }

pub spec fn slips_first(races: [Race]) -> Int { races.count(race => race.slip < race.rival) }

pub spec fn shorter_side(races: [Race]) -> Int {
  min(slips_first(races), races.size - slips_first(races))
}

// Whether a step of this round has a time that can be compared. A call just after a surprise or a
// rest is slow for that reason alone, and no slip comes there.
fn is_settled(steps: [Step], round: Int, at: Int) -> Bool {
  require 0 <= at < steps.size
  claim result == is_comparable(steps, round, at)

  at >= calm_calls
    and steps[at].cue.round == round
    and steps[at].ms is not none
    and steps[at - calm_calls..at].all(
      step => step.cue.round == round and step.cue.kind == :ordinary
    )
}

// Returns every race between a slip and an ordinary call that left the caller at the same place.
// Those asked for the same key after the same key, so a nimble finger favors neither.
fn possible_races(steps: [Step], round: Int) -> List<Race> {
  claim every race: Race { copies(result, race) == Int(is_fair(steps, round, race)) }

  var races = List<Race>()
  for slip, step in steps {
    if step.cue.kind != :slip or not is_settled(steps, round, slip) { continue }
    for rival, other in steps {
      invariant every race: Race {
        copies(races, race) == Int(
          is_fair(steps, round, race)
            and (race.slip < slip or (race.slip == slip and race.rival < rival))
        )
      }

      if other.cue.kind != :ordinary or other.cue.place != step.cue.place { continue }
      if is_settled(steps, round, rival) { races.push(Race { slip, rival }) }
    }
  }

  races
}

// People speed up or tire as a round goes on, and its slips tend to come early. So races are left
// out until the slip comes first in exactly half. This is given no times, so it can't pick winners.
fn evened(possible: [Race]) -> List<Race> {
  claim slips_first(result) * 2 == result.size
  claim every race: Race { copies(result, race) <= copies(possible, race) }

  // No more are left out than have to be.
  claim slips_first(result) == shorter_side(possible)

  var races = possible.list()
  loop {
    invariant shorter_side(races) == shorter_side(possible)

    slip_first = races.count(race => race.is_slip_first())
    if slip_first * 2 == races.size { return races }
    _ = races.remove(least_missed(races, slip_first * 2 > races.size))
  }
}

// Returns the position of the race on this side that says least. That's one whose slip has the most
// rivals, and of those, the one whose calls are furthest apart.
fn least_missed(races: [Race], is_slip_first: Bool) -> Int {
  claim 0 <= result < races.size and races[result].is_slip_first() == is_slip_first

  side = races.filter(race => race.is_slip_first() == is_slip_first)
  least = side.max_by(race => (rival_count(races, race.slip), (race.slip - race.rival).abs()))
    else panic("the longer side has a race")
  races.find(least) else panic("it's one of the races")
}

pub fn rival_count(races: [Race], slip: Int) -> Size { races.count(race => race.slip == slip) }

pub fn of_round(steps: [Step], round: Int) -> List<Race> {
  claim every race in result { is_fair(steps, round, race) and copies(result, race) == 1 }
  claim slips_first(result) * 2 == result.size
  claim slips_first(result) == shorter_side(possible_races(steps, round))

  evened(possible_races(steps, round))
}

// People speed up a lot while they find the keys, so the warm-up isn't judged. A round that wasn't
// danced has no races.
pub fn judged(steps: [Step]) -> List<Race> {
  claim result
    == of_round(steps, 2)
      + of_round(steps, 3)
      + of_round(steps, 4)
      + of_round(steps, 5)
      + of_round(steps, 6)
      + of_round(steps, 7)

  var races = List<Race>()
  for round in first_judged_round..=round_count { races.append(of_round(steps, round)) }
  races
}
