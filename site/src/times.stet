// The second sign of learning: time lost at slips.
import ./attempts { Attempt }
import ./dance { Step }
import ./luck { Die, Luck, die_up_to, is_plain }
import ./races { Favorite, Race, ms_at }
import ./score { Score }

part proofs/times

// Hands have small quirks that no die allows for, so a race as close as this counts for luck.
pub const dead_heat_ms = 5

pub spec fn is_lost(steps: [Step], race: Race) -> Bool {
  steps.get(race.slip)?.ms is some(slip_ms)
    and steps.get(race.rival)?.ms is some(rival_ms)
    and slip_ms - rival_ms > 5
}

pub spec fn is_score_of_races(score: Score, steps: [Step], raced: [Race]) -> Bool {
  score.points == raced.count(race => is_lost(steps, race))
    and score.out_of == raced.size
    and score.blind_luck.dice.size == steps.size
    and every at, die in score.blind_luck.dice {
      is_plain(die) and die.size == raced.count(race => race.slip == at) + 1
    }
}

// Counts the races of this slip that have this favorite.
pub fn favored(steps: [Step], raced: [Race], slip: Int, favorite: Favorite) -> Size {
  require raced.all(race => 0 <= race.slip < steps.size and 0 <= race.rival < steps.size)
  claim never panics

  raced.count(race => race.slip == slip and race.favorite(steps) == favorite)
}

pub spec fn are_overdue_dice(dice: [Die], steps: [Step], raced: [Race]) -> Bool {
  dice.size == steps.size and every at, die in dice {
    die.size == favored(steps, raced, at, :neither) + 1
      and every rolled, face in die { face == favored(steps, raced, at, :rival) + rolled }
  }
}

// Four of the eight rules give the overdue call, and only two of the slips do. So this is the luck
// of someone who expects it: a race that has a favorite goes to it, and the rest are rolled for.
fn overdue_die(steps: [Step], raced: [Race], slip: Int) -> Die {
  given = favored(steps, raced, slip, :rival)
  Die(die_up_to(favored(steps, raced, slip, :neither)).map(rolled => Size(given + rolled)))
}

// To someone who has learned nothing, a slip is a call like any other. It's then as likely to
// finish in one position among its rivals as in another, like the roll of a die. A call that has no
// rivals gets a die that can only roll 0.
pub fn score(steps: [Step], attempt: Attempt) -> Score {
  claim is_score_of_races(result, steps, races.judged(steps)) and result.attempt == attempt
  claim are_overdue_dice(result.biased_luck.dice, steps, races.judged(steps))

  judged = races.judged(steps)
  dice = List.filled_by(steps.size, at => die_up_to(races.rival_count(judged, at)))
  Score {
    points: judged.count(race => ms_at(steps, race.slip) - ms_at(steps, race.rival) > dead_heat_ms),
    out_of: judged.size,
    attempt,
    blind_luck: Luck.of_dice(dice),
    biased_luck: Luck.of_dice(List.filled_by(steps.size, at => overdue_die(steps, judged, at))),
  }
}

// Whether the player only ever got quicker through this round, or only ever slower. Different pairs
// of keys aren't compared, so their fingers can be as uneven as they like.
pub spec fn only_drifts(steps: [Step], round: Int) -> Bool {
  never_moves(steps, round, 1) or never_moves(steps, round, -1)
}

pub spec fn never_moves(steps: [Step], round: Int, direction: Int) -> Bool {
  every later in 0..steps.size {
    every earlier in 0..later {
      if steps[earlier].cue.round == round
          and steps[later].cue.round == round
          and steps[earlier].cue.place == steps[later].cue.place
          and steps[earlier].ms is some(before)
          and steps[later].ms is some(after) {
        (after - before) * direction <= 0
      }
    }
  }
}

// Practice or tiring alone is never taken for learning, however fast or unevenly it sets in.
pub proof fn drift_is_not_learning(steps: [Step], attempt: Attempt) {
  require every round in 2..=7 { only_drifts(steps, round) }
  claim not score(steps, attempt).is_clear()

  drift_loses_half_at_most(steps, 2, races.of_round(steps, 2))
  drift_loses_half_at_most(steps, 3, races.of_round(steps, 3))
  drift_loses_half_at_most(steps, 4, races.of_round(steps, 4))
  drift_loses_half_at_most(steps, 5, races.of_round(steps, 5))
  drift_loses_half_at_most(steps, 6, races.of_round(steps, 6))
  drift_loses_half_at_most(steps, 7, races.of_round(steps, 7))
  half_is_not_clear(score(steps, attempt), steps, races.judged(steps))
}

// Nor is being quick on overdue calls, however much quicker, and whenever the player leaves.
pub proof fn a_head_start_is_not_learning(steps: [Step], attempt: Attempt) {
  require every race in races.judged(steps) {
    if is_lost(steps, race) { race.favorite(steps) == :rival }
  }

  claim not score(steps, attempt).is_clear()

  scored = score(steps, attempt)
  head_starts_are_not_clear(
    scored.biased_luck.dice,
    scored.points,
    attempt,
    steps,
    races.judged(steps),
  )
}
