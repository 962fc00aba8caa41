// The two signs of learning: right guesses at hiccups, and lost time at slips.
import ./calls { Call }
import ./dance { Step }
import ./luck { Luck, die_up_to }
import ./pattern { Pattern, places }
import ./program { hiccup_count }
import ./races { Race }

pub data Score { points: Int, out_of: Int, luck: Luck }

pub fn Score.is_clear(self) -> Bool { @luck.is_beaten_by(@points) }

// Anyone can tell that a call never comes twice running, so luck gets one guess in three. The bar
// is always that of a whole evening, or someone could pass by leaving after a lucky start.
const guessing_luck = Luck.of_dice(List.filled(hiccup_count, [0, 0, 1]))

pub fn guesses(steps: [Step]) -> Score {
  claim result.points == steps.count(s => s.cue.kind == :hiccup and s.first_key == s.cue.call)
  claim result.out_of == steps.count(s => s.cue.kind == :hiccup)

  var points = 0, out_of = 0
  for step in steps {
    if step.cue.kind != :hiccup { continue }
    out_of += 1
    if step.is_right() { points += 1 }
  }

  Score { points, out_of, luck: guessing_luck }
}

// A habit such as "after Circle, try Swing" matches at most half of the rules, which is 12 guesses.
pub proof fn a_habit_matches_half_at_most(pattern: Pattern, habit: [Call; 4]) {
  claim places.count(at => habit[Int(pattern.rule_at(at).second)] == pattern.rule_at(at).next) <= 4
}

// People are a little quicker on a call that feels overdue, with nothing learned, and ordinary
// calls are overdue more often than slips. So a race that's as close as this counts for luck.
pub const dead_heat_ms = 5

fn ms_at(steps: [Step], at: Int) -> Int { steps[at].ms else panic("only timed calls are raced") }

// To someone who has learned nothing, a slip is a call like any other. It's then as likely to
// finish in one position among its rivals as in another, like the roll of a die. A call that has no
// rivals gets a die that can only roll 0.
pub fn times(steps: [Step]) -> Score {
  judged = races.judged(steps)
  dice = List.filled_by(steps.size, at => die_up_to(races.rival_count(judged, at)))
  Score {
    points: judged.count(race => ms_at(steps, race.slip) - ms_at(steps, race.rival) > dead_heat_ms),
    out_of: judged.size,
    luck: Luck.of_dice(dice),
  }
}

// Returns the middle time, or the midpoint of the middle two, rounded down.
pub fn median(ms: [Int]) -> Int? {
  if ms.is_empty() { return none }
  ordered = ms.sorted()
  (ordered[(ms.size - 1) / 2] + ordered[ms.size / 2]) / 2
}

pub data Pace { ordinary_ms: Int, slip_ms: Int }

// Returns the typical times of the calls in these races.
pub fn pace(steps: [Step], raced: [Race]) -> Pace? {
  slips = raced.chunks_by(race => race.slip).map(heat => heat[0].slip)
  Pace {
    ordinary_ms: try median(raced.map(race => ms_at(steps, race.rival))),
    slip_ms: try median(slips.map(slip => ms_at(steps, slip))),
  }
}
