// The two signs of learning: right guesses at hiccups, and lost time at slips.
import ./calls { Call }
import ./dance { Step }
import ./luck { Luck }
import ./pattern { Pattern, places }
import ./program { calm_calls, first_judged_round, hiccup_count, round_count }

pub data Score { points: Int, out_of: Int, luck: Luck }

pub fn Score.is_clear(self) -> Bool { @luck.is_beaten_by(@points) }

// Anyone can tell that a call never comes twice running, so luck gets one guess in three. The bar
// is always that of a whole evening, or someone could pass by leaving after a lucky start.
const guessing_luck = Luck.of_dice(List.filled(hiccup_count, [0, 0, 1]))

pub fn guesses(steps: [Step]) -> Score {
  claim result.points == steps.count(s => s.cue.kind == :hiccup and s.first_key == s.cue.call)
  claim result.out_of == steps.count(s => s.cue.kind == :hiccup)

  var points = 0, out_of = 0
  for step in steps {
    if step.cue.kind != :hiccup { continue }
    out_of += 1
    if step.is_right() { points += 1 }
  }

  Score { points, out_of, luck: guessing_luck }
}

// A habit such as "after Circle, try Swing" matches at most half of the rules, which is 12 guesses.
pub proof fn a_habit_matches_half_at_most(pattern: Pattern, habit: [Call; 4]) {
  claim places.count(at => habit[Int(pattern.rule_at(at).second)] == pattern.rule_at(at).next) <= 4
}

// One slip's time, and the times of the ordinary calls that it's raced against. Those are from the
// same round, and asked for the same key after the same key, so neither practice nor a nimble
// finger favors them.
pub data Heat { round: Int, slip_ms: Int, ordinary_ms: List<Int> }

// People are a little quicker on a call that feels overdue, with nothing learned, and ordinary
// calls are overdue more often than slips. So a race that's as close as this counts for luck.
pub const dead_heat_ms = 5

fn Heat.races_lost(self) -> Int { @ordinary_ms.count(ms => @slip_ms - ms > dead_heat_ms) }

// Returns the steps whose times can be compared. A call just after a surprise or a rest is slow
// for that reason alone, and no slip comes there.
fn settled(steps: [Step], round: Int) -> List<Step> {
  var found = List<Step>(), calm = 0
  for step in steps {
    if step.cue.round != round { continue }
    if calm >= calm_calls { found.push(step) }
    calm = if step.cue.kind == :ordinary { calm + 1 } else { 0 }
  }

  found
}

pub fn heats_of_round(steps: [Step], round: Int) -> List<Heat> {
  fair = settled(steps, round)
  fair.filter(step => step.cue.kind == :slip).filter_map(slip => {
    rivals = fair.filter(step => step.cue.kind == :ordinary and step.cue.place == slip.cue.place)
    ordinary_ms = rivals.filter_map(step => step.ms)
    if ordinary_ms.is_empty() { return none }
    Heat { round, slip_ms: try slip.ms, ordinary_ms }
  })
}

// People speed up a lot while they find the keys, so the warm-up isn't judged.
pub fn judged_heats(steps: [Step]) -> List<Heat> {
  var heats = List<Heat>()
  for round in first_judged_round..=round_count { heats.append(heats_of_round(steps, round)) }
  heats
}

// To someone who has learned nothing, a slip is a call like any other. It's then as likely to
// finish in one position of its heat as in another, like the roll of a die.
pub fn races(heats: [Heat]) -> Score {
  dice = heats.map(heat => luck.die_up_to(heat.ordinary_ms.size))
  Score {
    points: heats.sum(heat => heat.races_lost()),
    out_of: heats.sum(heat => heat.ordinary_ms.size),
    luck: Luck.of_dice(dice),
  }
}

// Returns the middle time, or the midpoint of the middle two, rounded down.
pub fn median(times: [Int]) -> Int? {
  if times.is_empty() { return none }
  ordered = times.sorted()
  (ordered[(times.size - 1) / 2] + ordered[times.size / 2]) / 2
}

pub data Pace { ordinary_ms: Int, slip_ms: Int }

pub fn pace(heats: [Heat]) -> Pace? {
  Pace {
    ordinary_ms: try median(heats.flat_map(heat => heat.ordinary_ms)),
    slip_ms: try median(heats.map(heat => heat.slip_ms)),
  }
}
