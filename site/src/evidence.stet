// The two signs of learning: right guesses at hiccups, and lost time at slips.
import ./attempts { Attempt }
import ./calls { Call }
import ./dance { Step }
import ./luck { Die, Luck, die_up_to, is_long_shot, is_plain }
import ./pattern { Pattern, Place, places }
import ./program { hiccup_count }
import ./races { Favorite, Race }

part proofs/evidence

// Each score has to beat two kinds of luck: one that's blind, and one that leans as people do. The
// ending charts `luck`.
pub data Score { points: Int, out_of: Int, attempt: Attempt, luck: Luck, other_luck: Luck }

pub spec fn Score.is_long_shot_for_both(self) -> Bool {
  is_long_shot(@luck.dice, @points, @attempt) and is_long_shot(@other_luck.dice, @points, @attempt)
}

pub fn Score.is_clear(self) -> Bool {
  @luck.is_beaten_by(@points, @attempt) and @other_luck.is_beaten_by(@points, @attempt)
}

pub fn Score.bar(self) -> Int {
  claim (@points >= result) == @is_long_shot_for_both()

  max(@luck.bar(@attempt), @other_luck.bar(@attempt))
}

// Returns the odds of doing as well, by whichever luck is likelier to.
pub fn Score.nights_to_reach(self) -> Int? {
  [@luck.nights_to_reach(@points), @other_luck.nights_to_reach(@points)].filter_map(it => it).min()
}

// Anyone can tell that a call never comes twice running, so luck gets one guess in three. The bar
// is always that of a whole try, or someone could pass by leaving after a lucky start.
type Guessing { attempt: Attempt, luck: Luck, bar: Int }
  claim are_blind_guesses(@luck.dice, @attempt)
  claim every points: Int {
    is_long_shot(@luck.dice, points, @attempt) == (points >= @bar)
  }

fn Guessing.new(attempt: Attempt) -> Guessing {
  blind_luck = Luck.of_dice(List.filled(hiccup_count(attempt), [0, 0, 1]))
  Guessing { attempt, bar: blind_luck.bar(attempt), luck: blind_luck }
}

const first_guessing = Guessing(:first)
const second_guessing = Guessing(:second)

fn guessing(attempt: Attempt) -> read Guessing {
  claim result.attempt == attempt and result.bar == guesses_needed(attempt)

  if attempt == :first { first_guessing } else { second_guessing }
}

// It takes this many right guesses to beat that luck.
pub fn usual_bar(attempt: Attempt) -> Int { guessing(attempt).bar }

// The hiccups ask the same eight rules over and over, so someone who always answers a rule the same
// way needs to be lucky only eight times. Here their guesses stay as they were, and luck picks
// which of its three possible calls each rule gives.
pub fn habit_dice(secret: Pattern, steps: [Step]) -> List<Die> {
  claim result.size == 8
  claim every origin in 0..8 { is_die_of_rule(result[origin], secret, steps, origin) }

  places.map(origin => die_of_rule(secret, steps, origin))
}

fn die_of_rule(secret: Pattern, steps: [Step], origin: Place) -> Die {
  claim is_die_of_rule(result, secret, steps, origin)

  choices = Call.all.filter(call => call != secret.call_at(origin))
  Die(choices.map(call => times_guessed(steps, origin, call)))
}

fn times_guessed(steps: [Step], origin: Place, call: Call) -> Size {
  steps.count(
    step => step.cue.kind == :hiccup and step.cue.origin() == origin and step.first_key == call
  )
}

// Whether there's a face for each call but the last one heard, with the times that it was guessed.
pub spec fn is_die_of_rule(die: Die, secret: Pattern, steps: [Step], origin: Place) -> Bool {
  choices = Call.all.filter(call => call != secret.call_at(origin))
  die.size == 3 and every at, call in choices {
    die[at] == steps.count(
      step => step.cue.kind == :hiccup and step.cue.origin() == origin and step.first_key == call
    )
  }
}

pub spec fn right_guesses(steps: [Step]) -> Int {
  steps.count(step => step.cue.kind == :hiccup and step.first_key == step.cue.call)
}

// Whether these are the dice of 24 guesses at one in three, or on the second try of 48.
pub spec fn are_blind_guesses(dice: [Die], attempt: Attempt) -> Bool {
  dice.size == (if attempt == :first { 24 } else { 48 }) and every die in dice { die == [0, 0, 1] }
}

pub spec fn guesses_needed(attempt: Attempt) -> Int {
  if attempt == :first { 15 } else { 27 }
}

pub proof fn it_takes_the_usual_bar(dice: [Die], points: Int, attempt: Attempt) {
  require are_blind_guesses(dice, attempt)
  claim is_long_shot(dice, points, attempt) == (points >= guesses_needed(attempt))

  prove identical(dice, guessing(attempt).luck.dice)
}

// The guesses have to beat both kinds of luck, so they're set beside the one with the higher bar.
pub fn guesses(secret: Pattern, steps: [Step], attempt: Attempt) -> Score {
  claim result.points == right_guesses(steps) and result.attempt == attempt
  claim result.out_of
    == steps.count(step => step.cue.kind == :hiccup and step.first_key is not none)
  claim are_blind_guesses(result.luck.dice, attempt)
    or result.luck.dice == habit_dice(secret, steps)
  claim every points: Int {
    is_long_shot(result.luck.dice, points, attempt)
      == (points >= guesses_needed(attempt)
        and is_long_shot(habit_dice(secret, steps), points, attempt))
  }

  claim result.is_long_shot_for_both() == is_long_shot(result.luck.dice, result.points, attempt)

  var points = 0, out_of = 0
  for step in steps {
    if not step.is_guess() { continue }
    out_of += 1
    if step.is_right() { points += 1 }
  }

  blind_luck = guessing(attempt).luck
  habit_luck = Luck.of_dice(habit_dice(secret, steps))
  if habit_luck.bar(attempt) > usual_bar(attempt) {
    Score { points, out_of, attempt, luck: habit_luck, other_luck: blind_luck }
  } else {
    Score { points, out_of, attempt, luck: blind_luck, other_luck: habit_luck }
  }
}

// A habit such as "after Circle, try Swing" matches at most half of the rules.
pub proof fn a_habit_matches_half_at_most(pattern: Pattern, habit: [Call; 4]) {
  claim places.count(at => habit[Int(pattern.rule_at(at).second)] == pattern.rule_at(at).next) <= 4
}

// Hands have small quirks that no die allows for, so a race as close as this counts for luck.
pub const dead_heat_ms = 5

pub spec fn is_lost(steps: [Step], race: Race) -> Bool {
  steps.get(race.slip)?.ms is some(slip_ms)
    and steps.get(race.rival)?.ms is some(rival_ms)
    and slip_ms - rival_ms > 5
}

pub spec fn is_score_of_races(score: Score, steps: [Step], raced: [Race]) -> Bool {
  score.points == raced.count(race => is_lost(steps, race))
    and score.out_of == raced.size
    and score.luck.dice.size == steps.size
    and every at, die in score.luck.dice {
      is_plain(die) and die.size == raced.count(race => race.slip == at) + 1
    }
}

// Counts the races of this slip that have this favorite.
pub fn favored(steps: [Step], raced: [Race], slip: Int, favorite: Favorite) -> Size {
  require raced.all(race => 0 <= race.slip < steps.size and 0 <= race.rival < steps.size)
  claim never panics

  raced.count(race => race.slip == slip and race.favorite(steps) == favorite)
}

pub spec fn are_overdue_dice(dice: [Die], steps: [Step], raced: [Race]) -> Bool {
  dice.size == steps.size and every at, die in dice {
    die.size == favored(steps, raced, at, :neither) + 1
      and every rolled, face in die { face == favored(steps, raced, at, :rival) + rolled }
  }
}

// Four of the eight rules give the overdue call, and only two of the slips do. So this is the luck
// of someone who expects it: a race that has a favorite goes to it, and the rest are rolled for.
fn overdue_die(steps: [Step], raced: [Race], slip: Int) -> Die {
  given = favored(steps, raced, slip, :rival)
  Die(die_up_to(favored(steps, raced, slip, :neither)).map(rolled => Size(given + rolled)))
}

fn ms_at(steps: [Step], at: Int) -> Int { steps[at].ms else panic("only timed calls are raced") }

fn ms_lost(steps: [Step], race: Race) -> Int { ms_at(steps, race.slip) - ms_at(steps, race.rival) }

// To someone who has learned nothing, a slip is a call like any other. It's then as likely to
// finish in one position among its rivals as in another, like the roll of a die. A call that has no
// rivals gets a die that can only roll 0.
pub fn times(steps: [Step], attempt: Attempt) -> Score {
  claim is_score_of_races(result, steps, races.judged(steps)) and result.attempt == attempt
  claim are_overdue_dice(result.other_luck.dice, steps, races.judged(steps))

  judged = races.judged(steps)
  dice = List.filled_by(steps.size, at => die_up_to(races.rival_count(judged, at)))
  Score {
    points: judged.count(race => ms_at(steps, race.slip) - ms_at(steps, race.rival) > dead_heat_ms),
    out_of: judged.size,
    attempt,
    luck: Luck.of_dice(dice),
    other_luck: Luck.of_dice(List.filled_by(steps.size, at => overdue_die(steps, judged, at))),
  }
}

// Whether the player only ever got quicker through this round, or only ever slower. Different pairs
// of keys aren't compared, so their fingers can be as uneven as they like.
pub spec fn only_drifts(steps: [Step], round: Int) -> Bool {
  never_moves(steps, round, 1) or never_moves(steps, round, -1)
}

pub spec fn never_moves(steps: [Step], round: Int, direction: Int) -> Bool {
  every later in 0..steps.size {
    every earlier in 0..later {
      if steps[earlier].cue.round == round
          and steps[later].cue.round == round
          and steps[earlier].cue.place == steps[later].cue.place
          and steps[earlier].ms is some(before)
          and steps[later].ms is some(after) {
        (after - before) * direction <= 0
      }
    }
  }
}

// Practice or tiring alone is never taken for learning, however fast or unevenly it sets in.
pub proof fn drift_is_not_learning(steps: [Step], attempt: Attempt) {
  require every round in 2..=7 { only_drifts(steps, round) }
  claim not times(steps, attempt).is_clear()

  drift_loses_half_at_most(steps, 2, races.of_round(steps, 2))
  drift_loses_half_at_most(steps, 3, races.of_round(steps, 3))
  drift_loses_half_at_most(steps, 4, races.of_round(steps, 4))
  drift_loses_half_at_most(steps, 5, races.of_round(steps, 5))
  drift_loses_half_at_most(steps, 6, races.of_round(steps, 6))
  drift_loses_half_at_most(steps, 7, races.of_round(steps, 7))
  half_is_not_clear(times(steps, attempt), steps, races.judged(steps))
}

// Nor is being quick on overdue calls, however much quicker, and whenever the player leaves.
pub proof fn a_head_start_is_not_learning(steps: [Step], attempt: Attempt) {
  require every race in races.judged(steps) {
    if is_lost(steps, race) { race.favorite(steps) == :rival }
  }

  claim not times(steps, attempt).is_clear()

  score = times(steps, attempt)
  head_starts_are_not_clear(
    score.other_luck.dice,
    score.points,
    attempt,
    steps,
    races.judged(steps),
  )
}

// Returns the middle time, or the midpoint of the middle two, rounded toward 0.
pub fn median(ms: [Int]) -> Int? {
  claim (result is none) == ms.is_empty()
  claim if result is some(middle) {
    ms.count(it => it > middle) * 2 <= ms.size and ms.count(it => it < middle) * 2 <= ms.size
  }

  if ms.is_empty() { return none }
  ordered = ms.sorted()
  (ordered[(ms.size - 1) / 2] + ordered[ms.size / 2]) / 2
}

pub data Pace { ordinary_ms: Int, slip_ms: Int }

// Returns the typical times of the calls in these races. The gap between them is taken race by
// race, since fingers and rounds differ by more than a slip costs.
pub fn pace(steps: [Step], raced: [Race]) -> Pace? {
  claim (result is none) == raced.is_empty()

  // The gap that's told is a middling one, so it can't say the opposite of most of the races.
  claim if result is some(told) {
    raced.count(race => ms_lost(steps, race) > told.slip_ms - told.ordinary_ms) * 2 <= raced.size
      and raced.count(race => ms_lost(steps, race) < told.slip_ms - told.ordinary_ms) * 2
        <= raced.size
  }

  ordinary_ms = try median(raced.map(race => ms_at(steps, race.rival)))
  gap = try median(raced.map(race => ms_lost(steps, race)))
  Pace { ordinary_ms, slip_ms: ordinary_ms + gap }
}
