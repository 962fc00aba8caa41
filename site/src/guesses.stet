// The first sign of learning: right guesses at hiccups.
import ./attempts { Attempt }
import ./calls { Call }
import ./dance { Step }
import ./luck { Die, Luck, is_long_shot }
import ./pattern { Pattern, Place, places }
import ./program { hiccup_count }
import ./score { Score }

// Anyone can tell that a call never comes twice running, so luck gets one guess in three. The bar
// is always that of a whole try, or someone could pass by leaving after a lucky start.
type Guessing { attempt: Attempt, luck: Luck, bar: Int }
  claim are_blind_guesses(@luck.dice, @attempt)
  claim every points: Int {
    is_long_shot(@luck.dice, points, @attempt) == (points >= @bar)
  }

fn Guessing.new(attempt: Attempt) -> Guessing {
  blind_luck = Luck.of_dice(List.filled(hiccup_count(attempt), [0, 0, 1]))
  Guessing { attempt, bar: blind_luck.bar(attempt), luck: blind_luck }
}

// These are worked out as the page is built, which is how the proofs learn their bars.
const first_guessing = Guessing(:first)
const second_guessing = Guessing(:second)

fn guessing(attempt: Attempt) -> read Guessing {
  claim result.attempt == attempt and result.bar == guesses_needed(attempt)

  if attempt == :first { first_guessing } else { second_guessing }
}

// The hiccups ask the same eight rules over and over, so someone who always answers a rule the same
// way needs to be lucky only eight times. Here their guesses stay as they were, and luck picks
// which of its three possible calls each rule gives.
pub fn habit_dice(secret: Pattern, steps: [Step]) -> List<Die> {
  claim result.size == 8
  claim every origin in 0..8 { is_die_of_rule(result[origin], secret, steps, origin) }

  places.map(origin => die_of_rule(secret, steps, origin))
}

fn die_of_rule(secret: Pattern, steps: [Step], origin: Place) -> Die {
  claim is_die_of_rule(result, secret, steps, origin)

  choices = Call.all.filter(call => call != secret.call_at(origin))
  Die(choices.map(call => times_guessed(steps, origin, call)))
}

fn times_guessed(steps: [Step], origin: Place, call: Call) -> Size {
  steps.count(
    step => step.cue.kind == :hiccup and step.cue.origin() == origin and step.first_key == call
  )
}

// Whether there's a face for each call but the last one heard, with the times that it was guessed.
pub spec fn is_die_of_rule(die: Die, secret: Pattern, steps: [Step], origin: Place) -> Bool {
  choices = Call.all.filter(call => call != secret.call_at(origin))
  die.size == 3 and every at, call in choices {
    die[at] == steps.count(
      step => step.cue.kind == :hiccup and step.cue.origin() == origin and step.first_key == call
    )
  }
}

pub spec fn right_guesses(steps: [Step]) -> Int {
  steps.count(step => step.cue.kind == :hiccup and step.first_key == step.cue.call)
}

// Whether these are the dice of 24 guesses at one in three, or on the second try of 48.
pub spec fn are_blind_guesses(dice: [Die], attempt: Attempt) -> Bool {
  dice.size == (if attempt == :first { 24 } else { 48 }) and every die in dice { die == [0, 0, 1] }
}

pub spec fn guesses_needed(attempt: Attempt) -> Int {
  if attempt == :first { 15 } else { 27 }
}

pub proof fn it_takes_the_usual_bar(dice: [Die], points: Int, attempt: Attempt) {
  require are_blind_guesses(dice, attempt)
  claim is_long_shot(dice, points, attempt) == (points >= guesses_needed(attempt))

  prove identical(dice, guessing(attempt).luck.dice)
}

pub fn score(secret: Pattern, steps: [Step], attempt: Attempt) -> Score {
  claim result.points == right_guesses(steps) and result.attempt == attempt
  claim result.out_of
    == steps.count(step => step.cue.kind == :hiccup and step.first_key is not none)
  claim are_blind_guesses(result.blind_luck.dice, attempt)
  claim result.biased_luck.dice == habit_dice(secret, steps)
  claim every points: Int {
    is_long_shot(result.blind_luck.dice, points, attempt) == (points >= guesses_needed(attempt))
  }

  var points = 0, out_of = 0
  for step in steps {
    if not step.is_guess() { continue }
    out_of += 1
    if step.is_right() { points += 1 }
  }

  Score {
    points,
    out_of,
    attempt,
    blind_luck: guessing(attempt).luck,
    biased_luck: Luck.of_dice(habit_dice(secret, steps)),
  }
}

// A habit such as "after Circle, try Swing" matches at most half of the rules.
pub proof fn a_habit_matches_half_at_most(pattern: Pattern, habit: [Call; 4]) {
  claim places.count(at => habit[Int(pattern.rule_at(at).second)] == pattern.rule_at(at).next) <= 4
}
