// Puts what the player did beside what they believe, and decides what the ending may say.
import ./attempts { Attempt }
import ./calls { Call }
import ./dance { Dance, Step }
import ./guesses
import ./luck { is_long_shot }
import ./pace { Pace }
import ./pattern { Pattern, Place, Rule, places }
import ./races
import ./score { Score }
import ./times

pub table Impression | answer: Str {
  nothing            | "They seemed random"
  hunch              | "I had a hunch there was more to it"
  certain            | "I'm sure there was a pattern"
}

// `named` has the call that the player gave for each rule that they had an answer for.
pub data Belief { impression: Impression, named: Map<Place, Call> = Map() }

// Someone who guessed at all eight rules would name this many once in 50 tries.
pub const rules_to_know = 6

pub type Verdict = unproven | feet_alone | feet_and_hunch | feet_and_certainty | feet_and_head

pub data RuleFinding { key place: Place, rule: Rule, hiccups: List<Step>, named: Call? }

pub fn RuleFinding.is_named(self) -> Bool { @named == @rule.next }

// What the two scores stood at after four rounds.
pub data FirstTry { guesses: Score, times: Score }

fn first_try_of(dance: Dance) -> FirstTry? {
  spec danced = dance.steps.filter(step => step.cue.round <= 4)
  claim (result is none) == (dance.attempt == :first)
  claim if result is some(stood) {
    stood.guesses.points == guesses.right_guesses(danced)
      and times.is_score_of_races(stood.times, danced, races.judged(danced))
  }

  if dance.attempt == :first { return none }
  steps = dance.steps.filter(step => step.cue.round <= Attempt.first.last_round)
  FirstTry {
    guesses: guesses.score(dance.program.pattern, steps, :first),
    times: times.score(steps, :first),
  }
}

pub type Findings {
  pub readonly pattern: Pattern,
  pub readonly steps: List<Step>,
  pub readonly guesses: Score,
  pub readonly times: Score,
  pub readonly pace: Pace?,
  // This is none unless the encore was taken.
  pub readonly first_try: FirstTry?,
  pub readonly impression: Impression,
  pub readonly rules: List<RuleFinding>,
}

pub fn Findings.new(dance: Dance, belief: Belief) -> Findings {
  claim result.pattern == dance.program.pattern and result.steps == dance.steps
  claim result.guesses.points
    == dance.steps.count(step => step.cue.kind == :hiccup and step.first_key == step.cue.call)
  claim guesses.are_blind_guesses(result.guesses.blind_luck.dice, dance.attempt)
  claim result.guesses.biased_luck.dice == guesses.habit_dice(dance.program.pattern, dance.steps)

  claim result.guesses.attempt == dance.attempt and result.times.attempt == dance.attempt
  claim (result.first_try is none) == (dance.attempt == :first)

  // What the player said is kept as they said it.
  claim result.impression == belief.impression
  claim result.rules_named() == places.count(
    place => belief.named.get(place) == some(dance.program.pattern.rule_at(place).next)
  )

  secret = dance.program.pattern
  rules = places.map(place => RuleFinding {
    place,
    rule: secret.rule_at(place),
    hiccups: dance.steps.filter(step => step.is_guess() and step.cue.origin() == place),
    named: belief.named.get(place),
  })

  prove rules.count(rule => rule.is_named())
    == places.count(place => belief.named.get(place) == some(secret.rule_at(place).next))

  Findings {
    pattern: secret,
    steps: dance.steps,
    guesses: guesses.score(secret, dance.steps, dance.attempt),
    times: times.score(dance.steps, dance.attempt),
    pace: Pace.of(dance.steps, races.judged(dance.steps)),
    first_try: first_try_of(dance),
    impression: belief.impression,
    rules,
  }
}

// Returns the most guesses that any one rule got.
pub fn Findings.most_asked(self) -> Int { @rules.map(rule => rule.hiccups.size).max() else 0 }

pub fn Findings.rules_named(self) -> Int { @rules.count(rule => rule.is_named()) }

pub fn Findings.verdict(self) -> Verdict {
  // Learning is claimed just when a score is clear of luck, whatever the player believes.
  claim (result != :unproven)
    == (@guesses.is_long_shot_for_both() or @times.is_long_shot_for_both())

  // Nobody who said that they noticed, or who named most rules, is told that they didn't notice.
  claim if result == :feet_alone { @impression == :nothing and @rules_named() < 6 }

  // Nor is anyone told that they noticed more or less than they did.
  claim if result == :feet_and_hunch { @impression == :hunch and @rules_named() < 6 }
  claim if result == :feet_and_certainty { @impression == :certain and @rules_named() < 6 }
  claim if result == :feet_and_head { @rules_named() >= 6 }

  if not @guesses.is_clear() and not @times.is_clear() { return :unproven }
  if @rules_named() >= rules_to_know { return :feet_and_head }
  match @impression {
    :nothing => :feet_alone
    :hunch => :feet_and_hunch
    :certain => :feet_and_certainty
  }
}

// This follows the verdict all the way from the record of the evening.
pub proof fn learning_is_claimed_just_when_luck_is_beaten(dance: Dance, belief: Belief) {
  spec right = guesses.right_guesses(dance.steps)
  spec habit_dice = guesses.habit_dice(dance.program.pattern, dance.steps)
  claim if Findings(dance, belief) returns findings {
    findings.times.attempt == dance.attempt
      and times.is_score_of_races(findings.times, dance.steps, races.judged(dance.steps))
      and times.are_overdue_dice(
        findings.times.biased_luck.dice,
        dance.steps,
        races.judged(dance.steps),
      )
      and if findings.verdict() returns verdict {
        (verdict != :unproven)
          == ((right >= guesses.guesses_needed(dance.attempt)
              and is_long_shot(habit_dice, right, dance.attempt))
            or findings.times.is_long_shot_for_both())
      }
  }
}

// Someone with under 15 right guesses, or 27 once they've taken the encore, is never told that they
// learned if their pace only drifted.
pub proof fn nobody_is_flattered(dance: Dance, belief: Belief) {
  require guesses.right_guesses(dance.steps) < guesses.guesses_needed(dance.attempt)
  require every round in 2..=7 { times.only_drifts(dance.steps, round) }
  claim if Findings(dance, belief) returns findings { findings.verdict() == :unproven }

  if Findings(dance, belief) returns _ { times.drift_is_not_learning(dance.steps, dance.attempt) }
}
