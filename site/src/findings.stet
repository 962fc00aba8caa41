// Puts what the player did beside what they believe, and decides what the ending may say.
import ./calls { Call }
import ./dance { Dance, Step }
import ./evidence { Pace, Score }
import ./luck { is_long_shot }
import ./pattern { Pattern, Place, Rule, places }
import ./races

pub table Impression | answer: Str {
  nothing            | "They seemed random"
  hunch              | "I had a hunch there was more to it"
  certain            | "I'm sure there was a pattern"
}

// `named` has the call that the player gave for each rule that they had an answer for.
pub data Belief { impression: Impression, named: Map<Place, Call> = Map() }

// Someone who guessed at all eight rules would name this many once in 50 tries.
pub const rules_to_know = 6

pub type Verdict = unproven | feet_alone | feet_and_hunch | feet_and_head

pub data RuleFinding { key place: Place, rule: Rule, hiccups: List<Step>, named: Call? }

pub fn RuleFinding.is_named(self) -> Bool { @named == @rule.next }

pub type Findings {
  pub readonly pattern: Pattern,
  pub readonly steps: List<Step>,
  pub readonly guesses: Score,
  pub readonly times: Score,
  pub readonly pace: Pace?,
  pub readonly impression: Impression,
  pub readonly rules: List<RuleFinding>,
}

pub fn Findings.new(dance: Dance, belief: Belief) -> Findings {
  claim result.pattern == dance.program.pattern and result.steps == dance.steps
  claim result.guesses.points
    == dance.steps.count(step => step.cue.kind == :hiccup and step.first_key == step.cue.call)

  secret = dance.program.pattern
  rules = places.map(place => RuleFinding {
    place,
    rule: secret.rule_at(place),
    hiccups: dance.steps.filter(step => step.cue.kind == :hiccup and step.cue.origin() == place),
    named: belief.named.get(place),
  })

  Findings {
    pattern: secret,
    steps: dance.steps,
    guesses: evidence.guesses(secret, dance.steps),
    times: evidence.times(dance.steps),
    pace: evidence.pace(dance.steps, races.judged(dance.steps)),
    impression: belief.impression,
    rules,
  }
}

// Whether the player guessed so much by habit that it takes more right guesses than usual.
pub fn Findings.has_habit(self) -> Bool { @guesses.luck.bar() > evidence.usual_bar }

pub fn Findings.rules_named(self) -> Int { @rules.count(rule => rule.is_named()) }

pub fn Findings.verdict(self) -> Verdict {
  // Learning is claimed just when a score is clear of luck, whatever the player believes.
  claim (result != :unproven)
    == (is_long_shot(@guesses.luck.dice, @guesses.points)
      or is_long_shot(@times.luck.dice, @times.points))

  // Nobody who said that they noticed, or who named most rules, is told that they didn't notice.
  claim if result == :feet_alone { @impression == :nothing and @rules_named() < 6 }

  if not @guesses.is_clear() and not @times.is_clear() { return :unproven }
  if @rules_named() >= rules_to_know { return :feet_and_head }
  if @impression == :nothing { :feet_alone } else { :feet_and_hunch }
}
