// The sentences of the ending that depend on the results.
import ./findings { Findings, Verdict, rules_to_know }
import ./pace { Pace }
import ./program { first_judged_round }
import ./score { Score }

pub table headline(verdict: Verdict) -> Str {
  :feet_alone         => "Your feet already knew."
  :feet_and_hunch     => "Your feet knew. Your head had a hunch."
  :feet_and_certainty => "Your feet knew. Your head was onto him."
  :feet_and_head      => "You caught him, head and feet."
  :unproven           => "Your feet aren't telling."
}

pub fn summary(findings: Findings) -> Text {
  named = "{findings.rules_named()} of his 8 rules"
  match findings.verdict() {
    :feet_alone => "You took the calls for random, and named {named}. Yet {signs(findings)}."
    :feet_and_hunch => "You sensed something, but named {named}. Yet {signs(findings)}."
    :feet_and_certainty =>
      "You were sure of a pattern, and named {named}. On the floor, {signs(findings)}."
    :feet_and_head => "You named {named}, and it showed on the floor: {signs(findings)}."
    :unproven if findings.rules_named() >= rules_to_know => {
      "You named {named}. But your guesses and your times could still be luck, so we won't say "
        + "that your feet knew them."
    }
    :unproven => {
      "You may have picked some of it up, but your guesses and your times could both be luck, so "
        + "we won't say that you did."
    }
  }
}

// Lists the signs of learning, leaving out any that luck could explain.
fn signs(findings: Findings) -> Text {
  var found = List<Text>()
  if findings.guesses.is_clear() {
    found.push("you guessed {findings.guesses.points} of his {findings.guesses.out_of} hiccups")
  }

  if findings.times.is_clear() { found.push("you slowed down when he broke a rule") }
  found.join(", and ")
}

pub fn odds(score: Score) -> Text {
  "Luck alone gets {score.points} or more {how_often(score.nights_to_reach())}"
}

// The odds are rounded toward luck's side, so that they never look better than they are.
fn how_often(odds: Int?) -> Text {
  match odds {
    some(1) => "on most nights."
    some(nights) if nights <= 1_000_000 => "on about 1 night in {nights.with_commas()}."
    else => "on fewer than 1 night in a million."
  }
}

pub fn slip_cost(pace: Pace) -> Text {
  gap = pace.slip_ms - pace.ordinary_ms
  if gap == 0 { return "Just as quick when he broke a rule" }
  "{gap.abs()} ms {if gap > 0 { "slower" } else { "quicker" }} when he broke a rule"
}

// Someone who paused on every slip has no races, however long they stayed.
pub fn why_no_times(findings: Findings) -> Str {
  // The call that a player leaves on has no time either, so the last one says nothing of pauses.
  first_paused =
    findings.steps.find_where(step => step.cue.round >= first_judged_round and step.ms is none)
  if first_paused is some(at) and at < findings.steps.size - 1 {
    "There were no times to compare. A call that you paused on isn't timed."
  } else {
    "You left before there were times to compare."
  }
}

pub fn in_words(count: Int) -> Text {
  match count {
    3 => "three"
    4 => "four"
    5 => "five"
    6 => "six"
    7 => "seven"
    8 => "eight"
    9 => "nine"
    else => "{count}"
  }
}

expect slip_cost(Pace { ordinary_ms: 420, slip_ms: 408 }) == "12 ms quicker when he broke a rule"
