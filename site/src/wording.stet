// The sentences of the ending that depend on the results.
import ./findings { Findings, Verdict }

pub table headline(verdict: Verdict) -> Str {
  :feet_alone     => "Your feet already knew."
  :feet_and_hunch => "Your feet knew. Your head had a hunch."
  :feet_and_head  => "You caught him, head and feet."
  :unproven       => "Your feet aren't telling."
}

pub fn summary(findings: Findings) -> Text {
  named = "{findings.rules_named()} of his 8 rules"
  match findings.verdict() {
    :feet_alone => "You took the calls for random, and named {named}. Yet {signs(findings)}."
    :feet_and_hunch => "You sensed something, but named {named}. Yet {signs(findings)}."
    :feet_and_head => "You named {named}, and it showed on the floor: {signs(findings)}."
    :unproven => {
      "You may have picked some of it up, but your guesses and your times could both be luck, so "
        + "we won't say that you did."
    }
  }
}

// Lists the signs of learning, leaving out any that luck could explain.
fn signs(findings: Findings) -> Text {
  var found = List<Text>()
  if findings.guesses.is_clear() {
    found.push("you guessed {findings.guesses.points} of his {findings.guesses.out_of} hiccups")
  }

  if findings.races.is_clear() { found.push("you slowed down when he broke a rule") }
  found.join(", and ")
}
