import random
import ./program { Program }
import ./races { cues_of }

// Dances a whole evening at a steady pace, guessing right at the first `right_guesses` hiccups.
// The other guesses repeat the last call, which is no habit that could have been lucky.
fn danced(right_guesses: Int, slip_ms: Int) -> Dance {
  var dance = Dance(Program(3)), hiccups = 0
  while dance.cue() is some(cue) {
    if cue.kind == :hiccup {
      hiccups += 1
      last = dance.steps[dance.steps.size - 1].cue.call
      if hiccups > right_guesses { _ = dance.press(last, 500) }
    }

    _ = dance.press(cue.call, if cue.kind == :slip { slip_ms } else { 400 })
  }

  dance
}

// Names the first `count` rules rightly, and the rest wrongly.
fn belief(impression: Impression, count: Int) -> Belief {
  secret = Program(3).pattern
  named = Map.of(places, place => {
    rule = secret.rule_at(place)
    (place, if place < count { rule.next } else { rule.second })
  })

  Belief { impression, named }
}

test "belief alone never makes a claim of learning" (impression: Impression) {
  expect Findings(danced(14, 400), belief(impression, 8)).verdict() == :unproven
}

test "either sign is enough" {
  expect Findings(danced(15, 400), belief(:nothing, 0)).verdict() == :feet_alone
  expect Findings(danced(0, 480), belief(:nothing, 0)).verdict() == :feet_alone
}

test "being quicker on slips isn't a sign of learning" {
  expect Findings(danced(0, 300), belief(:nothing, 0)).verdict() == :unproven
}

test "what the player noticed decides how the learning is told" {
  dance = danced(24, 400)
  expect Findings(dance, belief(:nothing, 5)).verdict() == :feet_alone
  expect Findings(dance, belief(:certain, 5)).verdict() == :feet_and_certainty
  expect Findings(dance, belief(:hunch, 0)).verdict() == :feet_and_hunch
  expect Findings(dance, belief(:nothing, 6)).verdict() == :feet_and_head
}

test "each rule is shown with the hiccups that hid it" {
  dance = danced(8, 400)
  rules = Findings(dance, Belief { impression: :nothing }).rules
  expect rules.sum(finding => finding.hiccups.size) == 24
  for finding in rules {
    var hid = List<Step>()
    for at, step in dance.steps {
      if step.cue.kind == :hiccup
          and dance.steps[at - 2].cue.call == finding.rule.first
          and dance.steps[at - 1].cue.call == finding.rule.second {
        hid.push(step)
      }
    }

    expect finding.hiccups == hid
    expect finding.hiccups.all(step => step.cue.call == finding.rule.next)
    expect not finding.is_named()
  }
}

// How one call is met. The times can tie, be 0 or run to weeks.
data Answer { first_key: Call, is_paused: Bool, is_brush: Bool, ms: u32 }

// The claims say nothing about a call that panics, so this looks for one.
test "any way of dancing gets an ending, whenever the player leaves" (
  seed: Int,
  unheard: u8,
  attempt: Attempt,
  first: Answer,
  rest: List<Answer>,
  said: Belief,
) {
  answers = [first] + rest
  var dance = Dance(Program(seed))
  for at in 0..cues_of(dance.program, attempt).size - unheard {
    if dance.can_be_extended() { dance.extend() }
    answer = answers[at % answers.size]
    if answer.is_paused { _ = dance.pause() }
    if dance.press(answer.first_key, answer.ms).is_right() { continue }
    if not answer.is_brush { _ = dance.end_doubt() }
    expect dance.press(dance.program.cues[at].call, answer.ms).is_right()
  }

  findings = Findings(dance, said)
  expect (findings.pace is none) == (findings.times.out_of == 0)
  expect findings.guesses.stricter_luck().bar(dance.attempt)
    >= (if dance.attempt == :first { 15 } else { 27 })

  // The odds that the ending prints agree with its verdict.
  odds = [findings.guesses, findings.times].map(it => it.nights_to_reach() else Int.max_value())
  least = if dance.attempt == :first { 250 } else { 1000 }
  expect (findings.verdict() != :unproven) == odds.any(nights => nights >= least)
}

test "an evening with every call paused has no races" {
  var dance = Dance(Program(3))
  while dance.cue() is some(cue) {
    _ = dance.pause()
    _ = dance.press(cue.call, if cue.kind == :slip { 900 } else { 400 })
  }

  findings = Findings(dance, belief(:nothing, 0))
  expect findings.times.out_of == 0 and not findings.times.is_clear() and findings.pace is none
}

test "what the scores stood at after four rounds is what the four-round ending would have said" (
  seed: Int,
) {
  var dance = Dance(Program(seed)), rng = random.stream(seed, 1)
  var endings = List<Findings>()
  for attempt in Attempt.all {
    if attempt == :second { dance.extend() }
    while dance.cue() is not none { _ = dance.press(Call.all[rng.below(4)], rng.below(900)) }
    endings.push(Findings(dance, Belief { impression: :nothing }))
  }

  expect endings[0].first_try is none
  expect endings[1].first_try == FirstTry { guesses: endings[0].guesses, times: endings[0].times }
  expect endings[1].guesses.out_of == 48 and endings[1].times.out_of > endings[0].times.out_of
}
