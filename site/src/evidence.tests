import random
import ./dance { Dance }
import ./pattern { Place }
import ./program { Cue, Kind, Program }

fn step(kind: Kind, place: Place, ms: Int?, round: Int = 2) -> Step {
  Step { cue: Cue { call: :star, kind, place, round }, first_key: :star, ms }
}

test "a slip races the settled ordinary calls of its own round and place" {
  steps = [
    step(:ordinary, 5, 111, round: 1),
    step(:ordinary, 5, 222),  // This is too soon after the rest.
    step(:ordinary, 0, 333),
    step(:ordinary, 5, 400),
    step(:hiccup, 5, 444),
    step(:ordinary, 0, 555),
    step(:ordinary, 5, 666),  // This is too soon after the hiccup.
    step(:ordinary, 5, none),
    step(:ordinary, 5, 500),
    step(:ordinary, 5, 700),
    step(:ordinary, 4, 100),
    step(:slip, 5, 500),
  ]
  heats = judged_heats(steps)
  expect heats == [Heat { round: 2, slip_ms: 500, ordinary_ms: [400, 500, 700] }]
  expect races(heats).points == 1 and races(heats).out_of == 3
  expect races(heats).luck.chances() == [0.25, 0.25, 0.25, 0.25]
  expect pace(heats) == Pace { ordinary_ms: 500, slip_ms: 500 }
}

test "a slip that was paused, has no rivals or is in the warm-up isn't judged" {
  lead_in = List.filled(3, step(:ordinary, 5, 400))
  expect judged_heats(lead_in + [step(:slip, 5, 900)]).size == 1
  expect judged_heats(lead_in + [step(:slip, 5, none)]).is_empty()
  expect judged_heats(lead_in + [step(:slip, 6, 900)]).is_empty()
  warm_up = List.filled(3, step(:ordinary, 5, 400, round: 1)) + [step(:slip, 5, 900, round: 1)]
  expect heats_of_round(warm_up, 1).size == 1 and judged_heats(warm_up).is_empty()
}

test "a race has to be lost by more than 5 ms" {
  expect races([Heat { round: 2, slip_ms: 500, ordinary_ms: [494, 495, 500, 506] }]).points == 1
}

test "no steps are no evidence" {
  expect not guesses([]).is_clear() and not races([]).is_clear() and pace([]) is none
}

test "fourteen right guesses aren't enough, even with no wrong ones" {
  expect not guesses(List.filled(14, step(:hiccup, 0, 500))).is_clear()
  expect guesses(List.filled(15, step(:hiccup, 0, 500))).is_clear()
}

expect median([9, 1, 4]) == 4 and median([10, 1, 5, 2]) == 3 and median([]) is none

// The rest of these tests send made-up players through whole evenings.

// Returns the call that has gone longest without being heard, which people tend to expect.
fn overdue_call(heard: [Call]) -> Call {
  Call.all.min_by(call => heard.find_last(call) else -1) else panic("there are four calls")
}

// Returns a time with the quirks of real hands. It shrinks with practice, depends on which finger
// follows which, is slow on going back to a key and after a surprise, is quick for a call that
// feels overdue, and has a long tail.
fn human_ms(cues: [Cue], at: Int, fingers: [Int], edit rng: random.Rng) -> Int {
  if at < 2 { return 900 }
  practice = 250.0 * (-F64(at) / 70.0).exp()
  noise = 90.0 * (0.5 * rng.normal()).exp()
  finger = fingers[Int(cues[at - 1].call) * 4 + Int(cues[at].call)]
  going_back = if cues[at].call == cues[at - 2].call { 40 } else { 0 }
  startled = if cues[at - 1].kind != :ordinary { 80 } else { 0 }
  is_overdue = at > 8 and overdue_call(cues[at - 8..at].map(cue => cue.call)) == cues[at].call
  quirks = finger + going_back + startled - (if is_overdue { 20 } else { 0 })
  250 + (practice + noise).to_int_clamped(0, 5000) + quirks
}

// `guess` is given the calls so far, and the right answer.
fn evening(seed: Int, slip_cost: Int, guess: fn([Call], Call) -> Call) -> List<Step> {
  var dance = Dance(Program(seed)), rng = random.stream(seed, 1)
  cues = dance.program.cues.list()
  calls = cues.map(cue => cue.call)
  fingers = List.filled_by(16, _ => rng.below(150))
  for at, cue in cues {
    if cue.kind == :hiccup and dance.press(guess(calls[..at], cue.call), 800) { continue }
    cost = if cue.kind == :slip { slip_cost } else { 0 }
    _ = dance.press(cue.call, human_ms(cues, at, fingers, edit rng) + cost)
  }

  dance.steps
}

fn shows_learning(steps: [Step]) -> Bool {
  guesses(steps).is_clear() or races(judged_heats(steps)).is_clear()
}

test "at most 1 in 100 players who learn nothing is told otherwise" {
  set_time_limit(120s)
  var rng = random.new(7), fooled = 0
  for seed in 0..2000 {
    steps = evening(seed, 0, (heard, _) => {
      Call.all[(Int(heard[heard.size - 1]) + 1 + rng.below(3)) % 4]
    })

    if shows_learning(steps) { fooled += 1 }
  }

  expect fooled <= 20
}

test "most players who lose 60 ms at a slip are found out" {
  var found = 0
  for seed in 0..100 {
    if shows_learning(evening(seed, 60, (heard, _) => heard[0])) { found += 1 }
  }

  expect found >= 85
}

test "a player who guesses every hiccup has learned" (seed: Int) {
  expect guesses(evening(seed, 0, (_, right) => right)).is_clear()
}

test "no habit of guessing by the last call passes" (seed: Int, habit: [Call; 4]) {
  expect guesses(evening(seed, 0, (heard, _) => habit[Int(heard[heard.size - 1])])).points <= 12
}

test "nor does guessing the call that's overdue, going back, or carrying on across the keys" (
  seed: Int,
) {
  overdue = evening(seed, 0, (heard, _) => overdue_call(heard))

  back = evening(seed, 0, (heard, _) => heard[heard.size - 2])
  onward = evening(seed, 0, (heard, _) => {
    Call.all[(2 * Int(heard[heard.size - 1]) - Int(heard[heard.size - 2])).floor_mod(4)]
  })

  for steps in [overdue, back, onward] { expect not guesses(steps).is_clear() }
}
