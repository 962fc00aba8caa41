import random
import ./program { Cue, Program }
import ./races { cues_of, step }

// Returns a slip that takes 500 ms, between ordinary calls with these times.
fn heat(before: [Int], after: [Int]) -> List<Step> {
  calm = List.filled(2, step(:ordinary, 0, 999))
  calm
    + before.map(ms => step(:ordinary, 5, ms))
    + [step(:slip, 5, 500)]
    + calm
    + after.map(ms => step(:ordinary, 5, ms))
}

test "a slip is scored against its rivals, and could as well finish in any position" {
  steps = heat([400, 500], [700, 600])
  expect times(steps, :first).points == 1 and times(steps, :first).out_of == 4
  expect times(steps, :first).luck.chances() == [0.2, 0.2, 0.2, 0.2, 0.2]
  expect pace(steps, races.judged(steps)) == Pace { ordinary_ms: 550, slip_ms: 500 }
}

test "each race counts once toward both typical times" {
  steps = [100, 200, 900, 10, 20, 30, 40, 50].map(ms => step(:ordinary, 0, ms))
  raced = [(0, 3), (1, 4), (2, 5), (2, 6), (2, 7)].map(((slip, rival)) => Race { slip, rival })
  expect pace(steps, raced) == Pace { ordinary_ms: 30, slip_ms: 30 + 850 }
}

test "the time lost at a slip is told exactly, whatever the fingers and the rounds add" (
  seed: Int,
  cost: i8,
  attempt: Attempt,
) {
  var rng = random.stream(seed, 1)
  fingers = List.filled_by(8, _ => rng.below(300))
  rounds = List.filled_by(7, _ => 200 + rng.below(300))
  steps = cues_of(Program(seed), attempt).map(cue => {
    ms = fingers[cue.place]
      + rounds[cue.round - 1]
      + (if cue.kind == :slip { Int(cost) } else { 0 })
    Step { cue, first_key: cue.call, ms }
  })

  expect pace(steps, races.judged(steps)) is some(told) and told.slip_ms - told.ordinary_ms == cost
}

test "a race has to be lost by more than 5 ms" {
  expect times(heat([494, 495], [500, 506]), :first).points == 1
}

test "the luck of someone who expects the overdue call gives each race to its favorite" {
  calls: List<Call> = [:circle, :swing, :star, :dosido, :swing, :dosido, :circle, :star, :circle]
  steps = calls.map(call => Step {
    cue: Cue { call, kind: :ordinary, place: 0, round: 2 },
    first_key: call,
    ms: 400,
  })

  // The calls at 3, 6 and 7 are overdue.
  raced = [3, 4, 6].map(rival => Race { slip: 5, rival })
    + [3, 4, 8].map(rival => Race { slip: 7, rival })
  expect overdue_die(steps, raced, 5) == [2, 3]
  expect overdue_die(steps, raced, 7) == [0, 1]
  expect overdue_die(steps, raced, 3) == [0]
}

test "a score gets the higher of its two bars, and the likelier of its two chances" {
  (low, high) = (Luck.of_dice([die_up_to(1)]), Luck.of_dice([die_up_to(3)]))
  (luck, other_luck) = each((low, high), (high, low))
  score = Score { points: 2, out_of: 3, attempt: :first, luck, other_luck }
  expect not score.is_clear() and score.bar() == 4 and score.nights_to_reach() == 2
}

test "no steps are no evidence" {
  expect not guesses(Program(1).pattern, [], :first).is_clear()
    and not times([], :first).is_clear()
    and pace([], []) is none
}

test "fourteen right guesses aren't enough, even with no wrong ones" {
  program = Program(1)
  hiccups = program.cues.filter(cue => cue.kind == :hiccup)
  steps = hiccups.map(cue => Step { cue, first_key: cue.call, ms: 500 })
  expect not guesses(program.pattern, steps[..14], :first).is_clear()
  expect guesses(program.pattern, steps[..15], :first).is_clear()
}

expect median([9, 1, 4]) == 4 and median([10, 1, 5, 2]) == 3 and median([]) is none
