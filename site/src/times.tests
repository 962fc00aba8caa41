import ./calls { Call }
import ./program { Cue }
import ./races { step }

// Returns a slip that takes 500 ms, between ordinary calls with these times.
pub fn heat(before: [Int], after: [Int]) -> List<Step> {
  calm = List.filled(2, step(:ordinary, 0, 999))
  calm
    + before.map(ms => step(:ordinary, 5, ms))
    + [step(:slip, 5, 500)]
    + calm
    + after.map(ms => step(:ordinary, 5, ms))
}

test "a slip is scored against its rivals, and could as well finish in any position" {
  steps = heat([400, 500], [700, 600])
  expect score(steps, :first).points == 1 and score(steps, :first).out_of == 4
  expect score(steps, :first).blind_luck.chances() == [0.2, 0.2, 0.2, 0.2, 0.2]
}

test "a race has to be lost by more than 5 ms" {
  expect score(heat([494, 495], [500, 506]), :first).points == 1
}

test "the luck of someone who expects the overdue call gives each race to its favorite" {
  calls: List<Call> = [:circle, :swing, :star, :dosido, :swing, :dosido, :circle, :star, :circle]
  steps = calls.map(call => Step {
    cue: Cue { call, kind: :ordinary, place: 0, round: 2 },
    first_key: call,
    ms: 400,
  })

  // The calls at 3, 6 and 7 are overdue.
  raced = [3, 4, 6].map(rival => Race { slip: 5, rival })
    + [3, 4, 8].map(rival => Race { slip: 7, rival })
  expect overdue_die(steps, raced, 5) == [2, 3]
  expect overdue_die(steps, raced, 7) == [0, 1]
  expect overdue_die(steps, raced, 3) == [0]
}

test "no times are no evidence" { expect not score([], :first).is_clear() }
