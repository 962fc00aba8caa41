import random
import ./attempts { Attempt }
import ./program { Program }
import ./races { cues_of, step }
import ./times { heat }

expect median([9, 1, 4]) == 4 and median([10, 1, 5, 2]) == 3 and median([]) is none
expect Pace.of([], []) is none

test "a slip's typical time is told beside its rivals'" {
  steps = heat([400, 500], [700, 600])
  expect Pace.of(steps, races.judged(steps)) == Pace { ordinary_ms: 550, slip_ms: 500 }
}

test "each race counts once toward both typical times" {
  steps = [100, 200, 900, 10, 20, 30, 40, 50].map(ms => step(:ordinary, 0, ms))
  raced = [(0, 3), (1, 4), (2, 5), (2, 6), (2, 7)].map(((slip, rival)) => Race { slip, rival })
  expect Pace.of(steps, raced) == Pace { ordinary_ms: 30, slip_ms: 30 + 850 }
}

test "the time lost at a slip is told exactly, whatever the fingers and the rounds add" (
  seed: Int,
  cost: i8,
  attempt: Attempt,
) {
  var rng = random.stream(seed, 1)
  fingers = List.filled_by(8, _ => rng.below(300))
  rounds = List.filled_by(7, _ => 200 + rng.below(300))
  steps = cues_of(Program(seed), attempt).map(cue => {
    ms = fingers[cue.place]
      + rounds[cue.round - 1]
      + (if cue.kind == :slip { Int(cost) } else { 0 })
    Step { cue, first_key: cue.call, ms }
  })

  expect Pace.of(steps, races.judged(steps)) is some(told)
    and told.slip_ms - told.ordinary_ms == cost
}
