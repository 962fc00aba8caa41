import ./attempts { Attempt }
import ./dance { Dance }
import ./pattern { Place }
import ./program { Cue, Kind, Program }

pub fn step(kind: Kind, place: Place, ms: Int?, round: Int = 2) -> Step {
  Step { cue: Cue { call: :star, kind, place, round }, first_key: :star, ms }
}

pub fn cues_of(program: Program, attempt: Attempt) -> List<Cue> {
  program.cues.filter(cue => cue.round <= attempt.last_round)
}

fn rivals(races: [Race]) -> List<Int> { races.map(race => race.rival) }

test "a slip can race the settled ordinary calls of its own round and place" {
  steps = [
    step(:ordinary, 5, 111, round: 1),
    step(:ordinary, 5, 222),  // This is too soon after the rest.
    step(:ordinary, 0, 333),
    step(:ordinary, 5, 400),
    step(:hiccup, 5, 444),
    step(:ordinary, 0, 555),
    step(:ordinary, 5, 666),  // This is too soon after the hiccup.
    step(:ordinary, 5, none),
    step(:ordinary, 5, 500),
    step(:ordinary, 5, 700),
    step(:ordinary, 4, 100),
    step(:slip, 5, 500),
  ]
  expect possible_races(steps, 2) == [3, 8, 9].map(rival => Race { slip: 11, rival })

  // Every rival came before the slip, so tiring would lose them all.
  expect judged(steps).is_empty()
}

test "a slip that was paused, has no rivals or is in the warm-up isn't judged" {
  calm = List.filled(3, step(:ordinary, 5, 400))
  expect rivals(judged(calm + [step(:slip, 5, 900)] + calm)) == [2, 6]
  expect judged(calm + [step(:slip, 5, none)] + calm).is_empty()
  expect judged(calm + [step(:slip, 6, 900)] + calm).is_empty()
  early = List.filled(3, step(:ordinary, 5, 400, round: 1))
  warm_up = early + [step(:slip, 5, 900, round: 1)] + early
  expect rivals(of_round(warm_up, 1)) == [2, 6] and judged(warm_up).is_empty()
}

test "the races left out are those of the slip with the most rivals, furthest first" {
  crowded = [2, 14, 18, 22].map(rival => Race { slip: 10, rival })
  expect rivals(evened(crowded)) == [2, 14]
  expect rivals(evened(crowded + [Race { slip: 30, rival: 70 }, Race { slip: 50, rival: 40 }]))
    == [2, 14, 70, 40]
}

test "in each round the slip comes first in half of the races, whenever the player leaves" (
  seed: Int,
  unheard: u8,
  attempt: Attempt,
) {
  cues = cues_of(Program(seed), attempt)
  steps = cues[..max(cues.size - unheard, 0)].map(cue => Step { cue, first_key: cue.call, ms: 400 })
  for round in 1..=7 {
    races = of_round(steps, round)
    expect races.count(race => race.slip < race.rival) * 2 == races.size
  }
}

test "a call is overdue once the other three have been heard since it was" {
  calls: List<Call> = [:circle, :swing, :star, :dosido, :swing, :dosido, :circle, :star, :circle]
  steps = calls.map(call => Step {
    cue: Cue { call, kind: :ordinary, place: 0, round: 2 },
    first_key: call,
    ms: 400,
  })

  expect List.filled_by(9, at => at).filter(at => is_overdue(steps, at)) == [3, 6, 7]
  expect Race { slip: 6, rival: 8 }.favorite(steps) == :slip
  expect Race { slip: 4, rival: 7 }.favorite(steps) == :rival
  expect Race { slip: 4, rival: 5 }.favorite(steps) == :neither
  expect Race { slip: 6, rival: 7 }.favorite(steps) == :neither
}

test "each round of the encore is judged with the rest" {
  round = each(2..=7)
  calm = List.filled(3, step(:ordinary, 5, 400, round: round))
  expect rivals(judged(calm + [step(:slip, 5, 900, round: round)] + calm)) == [2, 6]
}
