part of times

// Someone who only gets quicker can lose a race just when the slip comes first, and someone who
// only gets slower just when it comes second.
proof fn drift_loses_half_at_most(steps: [Step], round: Int, raced: [Race]) {
  require only_drifts(steps, round) and races.slips_first(raced) * 2 == raced.size
  require every race in raced { races.is_fair(steps, round, race) }
  claim raced.count(race => is_lost(steps, race)) * 2 <= raced.size
}

proof fn half_is_not_clear(score: Score, steps: [Step], raced: [Race]) {
  require is_score_of_races(score, steps, raced) and score.points * 2 <= raced.size
  require every race in raced { 0 <= race.slip < steps.size }
  claim not luck.is_long_shot(score.blind_luck.dice, score.points, score.attempt)

  dice_cover_the_races(score.blind_luck.dice, raced)
  luck.half_is_no_long_shot(score.blind_luck.dice, score.points, score.attempt)
}

proof fn dice_cover_the_races(dice: [luck.Die], raced: [Race]) {
  require every at, die in dice { die.size == raced.count(race => race.slip == at) + 1 }
  claim dice.sum(die => die.size - 1) == raced.count(race => 0 <= race.slip < dice.size)

  if dice.size > 0 { dice_cover_the_races(dice[..dice.size - 1], raced) }
}

proof fn head_starts_are_not_clear(
  dice: [luck.Die],
  points: Int,
  attempt: Attempt,
  steps: [Step],
  raced: [Race],
) {
  require every race in raced { 0 <= race.slip < steps.size and 0 <= race.rival < steps.size }
  require are_overdue_dice(dice, steps, raced)
  require points == raced.count(race => is_lost(steps, race))
  require every race in raced {
    if is_lost(steps, race) { race.favorite(steps) == :rival }
  }

  claim not luck.is_long_shot(dice, points, attempt)

  dice_cover_the_head_starts(dice, steps, raced)
  luck.the_lowest_is_no_long_shot(dice, points, attempt)
}

proof fn dice_cover_the_head_starts(dice: [luck.Die], steps: [Step], raced: [Race]) {
  require every race in raced { 0 <= race.slip < steps.size and 0 <= race.rival < steps.size }
  require every at, die in dice { die[0] == favored(steps, raced, at, :rival) }
  claim dice.sum(die => die[0])
    == raced.count(race => 0 <= race.slip < dice.size and race.favorite(steps) == :rival)

  if dice.size > 0 {
    dice_cover_the_head_starts(dice[..dice.size - 1], steps, raced)
  }
}
