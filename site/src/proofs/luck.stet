part of luck

proof fn fewer_reach_more(dice: [Die], low: Int, high: Int) {
  claim if low <= high { 0 <= rolls_reaching(dice, high) <= rolls_reaching(dice, low) }

  if low <= high and dice.last() is some(last) {
    rest = dice[..dice.size - 1]
    prove every face in last {
      0 <= rolls_reaching(rest, high - face) <= rolls_reaching(rest, low - face)
    } by {
      fewer_reach_more(rest, low - face, high - face)
    }

    sum_le(
      last,
      face => rolls_reaching(rest, high - face),
      face => rolls_reaching(rest, low - face),
    )
  }
}

proof fn every_roll_reaches(dice: [Die], score: Int) {
  require score <= 0
  claim rolls_reaching(dice, score) == rolls_reaching(dice, 0) > 0

  if dice.last() is some(last) {
    rest = dice[..dice.size - 1]
    all = rolls_reaching(rest, 0)
    every_roll_reaches(rest, 0)
    prove every face in last {
      rolls_reaching(rest, score - face) == all and rolls_reaching(rest, 0 - face) == all
    } by {
      every_roll_reaches(rest, score - face)
      every_roll_reaches(rest, 0 - face)
    }

    sum_bounds(last, face => rolls_reaching(rest, score - face), all, all)
    sum_bounds(last, face => rolls_reaching(rest, 0 - face), all, all)
  }
}

spec fn counted(counts: [i128], score: Int) -> Int {
  if score >= counts.size { 0 } else { counts[max(score, 0)] }
}

proof fn counts_cover_every_score(dice: [Die], counts: [i128], score: Int) {
  require are_counts_of(dice, counts)
  claim counted(counts, score) == rolls_reaching(dice, score)

  if score < 0 { every_roll_reaches(dice, score) }
  fewer_reach_more(dice, counts.size, score)
}

proof fn one_more_die(dice: [Die], counts: [i128], score: Int) {
  require dice.size > 0 and are_counts_of(dice[..dice.size - 1], counts)
  claim rolls_reaching(dice, score)
    == dice[dice.size - 1].sum(face => counted(counts, score - face))

  rest = dice[..dice.size - 1]
  last = dice[dice.size - 1]
  prove every face in last {
    counted(counts, score - face) == rolls_reaching(rest, score - face)
  } by {
    counts_cover_every_score(rest, counts, score - face)
  }

  sum_same(last, face => counted(counts, score - face), face => rolls_reaching(rest, score - face))
}
