part of luck

proof fn fewer_reach_more(dice: [Die], low: Int, high: Int) {
  claim if low <= high { 0 <= rolls_reaching(dice, high) <= rolls_reaching(dice, low) }

  if low <= high and dice.last() is some(last) {
    rest = dice[..dice.size - 1]
    prove every face in last {
      0 <= rolls_reaching(rest, high - face) <= rolls_reaching(rest, low - face)
    } by {
      fewer_reach_more(rest, low - face, high - face)
    }
  }
}

proof fn every_roll_reaches(dice: [Die], score: Int) {
  require score <= 0
  claim rolls_reaching(dice, score) == rolls_reaching(dice, 0) > 0

  if dice.last() is some(last) {
    rest = dice[..dice.size - 1]
    all = rolls_reaching(rest, 0)
    every_roll_reaches(rest, 0)
    prove every face in last {
      rolls_reaching(rest, score - face) == all and rolls_reaching(rest, 0 - face) == all
    } by {
      every_roll_reaches(rest, score - face)
      every_roll_reaches(rest, 0 - face)
    }
  }
}

spec fn counted(counts: [Integer], score: Int) -> Int {
  if score >= counts.size { 0 } else { counts[max(score, 0)].value() }
}

proof fn counts_cover_every_score(dice: [Die], counts: [Integer], score: Int) {
  require are_counts_of(dice, counts)
  claim counted(counts, score) == rolls_reaching(dice, score)

  if score < 0 { every_roll_reaches(dice, score) }
  fewer_reach_more(dice, counts.size, score)
}

proof fn one_more_die(dice: [Die], counts: [Integer], score: Int) {
  require dice.size > 0 and are_counts_of(dice[..dice.size - 1], counts)
  claim rolls_reaching(dice, score)
    == dice[dice.size - 1].sum(face => counted(counts, score - face))

  rest = dice[..dice.size - 1]
  last = dice[dice.size - 1]
  prove every face in last {
    counted(counts, score - face) == rolls_reaching(rest, score - face)
  } by {
    counts_cover_every_score(rest, counts, score - face)
  }
}

// Turning every die upside down swaps the rolls that reach a score for those that fall short of
// its mirror image.
proof fn rolls_mirror(dice: [Die], score: Int) {
  require every die in dice { is_plain(die) }
  claim rolls_reaching(dice, score)
      + rolls_reaching(dice, dice.sum(die => die.size - 1) + 1 - score)
    == rolls_reaching(dice, 0)

  if dice.last() is some(last) {
    rest = dice[..dice.size - 1]
    top = rest.sum(die => die.size - 1)
    all = rolls_reaching(rest, 0)
    prove every face in 0..last.size {
      rolls_reaching(rest, score - face) + rolls_reaching(rest, top + 1 - score + face) == all
    } by {
      rolls_mirror(rest, score - face)
    }

    faces_mirror(rest, last, score, top + 1 - score, all, 0)
    prove every face in last { rolls_reaching(rest, 0 - face) == all } by {
      every_roll_reaches(rest, 0 - face)
    }

    sum_bounds(last, face => rolls_reaching(rest, 0 - face), all, all)
  }
}

// Pairs the faces from `from` up with the same number of faces from the bottom.
proof fn faces_mirror(rest: [Die], die: Die, score: Int, mirror: Int, all: Int, from: Int) {
  require is_plain(die) and 0 <= from <= die.size
  require every face in 0..die.size {
    rolls_reaching(rest, score - face) + rolls_reaching(rest, mirror + face) == all
  }

  claim die[from..].sum(face => rolls_reaching(rest, score - face))
      + die[..die.size - from].sum(face => rolls_reaching(rest, mirror + die.size - 1 - face))
    == all * (die.size - from)
  decreases die.size - from

  if from < die.size { faces_mirror(rest, die, score, mirror, all, from + 1) }
}

proof fn every_roll_reaches_the_lowest(dice: [Die], score: Int) {
  require every die in dice { starts_lowest(die) }
  require score <= dice.sum(die => die[0])
  claim rolls_reaching(dice, score) == rolls_reaching(dice, 0)

  if dice.last() is some(last) {
    rest = dice[..dice.size - 1]
    prove every face in last {
      rolls_reaching(rest, score - face) == rolls_reaching(rest, 0 - face)
    } by {
      every_roll_reaches_the_lowest(rest, score - face)
      every_roll_reaches(rest, 0 - face)
    }
  }
}
