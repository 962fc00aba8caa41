// What luck alone would score. Rolls are counted in whole numbers, so nothing is lost to rounding.
import big { Integer }
import ./attempts { Attempt }

part proofs/luck

// A die is a list of its faces. A roll is one face of each die, and scores their total.
pub type Die = List<Size> where it.size > 0

// Whether the faces are 0, 1, 2 and so on.
pub spec fn is_plain(die: Die) -> Bool {
  every at, face in die { face == at }
}

pub fn die_up_to(top: Size) -> Die {
  claim result.size == top + 1 and is_plain(result)

  List.filled_by(top + 1, face => Size(face))
}

// How many rolls score at least this much. With a score of 0, that's all of them.
pub spec fn rolls_reaching(dice: [Die], score: Int) -> Int {
  last = dice.last() else return Int(score <= 0)
  last.sum(face => rolls_reaching(dice[..dice.size - 1], score - face))
}

// Whether at most 1 roll in 250 reaches the score, or on the second try 1 in 1,000.
pub spec fn is_long_shot(dice: [Die], score: Int, attempt: Attempt) -> Bool {
  match attempt {
    :first => rolls_reaching(dice, score) * 250 <= rolls_reaching(dice, 0)
    :second => rolls_reaching(dice, score) * 1000 <= rolls_reaching(dice, 0)
  }
}

// `counts[n]` is the number of rolls that score at least n, up to the highest score. A long
// evening has more rolls than an i128 holds.
pub type Luck { pub readonly dice: List<Die>, counts: List<Integer> }
  claim are_counts_of(@dice, @counts)

spec fn are_counts_of(dice: [Die], counts: [Integer]) -> Bool {
  counts.size > 0
    and (every score in 0..counts.size { counts[score].value() == rolls_reaching(dice, score) })
    and rolls_reaching(dice, counts.size) == 0
}

fn count_at(counts: [Integer], score: Int) -> Integer {
  counts.get(max(score, 0)) else Integer.from_int(0)
}

pub fn Luck.of_dice(dice: [Die]) -> Luck {
  claim result.dice == dice

  var counts: List<Integer> = [Integer.from_int(1)]
  for at, die in dice {
    invariant are_counts_of(dice[..at], counts)

    // Most calls have no races, and their dice change nothing.
    if die == [0] { continue }
    var next = List<Integer>()
    top = die.max() else 0
    for score in 0..counts.size + top {
      invariant next.size == score
      invariant every done in 0..score {
        next[done].value() == rolls_reaching(dice[..at + 1], done)
      }

      var count = Integer.from_int(0)
      for rolled, face in die {
        invariant count.value() == die[..rolled].sum(it => counted(counts, score - it))

        count = count.add(count_at(counts, score - face))
      }

      proof one_more_die(dice[..at + 1], counts, score)
      next.push(count)
    }

    proof one_more_die(dice[..at + 1], counts, next.size)
    counts = next
  }

  Luck { dice, counts }
}

pub fn Luck.is_beaten_by(self, score: Int, attempt: Attempt) -> Bool {
  claim result == is_long_shot(@dice, score, attempt)

  proof counts_cover_every_score(@dice, @counts, score)
  count_at(@counts, score).mul_int(attempt.long_odds).compare(@counts[0]) <= 0
}

// Returns the lowest score that's clear of luck. If none is, that's one more than the highest.
pub fn Luck.bar(self, attempt: Attempt) -> Int {
  claim every score: Int { is_long_shot(@dice, score, attempt) == (score >= result) }

  proof every_roll_reaches(@dice, -1)
  var score = 0
  while not @is_beaten_by(score, attempt) { score += 1 }

  prove every other: Int { is_long_shot(@dice, other, attempt) == (other >= score) } by {
    fewer_reach_more(@dice, score, other)
  }

  score
}

pub proof fn a_higher_score_is_no_likelier(dice: [Die], low: Int, high: Int, attempt: Attempt) {
  claim if low <= high and is_long_shot(dice, low, attempt) { is_long_shot(dice, high, attempt) }

  fewer_reach_more(dice, low, high)
}

// Taking the encore never makes a score count that wouldn't have, against the same luck.
pub proof fn the_second_try_is_no_easier(dice: [Die], score: Int) {
  claim if is_long_shot(dice, score, :second) { is_long_shot(dice, score, :first) }

  fewer_reach_more(dice, score, score)
}

// On plain dice, at least half of the rolls reach half of the highest score.
pub proof fn half_is_no_long_shot(dice: [Die], score: Int, attempt: Attempt) {
  require every die in dice { is_plain(die) }
  require score * 2 <= dice.sum(die => die.size - 1)
  claim not is_long_shot(dice, score, attempt)

  rolls_mirror(dice, score)
  fewer_reach_more(dice, score, dice.sum(die => die.size - 1) + 1 - score)
  every_roll_reaches(dice, 0)
}

pub spec fn starts_lowest(die: Die) -> Bool {
  every face in die { face >= die[0] }
}

pub proof fn the_lowest_is_no_long_shot(dice: [Die], score: Int, attempt: Attempt) {
  require every die in dice { starts_lowest(die) }
  require score <= dice.sum(die => die[0])
  claim not is_long_shot(dice, score, attempt)

  every_roll_reaches_the_lowest(dice, score)
}

// The rest is for the ending's words and charts, and decides nothing.

// Luck reaches the score on 1 night in this many, rounded down. Returns none if it never does, or
// too seldom for an Int.
pub fn Luck.nights_to_reach(self, score: Int) -> Int? {
  spec lucky = rolls_reaching(@dice, score)
  spec rolls = rolls_reaching(@dice, 0)
  claim if result is some(nights) { nights * lucky <= rolls < (nights + 1) * lucky }
  claim if result is none { Int.max_value() * lucky < rolls }

  proof counts_cover_every_score(@dice, @counts, score)
  proof fewer_reach_more(@dice, score, score)
  division = try @counts[0].div_rem_floor(count_at(@counts, score))
  division.quotient.to_int()
}

fn Luck.share_of(self, rolls: Integer) -> F64 {
  rolls.divide_to_float(@counts[0]) else panic("there's always a roll")
}

// Returns the chance of each exact score, from 0 to the highest.
pub fn Luck.chances(self) -> List<F64> {
  List.filled_by(@counts.size, score => @share_of(@counts[score].sub(count_at(@counts, score + 1))))
}

pub fn Luck.average(self) -> F64 {
  var total = 0.0
  for score, chance in @chances() { total += F64(score) * chance }
  total
}
