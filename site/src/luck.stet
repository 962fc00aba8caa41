// What luck alone would score, worked out in full and not by a bell curve.

// A score is clear of luck if luck reaches it at most once in this many evenings. The page looks
// at two scores, so luck passes one or the other at most once in 100.
pub const long_odds = 200

// `chances[n]` is the chance of scoring exactly n.
pub type Luck { pub readonly chances: List<F64> }

// Each die is a list of its faces, and the score is the total of one roll of each.
pub fn Luck.of_dice(dice: [List<Size>]) -> Luck {
  var chances: List<F64> = [1.0]
  for faces in dice {
    var next = List.filled(chances.size + (faces.max() else 0), 0.0)
    for score, chance in chances {
      for face in faces { next[score + face] += chance / F64(faces.size) }
    }

    chances = next
  }

  Luck { chances }
}

pub fn Luck.chance_of_at_least(self, score: Int) -> F64 {
  @chances[score.clamp(0, @chances.size)..].sum()
}

pub fn Luck.is_beaten_by(self, score: Int) -> Bool {
  @chance_of_at_least(score) <= 1.0 / F64(long_odds)
}

// Returns the lowest score that's clear of luck. If none is, that's one more than the highest.
pub fn Luck.bar(self) -> Int {
  claim result >= @chances.size or @is_beaten_by(result)
  claim every score in 0..result { not @is_beaten_by(score) }

  var score = 0
  while score < @chances.size and not @is_beaten_by(score) { score += 1 }
  score
}

pub fn Luck.average(self) -> F64 {
  var total = 0.0
  for score, chance in @chances { total += F64(score) * chance }
  total
}
