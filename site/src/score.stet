// A sign of learning, counted in points and set beside what luck would get.
import ./attempts { Attempt }
import ./luck { Luck, is_long_shot }

// A score has to beat two kinds of luck. Blind luck favors nothing. Biased luck has a habit that
// people bring with them, such as always answering a rule the same way.
pub data Score { points: Int, out_of: Int, attempt: Attempt, blind_luck: Luck, biased_luck: Luck }

pub spec fn Score.is_long_shot_for_both(self) -> Bool {
  is_long_shot(@blind_luck.dice, @points, @attempt)
    and is_long_shot(@biased_luck.dice, @points, @attempt)
}

pub fn Score.is_clear(self) -> Bool {
  @blind_luck.is_beaten_by(@points, @attempt) and @biased_luck.is_beaten_by(@points, @attempt)
}

pub fn Score.bar(self) -> Int {
  claim (@points >= result) == @is_long_shot_for_both()

  max(@blind_luck.bar(@attempt), @biased_luck.bar(@attempt))
}

// Whether it takes more points to beat the biased luck than the blind one.
pub fn Score.is_bar_raised(self) -> Bool { @biased_luck.bar(@attempt) > @blind_luck.bar(@attempt) }

// Returns the luck that sets the bar.
pub fn Score.stricter_luck(self) -> read Luck {
  claim result.dice == @blind_luck.dice or result.dice == @biased_luck.dice
  claim every points: Int {
    is_long_shot(result.dice, points, @attempt)
      == (is_long_shot(@blind_luck.dice, points, @attempt)
        and is_long_shot(@biased_luck.dice, points, @attempt))
  }

  if @is_bar_raised() { @biased_luck } else { @blind_luck }
}

// Returns the odds of doing as well, by whichever luck is likelier to.
pub fn Score.nights_to_reach(self) -> Int? {
  odds = [@blind_luck.nights_to_reach(@points), @biased_luck.nights_to_reach(@points)]
  odds.filter_map(it => it).min()
}
