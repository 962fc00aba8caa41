import ./luck { Luck }

// Returns what's said of a score that luck gets on `lucky` of its `rolls`.
fn odds_of(lucky: Size, rolls: Size) -> Text {
  luck = Luck.of_dice([List.filled_by(rolls, face => if face < lucky { 1 } else { 0 })])
  odds(Score { points: 1, out_of: 1, attempt: :first, blind_luck: luck, biased_luck: luck })
}

test "odds that are a whole number show that number, and others round down" {
  (lucky, rolls, nights) = each(
    (1, 243, "243"),
    (1, 972, "972"),
    (1, 3888, "3,888"),
    (1, 7776, "7,776"),
    (2, 487, "243"),
    (1000, 242_999, "242"),
    (501, 100_000, "199"),
    (3, 10_000, "3,333"),
    (1, 1_000_000, "1,000,000"),
  )

  expect odds_of(lucky, rolls) == "Luck alone gets 1 or more on about 1 night in {nights}."
}

type Rolls = Int where 1 <= it <= 12

test "the odds that are told are the rolls divided by the lucky ones, rounded down" (lucky: Rolls) {
  for nights in 2..=250 {
    for spare in [0, lucky - 1] {
      expect odds_of(lucky, lucky * nights + spare).ends_with("on about 1 night in {nights}.")
    }
  }
}

test "odds of under 2 or over a million are told in words" {
  expect odds_of(51, 101).ends_with("on most nights.")
  expect odds_of(1, 1_000_001).ends_with("on fewer than 1 night in a million.")
  expect odds_of(0, 3).ends_with("on fewer than 1 night in a million.")
}
