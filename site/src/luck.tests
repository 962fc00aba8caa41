fn chance_of_at_least(luck: Luck, score: Int) -> F64 { luck.share_of(count_at(luck.counts, score)) }

test "two ordinary dice have their usual chances and average, and no score that's clear" {
  luck = Luck.of_dice([[1, 2, 3, 4, 5, 6], [1, 2, 3, 4, 5, 6]])
  expect chance_of_at_least(luck, 10).is_near(6.0 / 36.0, 1e-12)
  expect chance_of_at_least(luck, 0).is_near(1.0, 1e-12) and chance_of_at_least(luck, 13) == 0.0
  expect luck.average().is_near(7.0, 1e-12)
  expect luck.bar(:first) == 13
}

// The two chances were worked out separately, from binomial coefficients.
test "it takes 15 of 24 guesses to beat one chance in three" {
  luck = Luck.of_dice(List.filled(24, [0, 0, 1]))
  expect chance_of_at_least(luck, 14).is_near(0.010340673816870682, 1e-12)
  expect chance_of_at_least(luck, 15).is_near(0.003229781064564279, 1e-12)
  expect luck.bar(:first) == 15
}

test "on the second try, it takes 27 of 48 guesses to beat one chance in three" {
  luck = Luck.of_dice(List.filled(48, [0, 0, 1]))
  expect chance_of_at_least(luck, 26).is_near(0.0023559528902044294, 1e-12)
  expect chance_of_at_least(luck, 27).is_near(0.0009159517136652069, 1e-12)
  expect luck.bar(:second) == 27
}

test "with no dice, a score of nothing isn't clear of luck" {
  expect not Luck.of_dice([]).is_beaten_by(0, :first)
}

type Top = Int where 0 <= it <= 5

test "the chances match a count of every roll" (a: Top, b: Top, c: Top, score: Top) {
  var rolls = 0
  for x in 0..=a {
    for y in 0..=b {
      for z in 0..=c {
        if x + y + z >= score * 2 { rolls += 1 }
      }
    }
  }

  luck = Luck.of_dice([a, b, c].map(top => die_up_to(top)))
  expected = F64(rolls) / F64((a + 1) * (b + 1) * (c + 1))
  expect chance_of_at_least(luck, score * 2).is_near(expected, 1e-12)
}

test "a chance of exactly 1 in 250 is clear, and one of 1 in 249 isn't" {
  expect Luck.of_dice([die_up_to(249)]).is_beaten_by(249, :first)
  expect not Luck.of_dice([die_up_to(248)]).is_beaten_by(248, :first)
}

test "on the second try, 1 in 1,000 is clear and 1 in 999 isn't" {
  expect Luck.of_dice([die_up_to(999)]).is_beaten_by(999, :second)
  expect not Luck.of_dice([die_up_to(998)]).is_beaten_by(998, :second)
}

// A round is at most 25 laps, so none of the 24 judged slips has more rivals than this.
test "the rolls of the longest four rounds can be counted" {
  luck = Luck.of_dice(List.filled(24, die_up_to(25)))
  expect luck.average().is_near(300.0, 1e-9)
  expect not luck.is_beaten_by(0, :first) and luck.is_beaten_by(600, :first)
}

test "the rolls of the longest seven rounds can be counted, to the last one" {
  luck = Luck.of_dice(List.filled(48, die_up_to(25)))
  expect luck.average().is_near(600.0, 1e-9)
  expect not luck.is_beaten_by(600, :second) and luck.is_beaten_by(1200, :second)
  expect luck.counts[0] == Integer.from_int(26).pow(48)
    and luck.counts[1199] == Integer.from_int(49)
}
