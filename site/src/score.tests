import ./luck { die_up_to }

test "a score gets the higher of its two bars, and the likelier of its two chances" {
  (low, high) = (Luck.of_dice([die_up_to(1)]), Luck.of_dice([die_up_to(3)]))
  (blind_luck, biased_luck) = each((low, high), (high, low))
  score = Score { points: 2, out_of: 3, attempt: :first, blind_luck, biased_luck }
  expect not score.is_clear() and score.bar() == 4 and score.nights_to_reach() == 2
  expect score.stricter_luck() == high and score.is_bar_raised() == (biased_luck == high)
}
