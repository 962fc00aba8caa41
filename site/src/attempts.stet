// The two tries at beating luck. The second is the encore, which is judged with the first's rounds.
//
// A score is clear of luck if luck reaches it at most once in `long_odds` evenings.
pub table Attempt | last_round: Int | long_odds: Int {
  first           | 4               | 250
  second          | 7               | 1000
}

// The two tries share each score's 1 night in 200. The page looks at two scores, so luck passes on
// at most 1 night in 100.
pub const odds_for_a_score = 200
pub const odds_for_an_evening = 100

pub proof fn the_tries_share_the_odds() {
  spec first = Attempt.first.long_odds
  spec second = Attempt.second.long_odds
  claim (first + second) * odds_for_a_score <= first * second
  claim 2 * (first + second) * odds_for_an_evening <= first * second
}
