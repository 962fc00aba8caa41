import test_tabs { css }
import ./player { at_first, moves }

with test_tabs

test "each rule has its own guesses and its own answer beside it" {
  set_time_limit(120s)
  var player = at_first(:hiccup)
  tab = player.tab
  guessed = "{player.heard.last_items(2).join(" ")} → {player.expected()}"
  player.guess(player.expected())
  player.leave_early()
  tab.click("I had a hunch there was more to it")

  // The first three answers are right, the next two are wrong, and the rest aren't given.
  var answers = Map<Text, Text>()
  for question in 0..8 {
    (first, second) = player.asked()
    right = player.usual_after(first, second)
    wrong = moves.filter(move => move != right and move != second)[0]
    tab.click(if question < 3 { right } else if question < 5 { wrong } else { "No idea" })
    answers["{first} {second} → {right}"] = if question < 3 {
      "{right} ✓"
    } else if question < 5 {
      "{wrong} ×"
    } else {
      "No idea"
    }
  }

  expect tab.texts(css(".beliefs h2")) == ["You named 3 of the 8 rules"]
  expect tab.texts(css(".beliefs q")) == ["I had a hunch there was more to it"]
  cells = tab.texts(css(".beliefs td"))
  expect cells.size == 24
  for row in cells.chunks(3) {
    expect row[1] == (if row[0] == guessed { "✓" } else { "None" })
    expect answers.get(row[0]) == row[2]
  }
}
