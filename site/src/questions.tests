import test_tabs { css }
import ./player { after_evening, start }

with test_tabs

test "each pair of calls that was heard is asked about once" {
  set_time_limit(120s)
  player = after_evening()
  player.tab.click("They seemed random")
  var asked = Set<(Text, Text)>()
  for number in 1..=8 {
    expect player.tab.is_visible("Question {number} of 8")
    asked.add(player.asked())
    player.tab.click("No idea")
  }

  expect asked.size == 8
  for i in 1..player.heard.size { expect asked.has((player.heard[i - 1], player.heard[i])) }
}

test "an answer can be taken back" {
  set_time_limit(120s)
  player = after_evening(:always_right)
  tab = player.tab
  tab.click("They seemed random")
  expect tab.is_disabled("Back")
  (first, second) = player.asked()
  tab.click(player.usual_after(first, second))
  tab.click("Back")
  expect player.asked() == (first, second)
  for _ in 0..8 { tab.click("No idea") }
  expect tab.has_text(css(".summary"), "named 0 of his 8 rules")
}

test "the dance's keys don't answer a question" {
  player = start()
  player.leave_early()
  player.tab.click("They seemed random")
  for key in ["d", "f", "j", "k", "escape"] { player.tab.press(key) }
  expect player.tab.is_visible("Question 1 of 8")
}

test "someone who thinks better of leaving can dance on" {
  player = start()
  player.tab.click("Pause")
  player.tab.click("Leave early")
  player.tab.click("Stay")
  player.go("Keep dancing")
  expect player.lit() is not none
}
