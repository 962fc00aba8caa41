import test_tabs { css, wait }
import ./player { Player, after_plans, fourteen_right, plans, start }

with test_tabs

fn is_at_offer(player: Player) -> Bool { player.tab.is_visible("Dance the encore") }

// Checks what's on the screen between rounds, and during one.
fn expect_no_hint(player: Player) {
  words = player.tab.screen().lower_ascii()
  for hint in ["pattern", "rule", "slip", "secret", "score", "test", "luck", "learn", "chance"] {
    expect not words.contains(hint)
  }
}

test "someone whose guesses beat luck isn't offered the encore" {
  set_time_limit(120s)
  player = after_plans(plans([(7, "RRa"), (1, "Rab")]))
  tab = player.tab
  expect not is_at_offer(player) and not tab.screen().contains("three more")
  expect tab.is_focused("Hear him out")
  player.hear_him_out()
  expect tab.texts(css("h1")) == ["Your feet already knew."]
  expect tab.texts(css(".guesses h2")) == ["15 of 24 hiccups guessed right"]
  expect tab.has_text(css(".guesses"), "on about 1 night in 309.")
}

test "nor is someone whose times beat it" {
  set_time_limit(120s)
  var player = start()
  for round in 1..=4 {
    if round > 1 { player.go("Start round {round}") }
    player.dance_round(slip_cost: 90)
  }

  expect not is_at_offer(player) and player.tab.is_visible("Hear him out")
}

test "declining the encore leads to the four-round ending" {
  set_time_limit(120s)
  player = after_plans(fourteen_right())
  tab = player.tab
  expect tab.texts(css("footer button")) == ["Dance the encore", "Hear him out"]
  expect tab.has_text(css(".speech"), "three more rounds")
  expect tab.has_text(css(".speech"), "about four minutes")
  expect not tab.screen().contains("of 7")
  expect_no_hint(player)
  player.hear_him_out()
  expect tab.texts(css("h1")) == ["Your feet aren't telling."]
  expect tab.texts(css(".guesses h2")) == ["14 of 24 hiccups guessed right"]
  expect tab.texts(css(".guesses .bar")) == ["15 or more beats luck"]
  expect tab.count(css(".quilts figure")) == 4
  expect tab.has_text(css("summary"), "He slipped 32 times.")
}

test "the encore is three more rounds, each with its own banter, and then the questions" {
  set_time_limit(120s)
  var player = start(), banter = Set<Text>()
  tab = player.tab
  for round in 1..=7 {
    if round > 1 {
      player.go(if round == 5 { "Dance the encore" } else { "Start round {round}" })
    }

    expect tab.is_visible("Round {round} of {if round <= 4 { 4 } else { 7 }}")
    expect tab.count(css(".bulb.lit")) == 0
    expect_no_hint(player)
    player.dance_round()
    expect tab.has_text(css("footer"), "Round {round}: ")
    expect is_at_offer(player) == (round == 4)
    expect_no_hint(player)
    banter.add(tab.texts(css(".speech"))[0])
  }

  expect banter.size == 7 and tab.texts(css("footer button")) == ["Hear him out"]
  tab.click("Hear him out")
  expect tab.is_visible("They seemed random")
}

test "a pause just after round 4's last call still brings the offer, which the keys don't answer" {
  set_time_limit(120s)
  var player = after_plans(fourteen_right(), last_round: 3)
  player.go("Start round 4")
  while player.tab.is_visible("Pause") {
    if player.is_hiccup() {
      player.guess(copy player.heard[player.heard.size - 1])
      continue
    }

    call = player.lit() else panic("no move is lit")
    player.press(call)
    player.heard.push(call)
    player.tab.press("escape")
    if player.tab.is_visible("Keep dancing") { player.go("Keep dancing") }
  }

  for key in ["d", "f", "j", "k", "escape"] { player.tab.press(key) }
  wait(1m)
  expect is_at_offer(player)
}

test "someone who leaves in round 4 gets no offer, and keeps the bar of four rounds" {
  set_time_limit(120s)
  wrong = plans([(8, "aba")])
  var player = after_plans(wrong, last_round: 3)
  player.go("Start round 4")
  while player.guesses.size < 20 { player.follow(wrong) }
  player.leave_early()
  expect not is_at_offer(player)
  player.tell("They seemed random")
  expect player.tab.texts(css(".guesses h2")) == ["0 of 20 hiccups guessed right"]
  expect player.tab.has_text(css(".guesses"), "the bar is still that of all 24 hiccups.")
}

test "the encore can be paused and left" {
  set_time_limit(120s)
  var player = after_plans(fourteen_right())
  tab = player.tab
  player.go("Dance the encore")
  call = player.lit() else panic("no move is lit")
  tab.press("escape")
  player.go("Keep dancing")
  expect player.lit() == call and tab.is_visible("Round 5 of 7")
  tab.click("Pause")
  tab.click("Leave early")
  expect tab.has_text(css("dialog"), "if you dance all seven rounds.")
  tab.click("Leave")
  expect tab.is_visible("They seemed random")
}

test "a reload asks first at the offer and in the encore" {
  set_time_limit(120s)
  player = after_plans(fourteen_right())
  if each(false, true) { player.go("Dance the encore") }
  player.tab.reload()
  expect player.tab.browser_messages() == ["Leave site?"]
}
