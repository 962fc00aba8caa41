import test_tabs { css, wait }
import ./player { Player, after_round, fourteen_right, start }

with test_tabs

fn is_at_offer(player: Player) -> Bool { player.tab.is_visible("Dance the encore") }

// Checks what's on the screen between rounds, and during one.
fn expect_no_hint(player: Player) {
  words = player.tab.screen().lower_ascii()
  for hint in "pattern rule slip secret score test luck learn chance lately".words() {
    expect not words.contains(hint)
  }
}

test "someone whose guesses beat luck isn't offered the encore" {
  set_time_limit(120s)
  player = after_round(4, :right_at_first(15, 0))
  tab = player.tab
  expect not is_at_offer(player) and not tab.screen().contains("three more")
  expect tab.is_focused("Hear him out")
  player.hear_him_out()
  expect tab.texts(css("h1")) == ["Your feet already knew."]
  expect tab.texts(css(".guesses h2")) == ["15 of 24 hiccups guessed right"]
  expect tab.has_text(css(".guesses"), "on about 1 night in 309.")
}

test "someone whose times beat luck isn't offered the encore" {
  set_time_limit(120s)
  player = after_round(4, slip_cost: 90)
  expect not is_at_offer(player) and player.tab.is_visible("Hear him out")
}

test "declining the encore leads to the four-round ending" {
  set_time_limit(120s)
  player = after_round(4, fourteen_right)
  tab = player.tab
  expect tab.texts(css("footer button")) == ["Dance the encore", "Hear him out"]
  expect tab.has_text(css(".speech"), "three more rounds")
  expect tab.has_text(css(".speech"), "about four minutes")
  expect not tab.screen().contains("of 7")
  expect_no_hint(player)
  player.hear_him_out()
  expect tab.texts(css("h1")) == ["Your feet aren't telling."]
  expect tab.texts(css(".guesses h2")) == ["14 of 24 hiccups guessed right"]
  expect tab.texts(css(".guesses .bar")) == ["15 or more beats luck"]
  expect tab.count(css(".quilts figure")) == 4
  expect tab.has_text(css("summary"), "He slipped 32 times.")
  expect tab.count(css(".first-try")) == 0
  for figure in ["two tries", "in 250.", "rounds 2 to 7", "in 1,000.", "in 200.", "in 100."] {
    expect tab.has_text(css("aside"), figure)
  }
}

test "the encore is three more rounds, each with its own banter, and then the questions" {
  set_time_limit(120s)
  var player = start(), banter = Set<Text>()
  tab = player.tab
  for round in 1..=7 {
    if round > 1 { player.start_next_round() }
    expect tab.is_visible("Round {round} of {if round <= 4 { 4 } else { 7 }}")
    expect tab.count(css(".bulb.lit")) == 0
    expect_no_hint(player)
    player.dance_through(round)
    expect tab.has_text(css("footer"), "Round {round}: ")
    expect is_at_offer(player) == (round == 4)
    expect_no_hint(player)
    banter.add(tab.texts(css(".speech"))[0])
  }

  expect banter.size == 7 and tab.texts(css("footer button")) == ["Hear him out"]
  tab.click("Hear him out")
  expect tab.is_visible("They seemed random")
}

test "a pause just after round 4's last call still brings the offer, which the keys don't answer" {
  set_time_limit(120s)
  var player = after_round(3, fourteen_right)
  player.dance_through(4, it => {
    call = it.lit() else panic("no move is lit")
    it.press(call)
    it.heard.push(call)
    it.tab.press("escape")
    if it.tab.is_visible("Keep dancing") { it.go("Keep dancing") }
  })

  for key in ["d", "f", "j", "k", "escape"] { player.tab.press(key) }
  wait(1m)
  expect is_at_offer(player)
}

test "someone who leaves in round 4 gets no offer, and keeps the bar of four rounds" {
  set_time_limit(120s)
  var player = after_round(3)
  player.start_next_round()
  while player.guesses.size < 20 { player.take_turn() }
  player.leave_early()
  expect not is_at_offer(player)
  player.tell("They seemed random")
  expect player.tab.texts(css(".guesses h2")) == ["0 of 20 hiccups guessed right"]
  expect player.tab.has_text(css(".guesses"), "the bar is still that of all 24 hiccups.")
}

test "the encore can be paused and left" {
  set_time_limit(120s)
  var player = after_round(4, fourteen_right)
  tab = player.tab
  player.start_next_round()
  call = player.lit() else panic("no move is lit")
  player.pause_and_go_on()
  expect player.lit() == call and tab.is_visible("Round 5 of 7")
  tab.click("Pause")
  tab.click("Leave early")
  expect tab.has_text(css("dialog"), "if you dance all seven rounds.")
  tab.click("Leave")
  expect tab.is_visible("They seemed random")
}

test "a reload asks first at the offer and in the encore" {
  set_time_limit(120s)
  var player = after_round(4, fourteen_right)
  if each(false, true) { player.start_next_round() }
  player.tab.reload()
  expect player.tab.browser_messages() == ["Leave site?"]
}

// The rest of these tests are about the ending that follows an encore.

const stricter =
  "The second try has a stricter bar: 1 night in 1,000, where the first had 1 in 250."

test "27 of 48 beats luck, the ending has all seven rounds, and the next evening has four" {
  set_time_limit(120s)
  player = after_round(7, :right_at_first(14, 13))
  tab = player.tab
  player.hear_him_out()
  expect tab.texts(css("h1")) == ["Your feet already knew."]
  expect tab.has_text(css(".summary"), "you guessed 27 of his 48 hiccups.")
  expect tab.texts(css(".guesses h2")) == ["27 of 48 hiccups guessed right"]
  expect tab.has_text(css(".guesses"), "Luck alone gets 27 or more on about 1 night in 1,091.")
  expect tab.texts(css(".guesses .luck text"))
    == ["27 or more beats luck", "Luck averages 16", "You: 27"]
  expect tab.texts(css(".guesses .first-try"))
    == ["After four rounds, you had 14 of 24. {stricter}"]
  expect tab.count(css(".guesses .tally span")) == 48 and tab.count(css(".guesses .right")) == 27
  for row in tab.texts(css(".beliefs td")).chunks(3) {
    expect player.times_asked().get(row[0].cut_text(" → ").0) == row[1].words().list().size
  }

  expect tab.texts(css(".pace .round text:first-child")).last_items(3)
    == ["Round 5", "Round 6", "Round 7"]
  expect tab.count(css(".quilts figure")) == 7 and tab.count(css(".patch")) == player.heard.size
  expect tab.count(css(".patch.slip")) == 56
    and tab.has_text(css("summary"), "He slipped 56 times.")
  expect not tab.screen().contains("five minutes")

  tab.click("Dance again")
  player.go("Start the dance")
  expect tab.is_visible("Round 1 of 4")
}

test "26 of 48 could be luck, and there's no second offer" {
  set_time_limit(120s)
  player = after_round(7, :right_at_first(14, 12))
  tab = player.tab
  expect not is_at_offer(player)
  player.hear_him_out()
  expect tab.texts(css("h1")) == ["Your feet aren't telling."]
  expect tab.texts(css(".guesses h2")) == ["26 of 48 hiccups guessed right"]
  expect tab.has_text(css(".guesses"), "on about 1 night in 424.")
  expect tab.texts(css(".guesses .stamp")) == ["Could be luck"]
}

test "a habit that fits six rules is no better for being danced twice as long" {
  set_time_limit(120s)
  player = after_round(7, :habit(6))
  tab = player.tab
  player.hear_him_out()
  expect tab.texts(css("h1")) == ["Your feet aren't telling."]
  right = player.guesses.keys().map(at => player.guesses.get(at) == player.heard[at])
  points = right.count(it => it)
  expect points >= 27 and tab.texts(css(".guesses h2")) == ["{points} of 48 hiccups guessed right"]
  expect tab.has_text(
    css(".guesses"),
    "on about 1 night in {6561 / player.habits_reaching(points)}.",
  )
  expect player.times_asked().values().max() == 9
  expect tab.has_text(css(".guesses"), "One lucky habit can score nine times")
  expect tab.has_text(css(".guesses .first-try"), "you had {right[..24].count(it => it)} of 24.")
}

test "someone who leaves the encore partway is held to its whole bar" {
  set_time_limit(120s)
  var player = after_round(5, :right_at_first(14, 8))
  tab = player.tab
  player.start_next_round()
  player.leave_early()
  player.tell("They seemed random")
  expect tab.texts(css("h1")) == ["Your feet aren't telling."]
  expect tab.texts(css(".guesses h2")) == ["22 of 32 hiccups guessed right"]
  expect tab.has_text(
    css(".guesses"),
    "You left early, and the bar is still that of all 48 hiccups.",
  )
  expect tab.texts(css(".guesses .bar")) == ["27 or more beats luck"]
  expect tab.count(css(".quilts figure")) == 6
}

test "someone who takes the encore and leaves before its first call is held to its whole bar" {
  set_time_limit(120s)
  player = after_round(4, fourteen_right)
  tab = player.tab
  tab.click("Dance the encore")
  player.leave_early()
  player.tell("They seemed random")
  expect tab.texts(css(".guesses .bar")) == ["27 or more beats luck"]
  expect tab.count(css(".quilts figure")) == 4

  // No race was added, so the card gives the same count twice.
  (_, some(stood)) =
    tab.texts(css(".times .first-try"))[0].cut_text("slower ") else panic("no count")
  expect stood.starts_with("on the slip in 0 of ") and stood.ends_with(stricter)
  expect tab.has_text(css(".times"), "5 ms slower {stood.cut('.').0}.")
}

// Guesses every hiccup wrongly and pauses on every slip after the warm-up, up to the offer.
fn after_pausing_on_slips() -> Player {
  var player = after_round(1, :habit(0))
  player.dance_through(4, it => {
    if it.kind_of_call() == :slip { it.pause_and_go_on() }
    it.answer()
  })

  player
}

test "the encore's times can beat luck alone" {
  set_time_limit(120s)
  var player = after_pausing_on_slips()
  tab = player.tab
  player.plan = :always_wrong
  player.dance_through(7, it => it.answer(slip_cost: 100))
  player.hear_him_out()
  expect tab.texts(css("h1")) == ["Your feet already knew."]
  expect tab.texts(css(".times h2")) == ["100 ms slower when he broke a rule"]
  races = tab.texts(css(".times .you"))[0].strip_prefix("You: ") else panic("no score")
  expect tab.has_text(css(".times"), "slower on the slip in {races} of {races} races.")
  expect tab.texts(css(".times .first-try"))
    == ["After four rounds, there had been no races. {stricter}"]
}

test "someone who paused on every slip isn't told that they left" {
  set_time_limit(120s)
  player = after_pausing_on_slips()
  player.hear_him_out()
  expect player.tab.is_visible(
    "There were no times to compare. A call that you paused on isn't timed."
  )
}
