import clock { FakeRandom }
import test_tabs { css, wait }
import ./player { at_first, key_of, moves, other_than, start }

with test_tabs

test "a call waits for the right key, and marks a wrong one" {
  player = start()
  call = player.lit() else panic("no move is lit")
  player.press(other_than(call))
  wait(5s)
  expect player.lit() == call
  expect player.tab.attribute(css(".pad.missed"), "aria-label") == other_than(call)
  player.tab.click(call)
  expect player.lit() is none and player.tab.count(css(".pad.missed")) == 0
  wait(240ms)
  expect player.lit() is some(next) and next != call
}

test "keys between calls, held keys and the browser's shortcuts aren't answers" {
  var player = start()
  player.press(player.lit() else "")
  for key in ["d", "f", "j", "k"] { player.tab.key_down(key) }
  wait(240ms)
  for key in ["d", "f", "j", "k"] { player.tab.key_repeat(key) }
  for key in ["d", "f", "j", "k"] { player.tab.key_up(key) }
  for key in ["d", "f", "j", "k"] { player.tab.press("ctrl+{key}") }
  expect player.lit() is not none and player.tab.count(css(".pad.missed")) == 0
}

test "keys with Alt or Meta and the right mouse button aren't answers, but a capital is" {
  player = start()
  tab = player.tab
  call = player.lit() else panic("no move is lit")
  for held in ["alt", "meta"] {
    for move in moves { tab.press("{held}+{key_of(move)}") }
  }

  for move in moves { tab.right_click(move) }

  // A wrong key would have dimmed its pad by now.
  wait(100ms)
  expect player.lit() == call and player.dimmed() is none
  tab.press(key_of(call).upper_ascii())
  expect player.lit() is none
  wait(240ms)
  expect player.lit() is some(next) and next != call
}

// With this seed, round 1 has 72 calls.
const seed_of_72_calls: u64 = 11

test "a streak shows from the fifth call in a row, and lasts through a rest"
    with Random = FakeRandom { seed: seed_of_72_calls } {
  var player = start()
  for _ in 0..4 {
    player.answer()
    expect player.streak().is_empty()
  }

  player.answer()
  expect player.streak() == ["5 in a row"]
  player.dance_through(1)
  player.start_next_round()
  expect player.heard.size == 72 and player.streak() == ["72 in a row"]
}

test "a round lights the bulbs, counts a streak, and ends with its figures" {
  var player = start()
  tab = player.tab
  expect tab.is_visible("Round 1 of 4") and tab.count(css(".bulb.lit")) == 0
  player.press(other_than(player.lit() else ""))
  for _ in 0..21 { player.answer(900) }
  expect tab.texts(css(".streak")) == ["20 in a row"]
  bulbs = tab.count(css(".bulb.lit"))
  player.dance_through(1)
  total = player.heard.size
  expect bulbs == 21 * 21 / total
  expect tab.texts(css("footer strong"))
    == ["Round 1: {total - 1} of {total} right first time, typically in 400 ms."]
  player.start_next_round()
  expect tab.is_visible("Round 2 of 4")
}

test "a hiccup lights nothing, and a right guess is cheered" {
  player = at_first(:hiccup)
  expect player.lit() is none and player.tab.texts(css(".query")) == ["?", "?", "?", "?"]
  player.press(player.expected())
  expect player.tab.texts(css(".speech")) == ["{player.expected()}! That's the one!"]
}

test "after a wrong guess, the caller gives the call and waits for it" {
  player = at_first(:hiccup)
  player.press(other_than(player.expected()))
  wait(3s)
  expect player.tab.texts(css(".speech")) == ["Pardon! I meant {player.expected()}!"]
  expect player.lit() == player.expected()
}

test "pausing doesn't buy a second guess" {
  player = at_first(:hiccup)
  player.press(other_than(player.expected()))
  player.pause_and_go_on()
  expect not player.is_hiccup() and player.lit() == player.expected()
}

test "leaving the tab pauses the dance, which picks up at the same call" {
  player = start()
  call = player.lit() else panic("no move is lit")
  player.tab.hide()
  wait(1m)
  player.tab.show()
  expect player.lit() is none
  player.press(call)
  expect player.tab.is_focused("Keep dancing")
  player.go("Keep dancing")
  expect player.lit() == call
}

test "a pause between two calls holds back the next" {
  player = start()
  player.press(player.lit() else "")
  player.tab.click("Pause")
  wait(5s)
  expect player.lit() is none and player.tab.is_visible("The dance is paused.")
}

test "a slip looks like any other call, and nothing speaks of a pattern" {
  set_time_limit(120s)
  var player = start()
  var looks = Set<Text>()
  while player.lit() is some(call) {
    speech = css(".speech p")
    looks.add(
      "{call} {player.tab.texts(speech)[0]} {player.tab.attribute(speech, "class") else ""}"
    )
    expect not ["pattern", "rule", "slip"].any(word => player.tab.screen().contains(word))
    player.answer()
  }

  expect looks.size == 4
}

test "a call that was paused has no time" {
  set_time_limit(120s)
  var player = start()
  for _ in 0..48 {
    player.pause_and_go_on()
    player.answer(2000)
  }

  player.dance_through(1)
  expect player.tab.has_text(css("footer"), "typically in 400 ms")
}

test "a round with every call paused has no typical time"
    with Random = FakeRandom { seed: seed_of_72_calls } {
  set_time_limit(120s)
  var player = start()
  player.dance_through(1, it => {
    it.pause_and_go_on()
    it.answer()
  })

  expect player.tab.texts(css("footer strong")) == ["Round 1: 72 of 72 right first time."]
}
