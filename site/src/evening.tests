// What a wrong key does on the page, from a brush to a stumble. Times are from the call.
import clock { FakeRandom }
import test_tabs { css, wait }
import ./band { Ear, Speaker }
import ./player { Player, at_first, moves, other_than, start }

with test_tabs, Speaker = Ear {}

// Returns the three moves that aren't lit.
fn wrong_moves(player: Player) -> List<Text> { moves.filter(move => player.lit() != move) }

fn start_aloud() -> Player {
  player = start()
  player.tab.click("Turn sound on")
  player
}

// Dances nine calls, and presses a wrong key 400 ms into the tenth.
fn after_wrong_key() -> Player {
  var player = start_aloud()
  for _ in 0..9 { player.answer() }
  wait(400ms)
  player.press(wrong_moves(player)[0])
  player
}

fn expect_at_rest(edit player: Player, stumbles: Int) {
  player.dance_through(1)
  total = player.heard.size
  expect player.tab.texts(css("footer strong"))
    == ["Round 1: {total - stumbles} of {total} right first time, typically in 400 ms."]
}

test "a wrong key at 400 ms and the right one at 480 is never heard or shown" {
  set_time_limit(120s)
  var player = after_wrong_key()
  call = player.lit() else panic("no move is lit")
  for _ in 400..480 {
    expect player.streak() == ["9 in a row"] and player.dimmed() is none
    wait(1ms)
  }

  expect player.streak() == ["9 in a row"] and player.dimmed() is none
  player.press(call)
  player.heard.push(call)
  for _ in 0..24 {
    expect player.streak() == ["10 in a row"] and player.dimmed() is none
    wait(10ms)
  }

  expect_at_rest(edit player, 0)
  expect Speaker.stumbles == 0
}

test "a wrong key at 400 ms and the right one at 481 is a stumble" {
  set_time_limit(120s)
  var player = after_wrong_key()
  player.answer(81)
  expect Speaker.stumbles == 1 and player.streak().is_empty() and player.dimmed() is none
  expect_at_rest(edit player, 1)
  expect Speaker.stumbles == 1
}

test "a wrong key alone is heard and shown once the 80 ms have passed" {
  player = after_wrong_key()
  call = player.lit() else panic("no move is lit")
  wait(50ms)
  expect Speaker.stumbles == 0 and player.streak() == ["9 in a row"] and player.dimmed() is none
  wait(50ms)
  expect Speaker.stumbles == 1 and player.streak().is_empty()
  expect player.dimmed() == wrong_moves(player)[0] and player.lit() == call
}

test "a second wrong key makes it a stumble at once, even if it's the same key" {
  set_time_limit(120s)
  var player = after_wrong_key()
  second = wrong_moves(player)[each(0, 1)]
  wait(20ms)
  player.press(second)
  expect Speaker.stumbles == 1 and player.streak().is_empty() and player.dimmed() == second
  player.answer(20)
  expect player.dimmed() is none
  expect_at_rest(edit player, 1)
  expect Speaker.stumbles == 1
}

test "a pause makes it a stumble at once" {
  set_time_limit(120s)
  var player = after_wrong_key()
  wait(30ms)
  player.tab.press("escape")
  expect Speaker.stumbles == 1
  player.go("Keep dancing")
  expect player.streak().is_empty() and player.dimmed() is none

  // The call's clock starts again, so this comes within 80 ms of the wrong key's 400.
  player.answer(each(0, 440))
  expect_at_rest(edit player, 1)
  expect Speaker.stumbles == 1
}

test "a wrong key after a stumble is heard and shown at once, and starts no brush" {
  set_time_limit(120s)
  var player = after_wrong_key()
  second = wrong_moves(player)[1]
  wait(300ms)
  player.press(second)
  expect Speaker.stumbles == 2 and player.dimmed() == second
  player.answer(10)
  expect_at_rest(edit player, 1)
  expect Speaker.stumbles == 2
}

test "a wrong key just after the right one is ignored" {
  var player = start_aloud()
  for _ in 0..9 { player.answer() }
  wrong = wrong_moves(player)[0]
  player.press(player.lit() else "")
  wait(10ms)
  player.press(wrong)
  wait(1s)
  expect Speaker.stumbles == 0 and player.streak() == ["10 in a row"] and player.dimmed() is none
}

test "a call that's made again after a pause can be brushed" {
  var player = start_aloud()
  for _ in 0..9 { player.answer() }
  player.pause_and_go_on()
  player.fumble(wrong_moves(player)[0], 400, 450)
  expect Speaker.stumbles == 0 and player.streak() == ["10 in a row"]
}

fn brush_a_pad(edit player: Player) {
  call = player.lit() else panic("no move is lit")
  wait(400ms)
  player.tab.hover(other_than(call))
  player.tab.pointer_down()
  player.tab.pointer_up()
  wait(50ms)
  player.tab.press(["left", "down", "up", "right"][moves.find(call) else panic("no such move")])
  player.heard.push(call)
  wait(240ms)
}

test "a wrong pad and then the right arrow is a brush, on every call of a round" {
  set_time_limit(240s)
  var player = start_aloud()
  player.dance_through(1, brush_a_pad)
  total = player.heard.size
  expect Speaker.stumbles == 0
  expect player.tab.texts(css("footer strong"))
    == ["Round 1: {total} of {total} right first time, typically in 450 ms."]
}

test "one thumb can still be on the wrong pad when the other comes down" {
  set_time_limit(120s)
  var player = start_aloud()
  for _ in 0..9 { player.answer() }
  call = player.lit() else panic("no move is lit")
  player.tab.finger_down(other_than(call), 20.0, 20.0, finger: 1)
  wait(10ms)
  player.tab.finger_down(call, 20.0, 20.0, finger: 2)
  wait(300ms)
  for finger in [1, 2] { player.tab.finger_up(finger) }
  wait(1s)
  expect Speaker.stumbles == 0 and player.streak() == ["10 in a row"] and player.dimmed() is none
}

test "the right key after a wrong guess doesn't mend it, however soon it comes" {
  set_time_limit(120s)
  var player = at_first(:hiccup)
  player.tab.click("Turn sound on")
  right = player.expected()
  player.press(other_than(right))
  expect player.tab.texts(css(".speech")) == ["Pardon! I meant {right}!"]
  expect player.dimmed() == other_than(right)
  player.answer(each(0, 80))
  expect Speaker.stumbles == 0
  player.leave_early()
  player.tell("They seemed random")
  expect player.tab.texts(css(".guesses h2")) == ["0 of 1 hiccups guessed right"]
}

test "a wrong key after a wrong guess is that call's second" {
  set_time_limit(120s)
  player = at_first(:hiccup)
  player.tab.click("Turn sound on")
  player.press(other_than(player.expected()))
  wait(400ms)
  player.press(other_than(player.expected()))
  expect Speaker.stumbles == 1
}

// Dances all seven rounds, with every guess wrong. Returns the text of each rest and the ending.
fn rests_and_ending(is_brushing: Bool) -> List<Text> {
  var player = start_aloud(), screens = List<Text>()
  for round in 1..=7 {
    player.dance_through(round, it => {
      if not is_brushing { return it.answer(400) }
      it.fumble(wrong_moves(it)[it.heard.size % 3], 320, 400)
    })

    screens.push(player.tab.screen())
  }

  player.hear_him_out()
  player.tab.click(css("summary"))
  screens + [player.tab.screen()]
}

test "brushing every call of seven rounds changes no rest, and nothing in the ending"
    with Random = FakeRandom { seed: 1 } {
  set_time_limit(10m)
  brushed = rests_and_ending(true)
  Random.seed = 1
  expect brushed == rests_and_ending(false)
  expect Speaker.stumbles == 0
}
