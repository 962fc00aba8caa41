// What a wrong key does on the page, from a brush to a stumble. Times are from the call.
import test_tabs { css, wait }
import ./band { Ear, Speaker }
import ./player { Player, moves, start }

with test_tabs, Speaker = Ear {}

// Returns the three moves that aren't lit.
fn wrong_moves(player: Player) -> List<Text> { moves.filter(move => player.lit() != move) }

fn streak(player: Player) -> List<Text> { player.tab.texts(css(".streak")) }

fn dimmed(player: Player) -> Text? {
  if player.tab.count(css(".pad.missed")) == 0 { return none }
  player.tab.attribute(css(".pad.missed"), "aria-label")
}

// Dances nine calls with the sound on, and presses a wrong key 400 ms into the tenth.
fn after_wrong_key() -> Player {
  var player = start()
  player.tab.click("Turn sound on")
  for _ in 0..9 { player.answer() }
  wait(400ms)
  player.press(wrong_moves(player)[0])
  player
}

fn expect_at_rest(edit player: Player, stumbles: Int) {
  player.dance_round()
  total = player.heard.size
  expect player.tab.texts(css("footer strong"))
    == ["Round 1: {total - stumbles} of {total} right first time, typically in 400 ms."]
}

test "a wrong key at 400 ms and the right one at 480 is never heard or shown" {
  set_time_limit(120s)
  var player = after_wrong_key()
  call = player.lit() else panic("no move is lit")
  for _ in 400..480 {
    expect streak(player) == ["9 in a row"] and dimmed(player) is none
    wait(1ms)
  }

  expect streak(player) == ["9 in a row"] and dimmed(player) is none
  player.press(call)
  player.heard.push(call)
  for _ in 0..24 {
    expect streak(player) == ["10 in a row"] and dimmed(player) is none
    wait(10ms)
  }

  expect_at_rest(edit player, 0)
  expect Speaker.stumbles == 0
}

test "a wrong key at 400 ms and the right one at 481 is a stumble" {
  set_time_limit(120s)
  var player = after_wrong_key()
  player.answer(81)
  expect Speaker.stumbles == 1 and streak(player).is_empty() and dimmed(player) is none
  expect_at_rest(edit player, 1)
  expect Speaker.stumbles == 1
}

test "a wrong key alone is heard and shown once the 80 ms have passed" {
  player = after_wrong_key()
  call = player.lit() else panic("no move is lit")
  wait(50ms)
  expect Speaker.stumbles == 0 and streak(player) == ["9 in a row"] and dimmed(player) is none
  wait(50ms)
  expect Speaker.stumbles == 1 and streak(player).is_empty()
  expect dimmed(player) == wrong_moves(player)[0] and player.lit() == call
}

test "a second wrong key makes it a stumble at once, even if it's the same key" {
  set_time_limit(120s)
  var player = after_wrong_key()
  second = wrong_moves(player)[each(0, 1)]
  wait(20ms)
  player.press(second)
  expect Speaker.stumbles == 1 and streak(player).is_empty() and dimmed(player) == second
  player.answer(20)
  expect dimmed(player) is none
  expect_at_rest(edit player, 1)
  expect Speaker.stumbles == 1
}

test "a pause makes it a stumble at once" {
  set_time_limit(120s)
  var player = after_wrong_key()
  wait(30ms)
  player.tab.press("escape")
  expect Speaker.stumbles == 1
  player.go("Keep dancing")
  expect streak(player).is_empty() and dimmed(player) is none

  // The call's clock starts again, so this comes within 80 ms of the wrong key's 400.
  player.answer(each(0, 440))
  expect_at_rest(edit player, 1)
  expect Speaker.stumbles == 1
}
