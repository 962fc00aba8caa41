import test_tabs { css }
import ./player { start }

with test_tabs

test "the ring and the rules are the ones that the calls followed" {
  set_time_limit(120s)
  var player = start()
  player.dance_round()
  player.go("Start round 2")
  player.leave_early()
  player.tell("They seemed random")
  tab = player.tab
  ring = tab.texts(css(".place text"))
  rules = tab.texts(css(".rules button"))
  expect ring.size == 8 and Set.of(rules).size == 8
  for i in 0..8 {
    (first, second, next) = (ring[(i + 7) % 8], ring[i], ring[(i + 1) % 8])
    expect next == player.usual_after(first, second)
    expect rules[i] == "{first} {second} → {next}"
  }

  // The one round that was danced had one slip for each rule.
  tab.click(css(".rules button:nth-child(4)"))
  expect tab.texts(css(".place.chosen text")) == ring[2..5]
  [usual, slip] = tab.texts(css(".slip-note b")) else panic("the note names two calls")
  expect usual == ring[4]
  heard = player.heard
  expect List
      .filled_by(heard.size - 2, i => heard[i..i + 3].list())
      .count(run => run == [ring[2], ring[3], slip])
    == 1
}
