import test_tabs { css, open_tab, wait }
import ./player { Player, at_first, other_than, start }

with test_tabs

test "each move can be tried by its letter, its arrow or its pad" {
  tab = open_tab("/")
  tab.press("f")
  expect tab.texts(css(".speech")) == ["Swing your partner!"]
  tab.press("up")
  expect tab.texts(css(".speech")) == ["Make a star!"]
  tab.click("Do-si-do")
  expect tab.texts(css(".speech")) == ["Do-si-do!"]
  tab.press_in("Circle", "enter")
  expect tab.texts(css(".speech")) == ["Circle left!"]
}

test "a key sends the dancers through a figure" {
  tab = open_tab("/")
  expect tab.count(css(".dancer")) == 8
  home = tab.attribute(css(".dancer:first-child"), "transform")
  tab.press("j")
  wait(400ms)
  expect tab.attribute(css(".dancer:first-child"), "transform") != home
}

test "the moves work with the sound on and off" {
  tab = open_tab("/")
  tab.press("d")
  expect tab.texts(css(".speech")) == ["Circle left!"]
  tab.click("Turn sound off")
  tab.press("k")
  expect tab.texts(css(".speech")) == ["Do-si-do!"] and tab.is_visible("Turn sound on")
}

test "the band plays through a cheer, a stumble and a hiccup" {
  set_time_limit(240s)
  var player = at_first(:hiccup)
  player.tab.click("Turn sound on")
  player.guess(player.expected())
  player.press(other_than(player.lit() else ""))
  player.dance_to(:hiccup)
  expect player.tab.browser_messages().is_empty()
}

test "the pads and the ending fit a small phone" {
  set_time_limit(120s)
  var player = start()
  tab = player.tab
  tab.resize(360, 640)
  for _ in 0..12 { player.answer() }
  for pad in tab.bounding_boxes(css(".pad")) {
    expect pad.x >= 0.0 and pad.x + pad.width <= 360.0 and pad.y + pad.height <= 640.0
  }

  expect not tab.overflows_horizontally(css("html"))
  player.leave_early()
  player.tell("They seemed random")
  expect not tab.overflows_horizontally(css("html"))
}

test "clicking about at random breaks nothing" {
  set_time_limit(120s)
  start().tab.run_random_steps(80)
}

test "a reload in the middle of a round asks first" {
  var player = start()
  player.answer()
  player.tab.reload()
  expect player.tab.browser_messages() == ["Leave site?"]
}

type Stage = unanswered | paused | resting | asking | ended | started_over

test "a reload asks first from the first answer until the ending, and at no other time" {
  set_time_limit(120s)
  stage = each(Stage.all)
  var player = start()
  if stage != :unanswered { player.answer() }
  if stage == :paused { player.tab.click("Pause") }
  if stage == :resting { player.dance_through(1) }
  if stage is :asking | :ended | :started_over { player.leave_early() }
  if stage is :ended | :started_over { player.tell("They seemed random") }
  if stage == :started_over { player.tab.click("Dance again") }
  player.tab.reload()
  expect player.tab.browser_messages().has("Leave site?") == (stage is :paused | :resting | :asking)
}

test "the offer and the ending of seven rounds fit a small phone" {
  set_time_limit(15m)
  var player = start()
  tab = player.tab
  tab.resize(360, 640)
  player.dance_through(4, it => it.answer(0))
  for button in tab.bounding_boxes(css("footer button")) {
    expect button.x >= 0.0
      and button.x + button.width <= 360.0
      and button.y + button.height <= 640.0
  }

  player.dance_through(7, it => it.answer(0))
  player.hear_him_out()
  tab.click(css("summary"))
  expect tab.count(css(".quilts figure")) == 7
  for width in [320, 360, 700] {
    tab.resize(width, 640)
    expect not tab.overflows_horizontally(css("html"))
    for token in tab.bounding_boxes(css(".tally span")) {
      expect token.x + token.width <= F64(width)
    }
  }
}
