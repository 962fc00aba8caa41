import test_tabs { css }
import ./player { after_evening, after_round, at_welcome, fourteen_right, start }

with test_tabs

test "good guesses from someone who noticed nothing" {
  set_time_limit(120s)
  player = after_evening(:always_right)
  player.tell("They seemed random", known: 2)
  expect player.tab.texts(css("h1")) == ["Your feet already knew."]
  expect player.tab.texts(css(".summary")) == [
    "You took the calls for random, and named 2 of his 8 rules. Yet you guessed 24 of his 24 hiccups.",
  ]
}

test "slow slips from someone with a hunch" {
  set_time_limit(120s)
  player = after_evening(slip_cost: 90)
  player.tell("I had a hunch there was more to it")
  expect player.tab.texts(css("h1")) == ["Your feet knew. Your head had a hunch."]
  expect player.tab.texts(css(".summary")) == [
    "You sensed something, but named 0 of his 8 rules. Yet you slowed down when he broke a rule.",
  ]
}

test "both signs from someone who can name the rules" {
  set_time_limit(120s)
  player = after_evening(:always_right, slip_cost: 90)
  player.tell("I'm sure there was a pattern", known: 8)
  expect player.tab.texts(css("h1")) == ["You caught him, head and feet."]
  expect player.tab.has_text(css(".summary"), "24 hiccups, and you slowed down")
}

test "no learning is claimed without a sign of it, however sure the player is" {
  set_time_limit(120s)
  player = after_evening()
  player.tell("I'm sure there was a pattern", known: 8)
  expect player.tab.texts(css("h1")) == ["Your feet aren't telling."]
}

test "leaving before the first call gives the ring, but no quilt and no list of slips" {
  player = at_welcome()
  tab = player.tab
  tab.click("Start the dance")
  player.leave_early()
  player.tell("They seemed random")
  expect tab.texts(css("h1")) == ["Your feet aren't telling."]
  expect tab.count(css(".place text")) == 8
  expect tab.count(css(".quilts")) == 0 and tab.count(css(".record")) == 0
  expect not tab.screen().contains("See every slip.")
}

test "Jeb welcomes back someone who dances again, and the sound stays off" {
  player = start()
  player.leave_early()
  player.tell("They seemed random")
  player.tab.click("Dance again")
  expect player.tab.texts(css(".speech")) == ["Back for more? I've got a brand new dance for you."]
  expect player.tab.is_visible("Turn sound on")
}

test "leaving at the first call still gives an ending, and then a fresh start" {
  var player = start()
  player.leave_early()
  player.tell("They seemed random")
  expect player.tab.texts(css("h1")) == ["Your feet aren't telling."]
  first_ring = player.tab.texts(css(".place text"))
  player.tab.click("Dance again")
  player.go("Start the dance")
  expect player.tab.is_visible("Round 1 of 4") and player.lit() is not none

  player.leave_early()
  player.tell("I'm sure there was a pattern")
  expect player.tab.texts(css(".place text")) != first_ring
  expect player.tab.texts(css(".beliefs q")) == ["I'm sure there was a pattern"]
}

test "someone who was sure of a pattern isn't told that they had a hunch" {
  set_time_limit(120s)
  player = after_evening(:always_right)
  player.tell("I'm sure there was a pattern", known: 5)
  expect player.tab.texts(css("h1")) == ["Your feet knew. Your head was onto him."]
  expect player.tab.texts(css(".summary")) == [
    "You were sure of a pattern, and named 5 of his 8 rules. On the floor, you guessed 24 of his 24 hiccups.",
  ]
}

test "someone who names six rules or more, but doesn't beat luck, is told how many they named" {
  set_time_limit(240s)
  (known, took_encore) = each((5, false), (6, false), (8, false), (7, true))
  var player = after_round(4, fourteen_right)
  if took_encore {
    player.start_next_round()
    player.leave_early()
  } else {
    player.tab.click("Hear him out")
  }

  player.tell("They seemed random", known)
  summary = if known == 5 {
    "You may have picked some of it up, but your guesses and your times could both be luck, so we won't say that you did."
  } else {
    "You named {known} of his 8 rules. But your guesses and your times could still be luck, so we won't say that your feet knew them."
  }

  expect player.tab.texts(css("h1")) == ["Your feet aren't telling."]
  expect player.tab.texts(css(".summary")) == [summary]
}
