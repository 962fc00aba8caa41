import test_tabs { css, wait }
import ./player { after_evening, at_first, other_than, start }
import ./program { Kind }

with test_tabs

test "the quilt has every call, and marks just the hiccups and the calls that broke a rule" {
  set_time_limit(120s)
  player = after_evening()
  player.tell("They seemed random")
  heard = player.heard
  var drawn = 0
  for round in 1..=4 {
    quilt = "figure:nth-child({round})"
    var last = (-1, -1)
    for patch in 1..=player.tab.count(css("{quilt} .patch")) {
      target = css("{quilt} .patch:nth-of-type({patch})")
      is_slip =
        drawn >= 2 and heard[drawn] != player.usual_after(heard[drawn - 2], heard[drawn - 1])
      kind = if player.guesses.has(drawn) {
        "hiccup"
      } else if is_slip {
        "slip"
      } else {
        "ordinary"
      }

      name = heard[drawn].lower_ascii().replace("-", "")
      expect player.tab.attribute(target, "class")?.starts_with("patch {kind} call-{name}") == true

      // Patches are in reading order, so none hides another.
      here = row_and_column(player.tab.attribute(target, "transform") else "")
      expect here > last
      last = here
      drawn += 1
    }
  }

  expect drawn == heard.size
  expect player.tab.texts(css("summary")) == ["He slipped 32 times. See every slip."]
}

fn row_and_column(transform: Str) -> (Int, Int) {
  (x, some(y)) = transform.replace("translate(", "").replace(")", "").cut(' ') else panic("no y")
  (y.to_int() else panic("bad y"), x.to_int() else panic("bad x"))
}

test "leaving at the second call gives a quilt of two patches, and an empty list of slips" {
  var player = start()
  tab = player.tab
  player.answer()
  player.leave_early()
  player.tell("They seemed random")
  expect tab.count(css(".quilts .patch")) == 2
  expect tab.texts(css(".record summary")) == ["He slipped 0 times. See every slip."]
  tab.click(css("summary"))
  expect tab.is_visible("You left before his first slip.")
}

test "the list of slips says what was due, what was called and what was pressed" {
  set_time_limit(120s)

  // The player dances on to the ninth slip, and presses what the rule says there.
  var player = at_first(:slip)
  player.press(player.expected())
  player.answer(777)
  player.leave_early()
  player.tell("They seemed random")
  player.tab.click(css("summary"))
  expect player.tab.texts(css("summary")) == [
    "He slipped 9 times. At 1 of them, you pressed what the rule said and not what he did. See every slip.",
  ]

  heard = player.heard
  var cells = List<Text>()
  for i in 2..heard.size {
    due = player.usual_after(heard[i - 2], heard[i - 1])
    if heard[i] == due { continue }
    cells.append(
      if i == heard.size - 1 {
        ["No. {i + 1}", "2", due, heard[i], due, "777 ms"]
      } else {
        ["No. {i + 1}", "1", due, heard[i], heard[i], "400 ms"]
      }
    )
  }

  expect player.tab.texts(css(".record td")) == cells
}

test "pressing what the rule said at a slip is on the record only if it wasn't a brush" {
  set_time_limit(120s)
  ms = each(460, 600)
  var player = at_first(:slip)
  due = player.expected()
  called = player.lit() else panic("no move is lit")
  player.fumble(due, 400, ms)
  player.leave_early()
  player.tell("They seemed random")
  player.tab.click(css("summary"))
  (first_key, summary) = if ms == 460 {
    (called, "He slipped 9 times. See every slip.")
  } else {
    (
      due,
      "He slipped 9 times. At 1 of them, you pressed what the rule said and not what he did. See every slip.",
    )
  }

  expect player.tab.texts(css("summary")) == [summary]
  expect player.tab.texts(css(".record td")).last_items(6)
    == ["No. {player.heard.size}", "2", due, called, first_key, "{ms} ms"]
}

// The claims stop at the time that a Dance is given. This follows it from the page's clock.
test "a slip's time runs from its call to the right key, and a paused one has none" {
  set_time_limit(120s)
  var player = at_first(:slip)
  for slip in 1..=4 {
    player.dance_to(:slip)
    wait(100ms)
    if slip == 2 or slip == 3 { player.press(other_than(player.lit() else "")) }
    if slip == 3 { player.pause_and_go_on() }
    player.answer(300 + slip)
  }

  player.leave_early()
  player.tell("They seemed random")
  player.tab.click(css("summary"))
  times = player.tab.texts(css(".record td:last-child"))
  expect times[8..] == ["401 ms", "402 ms", "Paused", "404 ms"]
}

test "a slip is on the record even if the player leaves without answering it" {
  player = at_first(:slip)
  called = player.lit() else panic("no move is lit")
  player.leave_early()
  player.tell("They seemed random")
  player.tab.click(css("summary"))
  expect player.tab.texts(css("summary")) == ["He slipped 9 times. See every slip."]
  expect player.tab.texts(css(".record td")).last_items(6)
    == ["No. {player.heard.size + 1}", "2", player.expected(), called, "Nothing", "Paused"]
}

test "a wrong guess is on the record even if the player leaves right after it" {
  player = at_first(:hiccup)
  player.press(other_than(player.expected()))
  player.leave_early()
  player.tell("They seemed random")
  expect player.tab.texts(css(".guesses h2")) == ["0 of 1 hiccups guessed right"]
}

type Exit = at_once | after_a_wrong_key | after_the_right_key | after_a_pause

test "whenever the player leaves, the record has just the calls and guesses that were made" {
  set_time_limit(240s)
  kind = each(Kind.all)
  exit = each(Exit.all)
  player = at_first(kind)
  tab = player.tab
  call = player.lit() else player.expected()
  match exit {
    :at_once => {}
    :after_a_wrong_key => player.press(other_than(call))
    :after_the_right_key => player.press(call)
    :after_a_pause => {
      tab.press("escape")
      tab.click("Keep dancing")
    }
  }

  player.leave_early()
  player.tell("They seemed random")
  expect tab.count(css(".patch")) == player.heard.size + 1
  expect tab.count(css("figure:last-child .patch:last-child.{kind.name}")) == 1
  guesses = "✓".repeat(player.guesses.size) + match (kind, exit) {
    (:hiccup, :after_a_wrong_key) => "×"
    (:hiccup, :after_the_right_key) => "✓"
    else => ""
  }

  expect tab.texts(css(".guesses .tally span")).join("") == guesses
  expect tab.count(css(".beliefs .tally span")) == guesses.char_count()
}
