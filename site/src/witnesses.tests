import clock { FakeRandom }
import test_tabs { BrowserTab, css }
import ./player { Plan, after_evening, after_round, at_first, moves, start }

with test_tabs

// Guesses the first `right_guesses` hiccups. Calls take 50 ms less each round, from 550, and
// unexpected ones take 70 ms more.
fn evening(right_guesses: Int) -> BrowserTab {
  var player = start(:right_at_first(right_guesses, 0))
  player.dance_through(4, it => {
    it.answer(600 - 50 * it.round, slip_cost: if it.round > 1 { 70 } else { 0 })
  })

  player.hear_him_out()
  player.tab
}

fn number(tab: BrowserTab, selector: Str, name: Str) -> F64 {
  tab.attribute(css(selector), name)?.to_float() else panic("{selector} has no {name}")
}

test "fourteen right guesses could be luck" {
  set_time_limit(120s)
  tab = evening(14)
  expect tab.texts(css(".guesses h2")) == ["14 of 24 hiccups guessed right"]
  expect tab.texts(css(".guesses .stamp")) == ["Could be luck"]
  expect tab.texts(css(".guesses .tally span")).join("") == "✓".repeat(14) + "×".repeat(10)
  expect tab.has_text(css(".guesses"), "Luck alone gets 14 or more on about 1 night in 96.")
  expect tab.texts(css(".guesses .luck text"))
    == ["15 or more beats luck", "Luck averages 8", "You: 14"]

  // The chart has 25 slots of 16 units, from 10. The needle is in the last one before the bar.
  expect number(tab, ".guesses .beyond", "x") == 250.0
  expect tab.attribute(css(".guesses .needle"), "d") == "M242 22V112"

  // Luck's likeliest score is 8, and it gets 7 with 16/17 of that chance.
  expect number(tab, ".guesses .chance:nth-of-type(10)", "height").is_near(62.0, 1e-6)
  expect number(tab, ".guesses .chance:nth-of-type(9)", "height").is_near(62.0 * 16.0 / 17.0, 1e-6)
  expect not tab.has_text(css(".summary"), "guessed") and tab.has_text(css(".summary"), "slowed")
}

test "fifteen right guesses beat luck, and the times are told round by round" {
  set_time_limit(120s)
  tab = evening(15)
  expect tab.texts(css(".stamp")) == ["Beats luck", "Beats luck"]
  expect tab.has_text(css(".guesses"), "on about 1 night in 309.")
  expect not tab.has_text(css(".guesses"), "habit")
  expect tab.has_text(css(".summary"), "you guessed 15 of his 24 hiccups")
  expect tab.texts(css(".times h2")) == ["70 ms slower when he broke a rule"]
  expect tab.texts(css(".round text.ordinary")) == ["550 ms", "500 ms", "450 ms", "400 ms"]
  expect tab.texts(css(".round text.slip")) == ["550 ms", "570 ms", "520 ms", "470 ms"]

  // The scale puts 400 ms at 150 and 570 ms at 345.
  expect number(tab, ".round:last-child circle", "cx") == 150.0
  expect tab.attribute(css(".round:last-child .gap"), "d") == "M150 0H230"
  races = tab.texts(css(".times .you"))[0].strip_prefix("You: ") else ""
  expect tab.has_text(css(".times"), "slower on the slip in {races} of {races} races.")
  expect tab.has_text(css(".times"), "allow for being quick on whichever call")
}

test "24 right guesses get the odds of a habit that fits every rule that was asked"
    with Random = FakeRandom {} {
  set_time_limit(240s)
  (seed, rules_asked, nights) = each((1, 8, "6,561"), (10, 7, "2,187"))
  Random.seed = u64(seed)
  player = after_round(4, :always_right)
  player.hear_him_out()
  expect player.times_asked().size == rules_asked
  expect player.tab.has_text(
    css(".guesses"),
    "Luck alone gets 24 or more on about 1 night in {nights}.",
  )
}

test "someone who leaves early is held to the whole evening's bar" {
  var player = at_first(:hiccup)
  player.guess(player.expected())
  player.leave_early()
  player.tell("They seemed random")
  expect player.tab.texts(css(".guesses h2")) == ["1 of 1 hiccups guessed right"]
  expect player.tab.texts(css(".guesses .bar")) == ["15 or more beats luck"]
  expect player.tab.has_text(css(".guesses"), "You left early")
}

test "with nothing danced, there's nothing to chart" {
  player = start()
  player.leave_early()
  player.tell("They seemed random")
  expect player.tab.is_visible("You left before guessing at a hiccup.")
  expect player.tab.is_visible("You left before there were times to compare.")
  expect player.tab.texts(css(".stamp")) == ["Could be luck", "Could be luck"]
}

test "six lucky habits make fifteen right guesses or more, which don't beat luck" {
  set_time_limit(120s)
  player = after_round(4, :habit(6))
  tab = player.tab
  player.hear_him_out()
  points = player.times_asked().values()[..6].sum()
  expect tab.texts(css("h1")) == ["Your feet aren't telling."]
  expect points >= 15 and tab.texts(css(".guesses h2")) == ["{points} of 24 hiccups guessed right"]
  expect tab.texts(css(".guesses .stamp")) == ["Could be luck"]
  var bar = 15
  while player.habits_reaching(bar) * 250 > 6561 { bar += 1 }
  expect tab.texts(css(".guesses .bar")) == ["{bar} or more beats luck"]
  nights = 6561 / player.habits_reaching(points)
  expect tab.has_text(
    css(".guesses"),
    "higher. Luck alone gets {points} or more on about 1 night in {nights}.",
  )
  expect tab.has_text(css("aside"), "happens to fit most of his rules, we can't tell")
}

test "someone who just gets quicker through each round loses half of the races" {
  set_time_limit(120s)
  var player = start()
  for round in 1..=4 {
    before = player.heard.size
    player.dance_through(round, it => it.answer(900 - 4 * (it.heard.size - before)))
  }

  tab = player.tab
  player.hear_him_out()
  expect tab.texts(css("h1")) == ["Your feet aren't telling."]
  lost = tab.texts(css(".times .you"))[0].strip_prefix("You: ")?.to_int() else panic("no score")
  expect lost > 0 and tab.has_text(css(".times"), "on the slip in {lost} of {lost * 2} races.")
  expect tab.has_text(css(".times"), "Luck alone gets {lost} or more on most nights.")
  expect tab.texts(css(".times .average")) == ["Luck averages {lost}"]
}

test "uneven fingers alone aren't told as time lost at slips" {
  set_time_limit(120s)
  var player = start()
  player.dance_through(4, it => {
    finger = moves.find_where(move => it.lit() == move) else panic("no move is lit")
    it.answer(700 - 70 * it.round + 50 * finger)
  })

  tab = player.tab
  player.hear_him_out()
  expect tab.texts(css(".round text.slip")) == tab.texts(css(".round text.ordinary"))
  expect tab.texts(css(".times h2")) == ["Just as quick when he broke a rule"]
}

const leaning = "Expecting the calls he'd used least lately can also score well, and we can't tell that from learning."

test "24 right guesses at an even pace: just the guesses' card owns up to the leaning" {
  set_time_limit(120s)
  var player = start(:always_right)
  tab = player.tab
  player.dance_through(4, it => it.answer(300))
  player.hear_him_out()
  expect tab.texts(css(".stamp")) == ["Beats luck", "Could be luck"]
  expect tab.has_text(css(".guesses"), leaning) and not tab.has_text(css(".times"), "least lately")
}

test "a card names the leaning just when it beats luck, and the small print always does" {
  set_time_limit(240s)
  plan = each(Plan.always_wrong, :always_right)
  slip_cost = each(0, 90)
  player = after_evening(plan, slip_cost)
  tab = player.tab
  expect not tab.screen().contains("lately")
  player.tell("They seemed random")
  for (card, is_clear) in [(".guesses", plan == :always_right), (".times", slip_cost > 0)] {
    expect tab.has_text(css("{card} .stamp"), "Beats luck") == is_clear
    expect tab.has_text(css(card), leaning) == is_clear
  }

  (_, some(exceptions)) = tab.texts(css("aside"))[0].cut_text("in 100.") else panic("no promise")
  expect exceptions.contains("expecting the calls he'd used least lately")
}
