// A stand-in for a person, for the page's tests. It knows only what it has seen on the screen.
import test_tabs { BrowserTab, css, open_tab, wait }
import ./program { Kind }

pub const moves: List<Text> = ["Circle", "Swing", "Star", "Do-si-do"]

pub data Player {
  tab: BrowserTab,
  // Every call so far, with those that hiccups hid.
  heard: List<Text> = [],
  // The positions in `heard` of the hiccups, and what was guessed there.
  guesses: Map<Int, Text> = Map(),
}

pub fn start() -> Player {
  tab = open_tab("/")
  tab.set_frame_rate(1)

  // Sound needs a real browser, in which a whole evening takes minutes.
  tab.click("Turn sound off")
  var player = Player { tab }
  player.go("Start the dance")
  player
}

// Clicks a button that starts the music, and waits for the first call.
pub fn Player.go(self, button: Str) {
  @tab.click(button)
  wait(1200ms)
}

pub fn Player.lit(self) -> Text? {
  if @tab.count(css(".pad.lit")) == 0 { return none }
  @tab.attribute(css(".pad.lit"), "aria-label")
}

pub fn Player.is_hiccup(self) -> Bool { @tab.texts(css(".speech")) == ["Hic!"] }

pub fn Player.press(self, move: Str) {
  @tab.press(["d", "f", "j", "k"][moves.find_where(it => it == move) else panic("no such move")])
}

pub fn other_than(move: Str) -> Text {
  if move == "Star" { "Swing" } else { "Star" }
}

// Returns the call that has most often followed these two.
pub fn Player.usual_after(self, first: Str, second: Str) -> Text {
  var counts = Map.of(moves, move => (move, 0))
  for i in 2..@heard.size {
    if @heard[i - 2] == first and @heard[i - 1] == second {
      counts.get_or_insert(@heard[i], 0) += 1
    }
  }

  moves.max_by(move => counts.get(move) else 0) else panic("there are four moves")
}

pub fn Player.expected(self) -> Text {
  if @heard.size < 2 { return "" }
  @usual_after(@heard[@heard.size - 2], @heard[@heard.size - 1])
}

pub fn Player.kind_of_call(self) -> Kind {
  if @is_hiccup() { :hiccup } else if @lit() == @expected() { :ordinary } else { :slip }
}

pub fn Player.answer(edit self, ms: Int = 400) {
  call = @lit() else panic("no move is lit")
  wait(ms * 1ms)
  @press(call)
  @heard.push(call)
  wait(240ms)
}

// Presses a wrong key and then the right one. Both times are from the call.
pub fn Player.fumble(edit self, wrong: Str, wrong_ms: Int, right_ms: Int) {
  wait(wrong_ms * 1ms)
  @press(wrong)
  @answer(right_ms - wrong_ms)
}

pub fn Player.guess(edit self, move: Str) {
  @guesses[@heard.size] = move
  @press(move)
  if @lit() is not none { return @answer(0) }
  @heard.push(move)
  wait(800ms)
}

// Dances to the end of the round. `slip_cost` is added to the time of any call that's unexpected.
// A player who doesn't guess well repeats the last call, which is always wrong.
pub fn Player.dance_round(edit self, guesses_well: Bool = false, slip_cost: Int = 0) {
  while @tab.is_visible("Pause") {
    if @is_hiccup() {
      @guess(if guesses_well { @expected() } else { copy @heard[@heard.size - 1] })
    } else {
      @answer(if @lit() == @expected() { 400 } else { 400 + slip_cost })
    }
  }
}

// Starts an evening, and stops at its first hiccup.
pub fn at_first_hiccup() -> Player {
  var player = start()
  player.dance_round()
  player.go("Start round 2")
  while not player.is_hiccup() { player.answer() }
  player
}

// Dances a whole evening, and stops at the first question.
pub fn after_evening(guesses_well: Bool = false, slip_cost: Int = 0) -> Player {
  var player = start()
  for round in 1..=4 {
    if round > 1 { player.go("Start round {round}") }
    player.dance_round(guesses_well, slip_cost)
  }

  player.tab.click("Hear him out")
  player
}

// How to guess. `in_turn` has a letter for each hiccup: R to guess right, and x to repeat the last
// call. `habit` always answers a rule the same way, and is right for the first so many that it
// meets.
pub type Plan = in_turn(Text) | habit(Int)

pub fn right_then_wrong(right: Size, wrong: Size) -> Text { "R".repeat(right) + "x".repeat(wrong) }

pub fn fourteen_right() -> Plan { :in_turn(right_then_wrong(14, 10)) }

// Counts the hiccups that have followed each two calls, in the order that those first came.
pub fn Player.times_asked(self) -> Map<Text, Int> {
  var counts = Map<Text, Int>()
  for at, _ in @guesses { counts.get_or_insert(@heard[at - 2..at].join(" "), 0) += 1 }
  counts
}

// Answers one call.
pub fn Player.follow(edit self, plan: Plan) {
  if not @is_hiccup() { return @answer() }
  (last, right) = (copy @heard[@heard.size - 1], @expected())
  @guess(match plan {
    :in_turn(letters) => if letters[@guesses.size] == 'R' { right } else { last }
    :habit(fitting) => {
      met = @times_asked().keys()
      is_fitting = (met.find(@heard.last_items(2).join(" ")) else met.size) < fitting
      if is_fitting { right } else { moves.filter(move => move != right and move != last)[0] }
    }
  })
}

// Of the 6,561 habits, counts those that would have guessed this many of the player's hiccups.
pub fn Player.habits_reaching(self, points: Int) -> Int {
  asked = @times_asked().values()
  List.filled_by(6561, habit => habit).count(habit => {
    List
        .filled_by(asked.size, rule => if habit / 3.pow(rule) % 3 == 0 { asked[rule] } else { 0 })
        .sum()
      >= points
  })
}

// Dances by this plan, with the encore if need be, and stops at the rest after `last_round`.
pub fn after_plan(plan: Plan, last_round: Int = 4) -> Player {
  var player = start()
  for round in 1..=last_round {
    if round > 1 {
      player.go(if round == 5 { "Dance the encore" } else { "Start round {round}" })
    }

    while player.tab.is_visible("Pause") { player.follow(plan) }
  }

  player
}

// Goes from the last rest to the ending.
pub fn Player.hear_him_out(self, known: Int = 0) {
  @tab.click("Hear him out")
  @tell("They seemed random", known)
}

pub fn Player.leave_early(self) {
  @tab.click("Pause")
  @tab.click("Leave early")
  @tab.click("Leave")
}

// Returns the two calls that the question on the screen is about.
pub fn Player.asked(self) -> (Text, Text) {
  calls = @tab.texts(css("h1 .call-chip"))
  (calls[0], calls[1])
}

// Gives an impression, names the first `known` rules rightly, and has no idea of the rest.
pub fn Player.tell(self, impression: Str, known: Int = 0) {
  @tab.click(impression)
  for question in 0..8 {
    (first, second) = @asked()
    @tab.click(if question < known { @usual_after(first, second) } else { "No idea" })
  }
}
