// A stand-in for a person, for the page's tests. It knows only what it has seen on the screen.
import test_tabs { BrowserTab, css, open_tab, wait }
import ./program { Kind }

pub const moves: List<Text> = ["Circle", "Swing", "Star", "Do-si-do"]

// How the player guesses at hiccups. `right_at_first` is right for so many of each try's 24, and
// then wrong. `habit` always answers a rule the same way, and is right for the first so many rules
// that it meets.
pub type Plan =
  | always_wrong
  | always_right
  | right_at_first(in_four_rounds: Int, in_encore: Int)
  | habit(Int)

// This falls one short of beating luck, and so gets the offer of an encore.
pub const fourteen_right = Plan.right_at_first(14, 0)

pub data Player {
  tab: BrowserTab,
  plan: Plan,
  // The round that's being danced, or at a rest the one that's just over.
  round: Int = 1,
  // Every call so far, with those that hiccups hid.
  heard: List<Text> = [],
  // The positions in `heard` of the hiccups, and what was guessed there.
  guesses: Map<Int, Text> = Map(),
}

pub fn at_welcome(plan: Plan = :always_wrong) -> Player {
  tab = open_tab("/")
  tab.set_frame_rate(1)

  // Sound needs a real browser, in which a whole evening takes minutes.
  tab.click("Turn sound off")
  Player { tab, plan }
}

// Starts an evening, and stops at its first call.
pub fn start(plan: Plan = :always_wrong) -> Player {
  player = at_welcome(plan)
  player.go("Start the dance")
  player
}

// Clicks a button that starts the music, and waits for the first call.
pub fn Player.go(self, button: Str) {
  @tab.click(button)
  wait(1200ms)
}

// Goes on from a rest, and takes the encore if that's the way on.
pub fn Player.start_next_round(edit self) {
  @round += 1
  @go(if @round == 5 { "Dance the encore" } else { "Start round {@round}" })
}

pub fn Player.pause_and_go_on(self) {
  @tab.press("escape")
  @go("Keep dancing")
}

pub fn Player.lit(self) -> Text? {
  if @tab.count(css(".pad.lit")) == 0 { return none }
  @tab.attribute(css(".pad.lit"), "aria-label")
}

pub fn Player.dimmed(self) -> Text? {
  if @tab.count(css(".pad.missed")) == 0 { return none }
  @tab.attribute(css(".pad.missed"), "aria-label")
}

pub fn Player.streak(self) -> List<Text> { @tab.texts(css(".streak")) }

pub fn Player.is_hiccup(self) -> Bool { @tab.texts(css(".speech")) == ["Hic!"] }

pub fn key_of(move: Str) -> Text {
  ["d", "f", "j", "k"][moves.find_where(it => it == move) else panic("no such move")]
}

pub fn Player.press(self, move: Str) { @tab.press(key_of(move)) }

pub fn other_than(move: Str) -> Text {
  if move == "Star" { "Swing" } else { "Star" }
}

// Returns the call that has most often followed these two.
pub fn Player.usual_after(self, first: Str, second: Str) -> Text {
  var counts = Map.of(moves, move => (move, 0))
  for i in 2..@heard.size {
    if @heard[i - 2] == first and @heard[i - 1] == second {
      counts.get_or_insert(@heard[i], 0) += 1
    }
  }

  moves.max_by(move => counts.get(move) else 0) else panic("there are four moves")
}

pub fn Player.expected(self) -> Text {
  if @heard.size < 2 { return "" }
  @usual_after(@heard[@heard.size - 2], @heard[@heard.size - 1])
}

pub fn Player.kind_of_call(self) -> Kind {
  if @is_hiccup() { :hiccup } else if @lit() == @expected() { :ordinary } else { :slip }
}

// `slip_cost` is added to the time if the call is unexpected.
pub fn Player.answer(edit self, ms: Int = 400, slip_cost: Int = 0) {
  call = @lit() else panic("no move is lit")
  wait(ms * 1ms)
  if slip_cost > 0 and call != @expected() { wait(slip_cost * 1ms) }
  @press(call)
  @heard.push(call)
  wait(240ms)
}

// Presses a wrong key and then the right one. Both times are from the call.
pub fn Player.fumble(edit self, wrong: Str, wrong_ms: Int, right_ms: Int) {
  wait(wrong_ms * 1ms)
  @press(wrong)
  @answer(right_ms - wrong_ms)
}

pub fn Player.guess(edit self, move: Str) {
  @guesses[@heard.size] = move
  @press(move)
  if @lit() is not none { return @answer(0) }
  @heard.push(move)
  wait(800ms)
}

// No call comes twice running, so repeating the last one is sure to be wrong.
fn Player.wrong_guess(self) -> Text { @heard.last() else panic("no call has been heard") }

fn Player.planned_guess(self) -> Text {
  match @plan {
    :always_wrong => @wrong_guess()
    :always_right => @expected()
    :right_at_first(in_four_rounds, in_encore) => {
      last_right = if @round <= 4 { in_four_rounds } else { 24 + in_encore }
      if @guesses.size < last_right { @expected() } else { @wrong_guess() }
    }
    :habit(fitting) => {
      (right, met) = (@expected(), @times_asked().keys())
      if (met.find(@heard.last_items(2).join(" ")) else met.size) < fitting { return right }
      moves.filter(move => move != right and move != @wrong_guess())[0]
    }
  }
}

pub fn steadily(edit player: Player) { player.answer() }

// Guesses a hiccup by the plan, or leaves any other call to `answer`.
pub fn Player.take_turn(edit self, answer: fn(edit Player) = steadily) {
  if @is_hiccup() { @guess(@planned_guess()) } else { answer(edit self) }
}

// Dances on from a call or a rest, and stops at the rest after `last_round`.
pub fn Player.dance_through(edit self, last_round: Int, answer: fn(edit Player) = steadily) {
  loop {
    while @tab.is_visible("Pause") { @take_turn(answer) }
    if @round >= last_round { return }
    @start_next_round()
  }
}

// Dances on within the round, and stops when a call of this kind has been made.
pub fn Player.dance_to(edit self, kind: Kind) {
  while @kind_of_call() != kind { @take_turn() }
}

// Starts an evening, and stops at the first call of this kind in round 2. By then the player knows
// the rules, and so guesses any hiccup on the way.
pub fn at_first(kind: Kind) -> Player {
  var player = start(:always_right)
  player.dance_through(1)
  player.start_next_round()
  player.dance_to(kind)
  player
}

// Starts an evening, and stops at the rest after this round.
pub fn after_round(round: Int, plan: Plan = :always_wrong, slip_cost: Int = 0) -> Player {
  var player = start(plan)
  player.dance_through(round, it => it.answer(slip_cost: slip_cost))
  player
}

// Dances four rounds, and stops at the first question.
pub fn after_evening(plan: Plan = :always_wrong, slip_cost: Int = 0) -> Player {
  player = after_round(4, plan, slip_cost)
  player.tab.click("Hear him out")
  player
}

// Counts the hiccups that have followed each two calls, in the order that those first came.
pub fn Player.times_asked(self) -> Map<Text, Int> {
  var counts = Map<Text, Int>()
  for at, _ in @guesses { counts.get_or_insert(@heard[at - 2..at].join(" "), 0) += 1 }
  counts
}

// Of the 6,561 habits, counts those that would have guessed this many of the player's hiccups.
pub fn Player.habits_reaching(self, points: Int) -> Int {
  asked = @times_asked().values()
  List.filled_by(6561, habit => habit).count(habit => {
    List
        .filled_by(asked.size, rule => if habit / 3.pow(rule) % 3 == 0 { asked[rule] } else { 0 })
        .sum()
      >= points
  })
}

// Goes from the last rest to the ending.
pub fn Player.hear_him_out(self, known: Int = 0) {
  @tab.click("Hear him out")
  @tell("They seemed random", known)
}

pub fn Player.leave_early(self) {
  @tab.click("Pause")
  @tab.click("Leave early")
  @tab.click("Leave")
}

// Returns the two calls that the question on the screen is about.
pub fn Player.asked(self) -> (Text, Text) {
  calls = @tab.texts(css("h1 .call-chip"))
  (calls[0], calls[1])
}

// Gives an impression, names the first `known` rules rightly, and has no idea of the rest.
pub fn Player.tell(self, impression: Str, known: Int = 0) {
  @tab.click(impression)
  for question in 0..8 {
    (first, second) = @asked()
    @tab.click(if question < known { @usual_after(first, second) } else { "No idea" })
  }
}
