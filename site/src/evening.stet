// The state of the page, and what each key does to it.
import router
import ./band
import ./caller { Line }
import ./calls { Call }
import ./dance { Dance }
import ./encore
import ./figures { Square }
import ./findings { Belief, Findings }
import ./program { Program }
import ./turn { Outcome, brush_ms }

// A short gap between calls is what lets a hand start moving before the next one is read.
const gap = 240ms
const cheer_time = 800ms
const lead_in = 1200ms

// Each case of the dance has the round that it's in, or that it follows. `offering` is a rest at
// which Jeb offers the encore.
pub type Scene =
  | welcome
  | dancing(Int)
  | paused(Int)
  | resting(Int)
  | offering(Int)
  | asking
  | ending(Findings)

pub var scene = Scene.welcome
pub var dance = new_dance()
pub var square = Square()
pub var line: Line = :chatter("Evening, friend! I'm Jeb. I call the moves, and you dance 'em.")

// When the current call was made. It's none between calls, when keys aren't heard.
var called_at: MonotonicTime? = none

fn new_dance() -> Dance { Dance(Program(Random.below(1 << 48))) }

pub live is_in_hall = @scene is not :asking | :ending(_)

// Starts the next round, or goes on with a paused one.
pub fn strike_up() {
  cue = @dance.cue() else return
  @scene = :dancing(cue.round)
  @line = :chatter("Square your sets, and here we go…")
  call_after(lead_in)
}

action call_after(delay: Duration) {
  restart if running

  await sleep(delay)
  :dancing(round) = @scene else return
  if @dance.cue()?.round != round { return rest(round) }
  @dance.call()
  @line = if @dance.audible_call() is some(call) { :call(call) } else { :hiccup }
  if @line == :hiccup { band.hiccup() }
  @called_at = Clock.monotonic()
}

fn rest(round: Int) {
  if encore.is_offered(@dance) {
    @scene = :offering(round)
    @line =
      :chatter("The fiddler's still warm! Care for three more rounds? It's about four minutes.")
  } else {
    @scene = :resting(round)
    @line = :chatter(banter(round))
  }
}

table banter(round: Int) -> Str {
  1    => "Mighty fine! Calling's thirsty work. I'll just have a drop of this cider…"
  2    => "Beg pardon. That cider's livelier than it looks."
  3    => "One more round! I've tried holding my breath, and it's no use."
  5    => "Now that's an encore! I tried a spoonful of sugar, and it only made me thirsty."
  6    => "Last round, and this time I mean it. Somebody hide that jug."
  else => "Bow to your partner, that's the dance! But before you go…"
}

pub fn take_the_encore() {
  encore.accept(edit @dance)
  strike_up()
}

pub fn press(key: Call) {
  match @scene {
    :welcome => {
      @line = :call(key)
      perform(key)
    }
    :dancing(_) => answer(key)
    :paused(_) | :resting(_) | :offering(_) | :asking | :ending(_) => {}
  }
}

fn answer(key: Call) {
  since = @called_at else return
  respond(@dance.press(key, (Clock.monotonic() - since).ms()))
}

// Plays out what has just happened, whether that came from a key, the timer or a pause.
fn respond(outcome: Outcome) {
  if outcome.is_stumble() { band.stumble() }
  match outcome {
    :nothing | :stumble => {}
    :doubt => wait_for_right_key()
    :wrong_guess(call) => @line = :correction(call)
    :right(call) | :right_too_late(call) => move_on(call, :nothing, gap)
    :right_guess(call) => {
      move_on(call, :cheer(call), cheer_time)
      band.cheer()
    }
  }
}

// The last of `brush_ms` still counts, so this waits for one more.
action wait_for_right_key() {
  restart if running

  await sleep(Duration.from_ms(brush_ms + 1))
  respond(@dance.end_doubt())
}

// Dances the call that was answered. Jeb says `reply`, and makes the next call after `delay`.
fn move_on(call: Call, reply: Line, delay: Duration) {
  perform(call)
  @called_at = none
  @line = reply
  call_after(delay)
}

fn perform(call: Call) {
  @square.begin(call)
  band.step(call)
}

pub fn pause() {
  :dancing(round) = @scene else return
  call_after.stop()
  if @dance.cue()?.round != round { return rest(round) }
  respond(@dance.pause())
  @called_at = none
  @scene = :paused(round)
  @line = :chatter("Catch your breath. We'll wait.")
}

pub fn leave_the_floor() {
  @dance.leave()
  @scene = :asking
}

pub fn conclude(belief: Belief) { @scene = :ending(Findings(@dance, belief)) }

pub fn start_over() {
  last_secret = copy @dance.program.pattern
  while @dance.program.pattern == last_secret { @dance = new_dance() }
  @scene = :welcome
  @line = :chatter("Back for more? I've got a brand new dance for you.")
}

task pause_when_away {
  loop {
    await Window.wait_for(["blur", "visibilitychange"])
    pause()
  }
}

// Nothing is saved, so leaving the page loses the evening.
task guard_the_evening {
  run while not @dance.steps.is_empty() and @scene is not :ending(_)

  await router.ask_before_leaving("Leave the dance before its ending?")
}

task animate {
  run while @square.is_moving()

  var last_frame = await Window.next_frame()
  loop {
    now = await Window.next_frame()
    @square.advance((now - last_frame) / 1000.0)
    last_frame = now
  }
}
