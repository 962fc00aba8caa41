// The player's way through a program, and the record of how each call was answered.
import ./attempts { Attempt }
import ./calls { Call }
import ./program { Cue, Program }

// A brush is one wrong key that's followed by the right one within this time. It's forgiven.
pub const brush_ms = 80

// `first_key` leaves out a brush, and is the guess if the cue was a hiccup. It's none if the player
// left without pressing one. `ms` runs from the call to the right key, so a stumble costs time.
// It's none if a pause got in the way.
pub data Step { cue: Cue, first_key: Call?, ms: Int? }

pub fn Step.is_guess(self) -> Bool { @cue.kind == :hiccup and @first_key is not none }

pub fn Step.is_right(self) -> Bool { @first_key == @cue.call }

pub type Dance {
  pub readonly program: Program,
  pub readonly steps: List<Step> = [],
  // The first key that was pressed for the current cue, if that one was wrong.
  pub readonly wrong_key: Call? = none,
  // When that key was pressed, in ms from the call, for as long as it may yet be a brush.
  in_doubt_since: Int? = none,
  // This is the second from the moment that the encore is taken, even if none of it is danced.
  pub readonly attempt: Attempt = :first,
  pub readonly has_left: Bool = false,
  was_called: Bool = false,
  was_paused: Bool = false,
}
  // The record holds the program's cues in order, so no slip is left out of it or made up.
  claim @steps.size <= @program.cues.size
  claim every i in 0..@steps.size { @steps[i].cue == @program.cues[i] }
  // None of the encore is danced unless it was taken.
  claim every step in @steps { step.cue.round <= @attempt.last_round }
  // A guess is never in doubt, or two keys at once would be two guesses.
  claim if @in_doubt_since is not none {
    @wrong_key is not none
      and @steps.size < @program.cues.size
      and @program.cues[@steps.size].kind != :hiccup
  }

pub fn Dance.new(take program: Program) -> Dance {
  claim result.program == program and result.steps.is_empty()
  claim result.wrong_key is none and not result.was_called and not result.was_paused
  claim result.attempt == :first and not result.has_left

  Dance { program }
}

// Returns the cue that's to be answered, or none when the try's last round is over.
pub fn Dance.cue(self) -> Cue? {
  claim (result is none)
    == every cue in @program.cues[@steps.size..] { cue.round > @attempt.last_round }
  claim if result is some(cue) { cue == @program.cues[@steps.size] }

  cue = try @program.cues.get(@steps.size)
  if cue.round > @attempt.last_round { return none }
  cue
}

// Whether the player has danced all four rounds, and has neither left nor gone on.
pub fn Dance.can_be_extended(self) -> Bool {
  @attempt == :first and @cue() is none and not @has_left
}

// Adds the encore's rounds.
pub fn Dance.extend(edit self) {
  require @can_be_extended()
  claim identical(self, Dance { ..old self, attempt: :second })

  @attempt = :second
}

// Returns the call as the player may see it. A hiccup hides it until they've guessed.
pub fn Dance.audible_call(self) -> Call? {
  claim if @cue() is some(cue) {
    result == if cue.kind == :hiccup and @wrong_key is none { none } else { some(cue.call) }
  }

  cue = try @cue()
  if cue.kind == :hiccup and @wrong_key is none { return none }
  cue.call
}

// Notes that the caller has made the current call.
pub fn Dance.call(edit self) {
  claim identical(self, Dance { ..old self, was_called: true })

  @was_called = true
}

// Whether a wrong key has been pressed that isn't yet known to be a brush or a stumble.
pub fn Dance.is_in_doubt(self) -> Bool { @in_doubt_since is not none }

// Notes that the time for a brush has run out.
pub fn Dance.end_doubt(edit self) {
  claim identical(self, Dance { ..old self, in_doubt_since: none })

  @in_doubt_since = none
}

// Answers the current cue, `ms` after it was called. Only the right key moves the dance on.
pub fn Dance.press(edit self, key: Call, ms: Int) -> Bool {
  claim result == ((old @cue()) is some(cue) and cue.call == key)
  claim @steps.size == old @steps.size + (if result { 1 } else { 0 })
  claim every i in 0..old @steps.size { @steps[i] == (old @steps)[i] }
  claim @program == old @program and @attempt == old @attempt and @has_left == old @has_left

  // The first key is the one that's recorded, unless it was a brush.
  spec was_brush = (old @in_doubt_since) is some(since) and ms - since <= 80
  claim if result {
    @steps[@steps.size - 1].first_key == if was_brush { key } else { old @wrong_key else key }
  }

  claim if result { @wrong_key is none }
  claim if not result and (old @cue()) is not none { @wrong_key == some(old @wrong_key else key) }

  // Only a call's first wrong key can be a brush.
  claim if (old @cue()) is some(cue) {
    @in_doubt_since
      == if not result and (old @wrong_key) is none and cue.kind != :hiccup {
        some(ms)
      } else {
        none
      }
  }

  // Nobody gets a second guess, however quick they are.
  claim if result and @steps[@steps.size - 1].cue.kind == :hiccup {
    @steps[@steps.size - 1].first_key == (old @wrong_key else key)
  }

  // The time is the one that was given with the right key, unless the call was paused.
  claim if result {
    @steps[@steps.size - 1].ms == if old @was_paused { none } else { some(ms) }
  }

  // A pause lasts through any wrong keys, and doesn't reach the next call.
  claim @was_paused == (old @was_paused and not result)
  claim @was_called == (old @was_called and not result)

  cue = @cue() else return false
  if key != cue.call {
    @in_doubt_since = if @wrong_key is none and cue.kind != :hiccup { ms } else { none }
    @wrong_key = @wrong_key else key
    return false
  }

  is_brush = @in_doubt_since is some(since) and ms - since <= brush_ms
  first_key = if is_brush { key } else { @wrong_key else key }
  @record(Step { cue, first_key, ms: if @was_paused { none } else { ms } })
  true
}

// So nothing that's worked out from the dance can tell that there was a brush.
pub proof fn a_brush_leaves_no_trace(dance: Dance, wrong: Call, wrong_ms: Int, ms: Int) {
  require dance.wrong_key is none and wrong_ms <= ms <= wrong_ms + 80
  claim if dance.cue() is some(cue) and cue.kind != :hiccup and wrong != cue.call {
    identical(
      after_key(after_key(dance, wrong, wrong_ms), cue.call, ms),
      after_key(dance, cue.call, ms),
    )
  }

  // Nor does the streak blink in between.
  claim if dance.cue() is some(cue) and wrong != cue.call {
    after_key(dance, wrong, wrong_ms).streak() == dance.streak()
  }
}

spec fn after_key(dance: Dance, key: Call, ms: Int) -> Dance {
  var after = dance
  _ = after.press(key, ms)
  after
}

// Ends the evening. A call that was made goes on the record, even if it wasn't answered.
pub fn Dance.leave(edit self) {
  claim @steps.size == old @steps.size + Int(old @was_called and (old @cue()) is not none)
  claim every i in 0..old @steps.size { @steps[i] == (old @steps)[i] }
  claim every step in @steps[old @steps.size..] {
    step.first_key == old @wrong_key and step.ms is none
  }

  claim @program == old @program and @attempt == old @attempt and @has_left

  @has_left = true
  if @was_called and @cue() is some(cue) { @record(Step { cue, first_key: @wrong_key, ms: none }) }
}

fn Dance.record(edit self, step: Step) {
  proved require @cue() == step.cue

  @steps.push(step)
  @wrong_key = none
  @in_doubt_since = none
  @was_called = false
  @was_paused = false
}

pub fn Dance.pause(edit self) {
  // The call is marked and a wrong key stands, so a pause can't buy a second guess or a brush.
  claim identical(self, Dance { ..old self, was_paused: true, in_doubt_since: none })

  @was_paused = true
  @in_doubt_since = none
}

// Counts the calls in a row that were answered with no stumble. A wrong guess doesn't end a streak.
pub fn Dance.streak(self) -> Int {
  if @wrong_key is not none and not @is_in_doubt() and @cue()?.kind != :hiccup { return 0 }
  heard = @steps.filter(step => step.cue.kind != :hiccup)
  heard.size - 1 - (heard.find_last_where(step => not step.is_right()) else -1)
}

// Returns how much of the round has been danced, from 0 to 1.
pub fn Dance.progress(self, round: Int) -> F64 {
  done = @steps.count(step => step.cue.round == round)
  F64(done) / F64(@program.cues.count(cue => cue.round == round))
}
