// The player's way through a program, and the record of how each call was answered.
import ./attempts { Attempt }
import ./calls { Call }
import ./program { Cue, Program }
import ./turn { Outcome, Turn }

// `first_key` leaves out a brush, and is the guess if the cue was a hiccup. It's none if the player
// left without pressing one. `ms` runs from the call to the right key, so a stumble costs time.
// It's none if a pause got in the way.
pub data Step { cue: Cue, first_key: Call?, ms: Int? }

pub fn Step.is_guess(self) -> Bool { @cue.kind == :hiccup and @first_key is not none }

pub fn Step.is_right(self) -> Bool { @first_key == @cue.call }

pub type Dance {
  pub readonly program: Program,
  pub readonly steps: List<Step> = [],
  // How the current cue has gone so far.
  pub readonly turn: Turn = Turn {},
  // This is the second from the moment that the encore is taken, even if none of it is danced.
  pub readonly attempt: Attempt = :first,
  pub readonly has_left: Bool = false,
}
  // The record holds the program's cues in order, so no slip is left out of it or made up.
  claim @steps.size <= @program.cues.size
  claim every i in 0..@steps.size { @steps[i].cue == @program.cues[i] }
  // None of the encore is danced unless it was taken.
  claim every step in @steps { step.cue.round <= @attempt.last_round }
  // A guess is never in doubt, or two keys at once would be two guesses.
  claim if @turn.is_in_doubt() {
    @steps.size < @program.cues.size and @program.cues[@steps.size].kind != :hiccup
  }

pub fn Dance.new(take program: Program) -> Dance {
  claim result.program == program and result.steps.is_empty()
  claim result.turn.footing == :sure and not result.turn.was_called and not result.turn.was_paused
  claim result.attempt == :first and not result.has_left

  Dance { program }
}

// Returns the cue that's to be answered, or none when the try's last round is over.
pub fn Dance.cue(self) -> Cue? {
  claim (result is none)
    == every cue in @program.cues[@steps.size..] { cue.round > @attempt.last_round }
  claim if result is some(cue) { cue == @program.cues[@steps.size] }

  cue = try @program.cues.get(@steps.size)
  if cue.round > @attempt.last_round { return none }
  cue
}

// Whether the player has danced all four rounds, and has neither left nor gone on.
pub fn Dance.can_be_extended(self) -> Bool {
  @attempt == :first and @cue() is none and not @has_left
}

// Adds the encore's rounds.
pub fn Dance.extend(edit self) {
  require @can_be_extended()
  claim identical(self, Dance { ..old self, attempt: :second })

  @attempt = :second
}

// Returns the call as the player may see it. A hiccup hides it until they've guessed.
pub fn Dance.audible_call(self) -> Call? {
  claim if @cue() is some(cue) {
    result == if cue.kind == :hiccup and @turn.wrong_key() is none { none } else { some(cue.call) }
  }

  cue = try @cue()
  if cue.kind == :hiccup and @turn.wrong_key() is none { return none }
  cue.call
}

// Notes that the caller has made the current call.
pub fn Dance.call(edit self) {
  claim identical(self, Dance { ..old self, turn: Turn { ..old @turn, was_called: true } })

  @turn.was_called = true
}

// Whether the turn's first wrong key now stands, and it's a stumble just if that was in doubt.
spec fn is_doubt_ended(before: Turn, after: Turn, outcome: Outcome) -> Bool {
  after.wrong_key() == before.wrong_key()
    and not after.is_in_doubt()
    and after.was_called == before.was_called
    and outcome == if before.is_in_doubt() { Outcome.stumble } else { Outcome.nothing }
}

// Notes that the time for a brush has run out.
pub fn Dance.end_doubt(edit self) -> Outcome {
  claim identical(self, Dance { ..old self, turn: @turn })
  claim is_doubt_ended(old @turn, @turn, result) and @turn.was_paused == old @turn.was_paused

  @turn.end_doubt()
}

// Answers the current cue, `ms` after it was called. Only the right key moves the dance on.
pub fn Dance.press(edit self, key: Call, ms: Int) -> Outcome {
  spec is_right = result.is_right()
  claim is_right == ((old @cue()) is some(cue) and cue.call == key)
  claim @steps.size == old @steps.size + (if is_right { 1 } else { 0 })
  claim every i in 0..old @steps.size { @steps[i] == (old @steps)[i] }
  claim @program == old @program and @attempt == old @attempt and @has_left == old @has_left

  // The first key is the one that's recorded, unless it was a brush.
  spec was_brush = (old @turn).in_doubt_since() is some(since) and ms - since <= 80
  claim if is_right {
    @steps[@steps.size - 1].first_key
      == if was_brush { key } else { (old @turn).wrong_key() else key }
  }

  claim if is_right { @turn.wrong_key() is none }
  claim if not is_right and (old @cue()) is not none {
    @turn.wrong_key() == some((old @turn).wrong_key() else key)
  }

  // Only a call's first wrong key can be a brush.
  claim if (old @cue()) is some(cue) {
    @turn.in_doubt_since()
      == if not is_right and (old @turn).wrong_key() is none and cue.kind != :hiccup {
        some(ms)
      } else {
        none
      }
  }

  // Nobody gets a second guess, however quick they are.
  claim if is_right and @steps[@steps.size - 1].cue.kind == :hiccup {
    @steps[@steps.size - 1].first_key == ((old @turn).wrong_key() else key)
  }

  // The time is the one that was given with the right key, unless the call was paused.
  claim if is_right {
    @steps[@steps.size - 1].ms == if old @turn.was_paused { none } else { some(ms) }
  }

  // A pause lasts through any wrong keys, and doesn't reach the next call.
  claim @turn.was_paused == (old @turn.was_paused and not is_right)
  claim @turn.was_called == (old @turn.was_called and not is_right)

  // A stumble is any wrong key but the first, or a right key that's too late for a brush.
  claim if (old @cue()) is not none {
    result.is_stumble()
      == if is_right {
        (old @turn).is_in_doubt() and not was_brush
      } else {
        (old @turn).wrong_key() is not none
      }
  }

  cue = @cue() else return :nothing
  if key != cue.call { return @turn.miss(cue, key, ms) }
  (first_key, outcome) = @turn.finish(cue, ms)
  @record(Step { cue, first_key, ms: if @turn.was_paused { none } else { ms } })
  outcome
}

// So nothing that's worked out from the dance can tell that there was a brush.
pub proof fn a_brush_leaves_no_trace(dance: Dance, wrong: Call, wrong_ms: Int, ms: Int) {
  require dance.turn.wrong_key() is none and wrong_ms <= ms <= wrong_ms + 80
  claim if dance.cue() is some(cue) and cue.kind != :hiccup and wrong != cue.call {
    identical(
      after_key(after_key(dance, wrong, wrong_ms), cue.call, ms),
      after_key(dance, cue.call, ms),
    )
  }

  // Nor does the streak blink in between.
  claim if dance.cue() is some(cue) and wrong != cue.call {
    after_key(dance, wrong, wrong_ms).streak() == dance.streak()
  }
}

spec fn after_key(dance: Dance, key: Call, ms: Int) -> Dance {
  var after = dance
  _ = after.press(key, ms)
  after
}

// Ends the evening. A call that was made goes on the record, even if it wasn't answered.
pub fn Dance.leave(edit self) {
  claim @steps.size == old @steps.size + Int(old @turn.was_called and (old @cue()) is not none)
  claim every i in 0..old @steps.size { @steps[i] == (old @steps)[i] }
  claim every step in @steps[old @steps.size..] {
    step.first_key == (old @turn).wrong_key() and step.ms is none
  }

  claim @program == old @program and @attempt == old @attempt and @has_left

  @has_left = true
  if @turn.was_called and @cue() is some(cue) {
    @record(Step { cue, first_key: @turn.wrong_key(), ms: none })
  }
}

fn Dance.record(edit self, step: Step) {
  proved require @cue() == step.cue

  @steps.push(step)
  @turn = Turn {}
}

pub fn Dance.pause(edit self) -> Outcome {
  // The call is marked and a wrong key stands, so a pause can't buy a second guess or a brush.
  claim identical(self, Dance { ..old self, turn: @turn })
  claim is_doubt_ended(old @turn, @turn, result) and @turn.was_paused

  @turn.pause()
}

// Counts the calls in a row that were answered with no stumble. A wrong guess doesn't end a streak.
pub fn Dance.streak(self) -> Int {
  if @turn.wrong_key() is not none and not @turn.is_in_doubt() and @cue()?.kind != :hiccup {
    return 0
  }

  heard = @steps.filter(step => step.cue.kind != :hiccup)
  heard.size - 1 - (heard.find_last_where(step => not step.is_right()) else -1)
}

// Returns how much of the round has been danced, from 0 to 1.
pub fn Dance.progress(self, round: Int) -> F64 {
  done = @steps.count(step => step.cue.round == round)
  F64(done) / F64(@program.cues.count(cue => cue.round == round))
}
