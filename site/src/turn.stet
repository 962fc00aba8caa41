// How one call has gone so far, and what a key, a timer or a pause makes of it.
import ./calls { Call }
import ./program { Cue }

// A brush is one wrong key that's followed by the right one within this time. It's forgiven.
pub const brush_ms = 80

// A call's first wrong key is `in_doubt` for as long as it may yet be a brush, and `since` is its
// time from the call. After that it's `wrong` for good, and `missed` is the pad to dim.
pub type Footing = sure | in_doubt(key: Call, since: Int) | wrong(first: Call, missed: Call?)

// What has just happened. `right_too_late` is a right key that beat the timer, but not `brush_ms`.
pub type Outcome =
  | nothing
  | doubt
  | stumble
  | wrong_guess(answer: Call)
  | right(Call)
  | right_too_late(Call)
  | right_guess(Call)

pub fn Outcome.is_right(self) -> Bool { self is :right(_) | :right_too_late(_) | :right_guess(_) }

// A doubt that doesn't end as a brush gives one of these as it ends. It can end only once, so its
// stumble is heard once.
pub fn Outcome.is_stumble(self) -> Bool { self is :stumble | :right_too_late(_) }

pub data Turn { footing: Footing = :sure, was_called: Bool = false, was_paused: Bool = false }

// Returns the first key that was pressed, if that one was wrong.
pub fn Turn.wrong_key(self) -> Call? {
  match @footing {
    :sure => none
    :in_doubt(first, _) | :wrong(first, _) => first
  }
}

pub fn Turn.in_doubt_since(self) -> Int? {
  if @footing is :in_doubt(_, since) { since } else { none }
}

pub fn Turn.is_in_doubt(self) -> Bool { @in_doubt_since() is not none }

// Returns the last wrong key, from when it can't be a brush until a pause.
pub fn Turn.missed(self) -> Call? {
  if @footing is :wrong(_, missed) { missed } else { none }
}

// Takes a wrong key, `ms` after the cue was called.
pub fn Turn.miss(edit self, cue: Cue, key: Call, ms: Int) -> Outcome {
  if @wrong_key() is some(first) {
    @footing = :wrong(first, key)
    :stumble
  } else if cue.kind == :hiccup {
    @footing = :wrong(key, key)
    :wrong_guess(cue.call)
  } else {
    @footing = :in_doubt(key, ms)
    :doubt
  }
}

// Returns the first key to record and the outcome, if the right key comes `ms` after the call.
pub fn Turn.finish(self, cue: Cue, ms: Int) -> (Call, Outcome) {
  match @footing {
    :sure if cue.kind == :hiccup => (cue.call, :right_guess(cue.call))
    :sure => (cue.call, :right(cue.call))
    :in_doubt(_, since) if ms - since <= brush_ms => (cue.call, :right(cue.call))
    :in_doubt(first, _) => (first, :right_too_late(cue.call))
    :wrong(first, _) => (first, :right(cue.call))
  }
}

pub fn Turn.end_doubt(edit self) -> Outcome {
  :in_doubt(key, _) = @footing else return :nothing
  @footing = :wrong(key, key)
  :stumble
}

pub fn Turn.pause(edit self) -> Outcome {
  outcome = @end_doubt()
  if @wrong_key() is some(first) { @footing = :wrong(first, none) }
  @was_paused = true
  outcome
}
