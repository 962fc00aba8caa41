// What an evening is: everything that the caller may say, and what always holds of it. How one gets
// written, before the music starts, is in writing.stet.
import random
import ./attempts { Attempt }
import ./calls { Call }
import ./pattern { Pattern, Place, next_place, place_count, places, previous_place, twin }

part writing, proofs/writing

// This includes the encore, which not everyone dances.
pub const round_count = Attempt.second.last_round

// The first round is a warm-up. It has no hiccups, and its times aren't judged.
pub const first_judged_round = 2

fn is_warm_up(round: Int) -> Bool { round < first_judged_round }

const hiccups_in_a_round = 8

// Counts the hiccups that come before this round.
fn hiccups_before(round: Int) -> Size { max(round - first_judged_round, 0) * hiccups_in_a_round }

pub fn hiccup_count(attempt: Attempt) -> Size { hiccups_before(attempt.last_round + 1) }

// The fewest ordinary calls that come before a slip or a hiccup.
pub const calm_calls = 2

// A hiccup hides a call that follows the rules. A slip is a call that breaks them on purpose.
pub type Kind = ordinary | hiccup | slip

// `place` is where the call leaves the caller on his ring.
pub data Cue { call: Call, kind: Kind, place: Place, round: Int }

// Returns the place that the caller was at just before this cue.
pub fn Cue.origin(self) -> Place {
  if @kind == :slip { twin(previous_place(@place)) } else { previous_place(@place) }
}

pub type Program { pub readonly pattern: Pattern, pub readonly cues: List<Cue> }
  // From the third call on, a call breaks the rules exactly when it's recorded as a slip.
  claim every i in 2..@cues.size {
    @pattern.allows(@cues[i - 2].call, @cues[i - 1].call, @cues[i].call) == (@cues[i].kind != :slip)
  }
  // The first two calls have too little before them to break a rule, or to be guessed.
  claim @cues.size >= 2 and @cues[0].kind == :ordinary and @cues[1].kind == :ordinary
  // No call comes twice running, even as a slip, so a guess has three choices.
  claim every i in 1..@cues.size { @cues[i].call != @cues[i - 1].call }
  // The last two calls always say where on the ring the caller is.
  claim every i in 0..@cues.size { @cues[i].call == @pattern.call_at(@cues[i].place) }
  claim every i in 1..@cues.size { @cues[i].origin() == @cues[i - 1].place }
  claim every cue in @cues { 1 <= cue.round <= round_count }
  claim every later in 0..@cues.size {
    every earlier in 0..later { @cues[earlier].round <= @cues[later].round }
  }
  // Each round has the four calls equally often, a slip for each rule, and its share of hiccups.
  claim every round in 1..=round_count {
    is_fair_round(@cues.filter(cue => cue.round == round), round)
  }
  // Whenever the player leaves, no call's count is more than six ahead of another's.
  claim stays_close(@cues)

pub spec fn is_fair_round(cues: [Cue], round: Int) -> Bool {
  (every call: Call { times_called(cues, call) * 4 == cues.size })
    and (every origin in 0..place_count { slips_from(cues, origin) == 1 })
    and rules_asked(cues).size == if round == 1 { 0 } else { 8 }
}

// The rule that each hiccup hides, by its place on the ring.
pub spec fn rules_asked(cues: [Cue]) -> [Place] {
  cues.filter(cue => cue.kind == :hiccup).map(cue => cue.origin())
}

pub spec fn stays_close(cues: [Cue]) -> Bool {
  every heard in 0..=cues.size { is_within(cues[..heard], 6) }
}

pub spec fn is_within(cues: [Cue], lead: Int) -> Bool {
  every one: Call {
    every other: Call { times_called(cues, one) - times_called(cues, other) <= lead }
  }
}

pub spec fn times_called(cues: [Cue], call: Call) -> Int { cues.count(cue => cue.call == call) }

pub spec fn slips_from(cues: [Cue], origin: Place) -> Int {
  cues.count(cue => cue.kind == :slip and cue.origin() == origin)
}
