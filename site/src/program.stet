// Everything that the caller may say in one evening, written out before the music starts.
import random
import ./attempts { Attempt }
import ./calls { Call }
import ./pattern { Pattern, Place, next_place, place_count, places, previous_place, twin }

part proofs/program

// This includes the encore, which not everyone dances.
pub const round_count = Attempt.second.last_round

// The first round is a warm-up. It has no hiccups, and its times aren't judged.
pub const first_judged_round = 2

// Each judged round has one hiccup for each rule.
pub fn hiccup_count(attempt: Attempt) -> Size {
  (attempt.last_round - first_judged_round + 1) * place_count
}

// The fewest ordinary calls that come before a slip or a hiccup.
pub const calm_calls = 2

// A hiccup hides a call that follows the rules. A slip is a call that breaks them on purpose.
pub type Kind = ordinary | hiccup | slip

// `place` is where the call leaves the caller on his ring.
pub data Cue { call: Call, kind: Kind, place: Place, round: Int }

// Returns the place that the caller was at just before this cue.
pub fn Cue.origin(self) -> Place {
  if @kind == :slip { twin(previous_place(@place)) } else { previous_place(@place) }
}

pub type Program { pub readonly pattern: Pattern, pub readonly cues: List<Cue> }
  // From the third call on, a call breaks the rules exactly when it's recorded as a slip.
  claim every i in 2..@cues.size {
    @pattern.allows(@cues[i - 2].call, @cues[i - 1].call, @cues[i].call) == (@cues[i].kind != :slip)
  }
  // The first two calls have too little before them to break a rule, or to be guessed.
  claim @cues.size >= 2 and @cues[0].kind == :ordinary and @cues[1].kind == :ordinary
  // No call comes twice running, even as a slip, so a guess has three choices.
  claim every i in 1..@cues.size { @cues[i].call != @cues[i - 1].call }
  // The last two calls always say where on the ring the caller is.
  claim every i in 0..@cues.size { @cues[i].call == @pattern.call_at(@cues[i].place) }
  claim every i in 1..@cues.size { @cues[i].origin() == @cues[i - 1].place }
  claim every cue in @cues { 1 <= cue.round <= round_count }
  claim every later in 0..@cues.size {
    every earlier in 0..later { @cues[earlier].round <= @cues[later].round }
  }
  // Each round has the four calls equally often, and gives each rule its share of the surprises.
  claim every round in 1..=round_count {
    is_fair_round(@cues.filter(cue => cue.round == round), round)
  }
  // Whenever the player leaves, no call's count is more than six ahead of another's.
  claim stays_close(@cues)

pub spec fn is_fair_round(cues: [Cue], round: Int) -> Bool {
  (every call: Call { times_called(cues, call) * 4 == cues.size })
    and every origin in 0..place_count {
      times_from(cues, :slip, origin) == 1
        and times_from(cues, :hiccup, origin) == if round == 1 { 0 } else { 1 }
    }
}

pub spec fn stays_close(cues: [Cue]) -> Bool {
  every heard in 0..=cues.size { is_within(cues[..heard], 6) }
}

pub spec fn is_within(cues: [Cue], lead: Int) -> Bool {
  every one: Call {
    every other: Call { times_called(cues, one) - times_called(cues, other) <= lead }
  }
}

pub spec fn times_called(cues: [Cue], call: Call) -> Int { cues.count(cue => cue.call == call) }

pub spec fn times_from(cues: [Cue], kind: Kind, origin: Place) -> Int {
  cues.count(cue => cue.kind == kind and cue.origin() == origin)
}

// Whether each cue goes on from where the one before it left the caller.
spec fn is_walk(pattern: Pattern, start: Place, cues: [Cue]) -> Bool {
  every i in 0..cues.size {
    cues[i].call == pattern.call_at(cues[i].place)
      and cues[i].origin() == if i == 0 { start } else { cues[i - 1].place }
  }
}

fn place_after(start: Place, cues: [Cue]) -> Place { cues.last()?.place else start }

// A round that's being written. `start` is where the caller is before its first call.
type Draft { pattern: Pattern, round: Int, start: Place, cues: List<Cue> = [] }
  claim is_walk(@pattern, @start, @cues)
  claim every cue in @cues { cue.round == @round }

fn Draft.place(self) -> Place { place_after(@start, @cues) }

// To slip, the caller goes on from the other place that has his last call. So a slip asks for the
// same two keys in a row as some ordinary call does, and the rules apply again right after it.
fn Draft.add(edit self, kind: Kind) {
  claim every sort: Kind {
    every origin: Place {
      times_from(@cues, sort, origin)
        == times_from(old @cues, sort, origin) + Int(sort == kind and origin == old @place())
    }
  }

  place = next_place(if kind == :slip { twin(@place()) } else { @place() })
  @cues.push(Cue { call: @pattern.call_at(place), kind, place, round: @round })
}

// A slip or a hiccup that's to come when the caller is at `origin`.
data Surprise { kind: Kind, origin: Place }

fn surprises_of(round: Int) -> List<Surprise> {
  require round >= 1
  claim is_on_course([], round, result)

  slips = places.map(origin => Surprise { kind: :slip, origin })
  hiccups = places.map(origin => Surprise { kind: :hiccup, origin })
  if round < first_judged_round { slips } else { slips + hiccups }
}

// Whether each of the round's surprises has either come or is still to come.
spec fn is_on_course(cues: [Cue], round: Int, pending: [Surprise]) -> Bool {
  every origin in 0..place_count {
    planned(cues, pending, :slip, origin) == 1
      and planned(cues, pending, :hiccup, origin) == if round == 1 { 0 } else { 1 }
  }
}

spec fn planned(cues: [Cue], pending: [Surprise], kind: Kind, origin: Place) -> Int {
  times_from(cues, kind, origin) + pending.count(it => it == Surprise { kind, origin })
}

// With one slip from each place, the jumps cancel out. So a round of whole laps ends where it
// began, and has every call equally often.
fn write_round(pattern: Pattern, round: Int, start: Place, edit rng: random.Rng) -> List<Cue> {
  require round >= 1
  claim is_walk(pattern, start, result) and is_fair_round(result, round)
  claim every cue in result { cue.round == round }
  claim stays_close(result)
  claim if round == 1 {
    result.size >= 2 and result[0].kind == :ordinary and result[1].kind == :ordinary
  }

  var draft = Draft { pattern, round, start }
  if round == 1 {
    // It takes two calls for a rule to apply.
    draft.add(:ordinary)
    draft.add(:ordinary)
  }

  var pending = surprises_of(round)
  spec unshuffled = pending
  rng.shuffle(edit pending)

  // Shuffling loses no surprise, and adds none.
  proof order_is_no_matter(draft.cues, round, unshuffled, pending)
  longest_lull = if round < first_judged_round { 7 } else { 2 }
  while not pending.is_empty() {
    // No surprise is lost or made twice.
    invariant is_on_course(draft.cues, round, pending)

    for _ in 0..calm_calls + rng.below(longest_lull + 1) { draft.add(:ordinary) }

    draft.walk_to_one_of(edit pending)
  }

  while draft.cues.size % place_count != 0 { draft.add(:ordinary) }

  proof whole_laps_are_even(pattern, start, draft.cues)
  prove every heard in 0..=draft.cues.size { is_within(draft.cues[..heard], 6) } by {
    part_of_a_round_is_close(pattern, start, draft.cues, heard)
  }

  draft.cues
}

// Adds ordinary calls until a surprise is due, and then moves that one from the list to the round.
fn Draft.walk_to_one_of(edit self, edit pending: List<Surprise>) {
  proved require is_on_course(@cues, @round, pending)
  claim is_on_course(@cues, @round, pending)
  claim @pattern == old @pattern and @round == old @round and @start == old @start
  claim @cues.size >= old @cues.size and every i in 0..old @cues.size { @cues[i] == (old @cues)[i] }

  loop {
    invariant is_on_course(@cues, @round, pending)

    here = @place()
    if pending.find_where(surprise => surprise.origin == here) is some(due) {
      return @add(pending.remove(due).kind)
    }

    @add(:ordinary)
  }
}

pub fn Program.new(seed: Int) -> Program {
  var rng = random.new(seed)
  secret = rng.choice(pattern.all()) else panic("there are twenty patterns")
  start = previous_place(rng.below(place_count))
  var cues = List<Cue>()
  for round in 1..round_count + 1 {
    invariant is_walk(secret, start, cues) and is_fair_before(cues, round)

    written = write_round(secret, round, place_after(start, cues), edit rng)
    proof fair_rounds_join(cues, written, round)
    cues.append(written)
  }

  prove every i in 2..cues.size {
    secret.allows(cues[i - 2].call, cues[i - 1].call, cues[i].call) == (cues[i].kind != :slip)
  } by {
    only_a_slip_breaks_a_rule(secret, cues[i - 2], cues[i - 1], cues[i])
  }

  Program { pattern: secret, cues }
}
