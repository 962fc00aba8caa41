// Everything that the caller may say in one evening, written out before the music starts.
import random
import ./attempts { Attempt }
import ./calls { Call }
import ./pattern { Pattern, Place, next_place, place_count, places, previous_place, twin }

part proofs/program

// This includes the encore, which not everyone dances.
pub const round_count = Attempt.second.last_round

// The first round is a warm-up. It has no hiccups, and its times aren't judged.
pub const first_judged_round = 2

const hiccups_in_a_round = 8

// Counts the hiccups that come before this round.
fn hiccups_before(round: Int) -> Size { max(round - first_judged_round, 0) * hiccups_in_a_round }

pub fn hiccup_count(attempt: Attempt) -> Size { hiccups_before(attempt.last_round + 1) }

// One habit in 729 fits six rules. So if no more were asked, even perfect guesses could fall short.
const fewest_rules_asked = 7

// The fewest ordinary calls that come before a slip or a hiccup.
pub const calm_calls = 2

// A hiccup hides a call that follows the rules. A slip is a call that breaks them on purpose.
pub type Kind = ordinary | hiccup | slip

// `place` is where the call leaves the caller on his ring.
pub data Cue { call: Call, kind: Kind, place: Place, round: Int }

// Returns the place that the caller was at just before this cue.
pub fn Cue.origin(self) -> Place {
  if @kind == :slip { twin(previous_place(@place)) } else { previous_place(@place) }
}

pub type Program { pub readonly pattern: Pattern, pub readonly cues: List<Cue> }
  // From the third call on, a call breaks the rules exactly when it's recorded as a slip.
  claim every i in 2..@cues.size {
    @pattern.allows(@cues[i - 2].call, @cues[i - 1].call, @cues[i].call) == (@cues[i].kind != :slip)
  }
  // The first two calls have too little before them to break a rule, or to be guessed.
  claim @cues.size >= 2 and @cues[0].kind == :ordinary and @cues[1].kind == :ordinary
  // No call comes twice running, even as a slip, so a guess has three choices.
  claim every i in 1..@cues.size { @cues[i].call != @cues[i - 1].call }
  // The last two calls always say where on the ring the caller is.
  claim every i in 0..@cues.size { @cues[i].call == @pattern.call_at(@cues[i].place) }
  claim every i in 1..@cues.size { @cues[i].origin() == @cues[i - 1].place }
  claim every cue in @cues { 1 <= cue.round <= round_count }
  claim every later in 0..@cues.size {
    every earlier in 0..later { @cues[earlier].round <= @cues[later].round }
  }
  // Each round has the four calls equally often, a slip for each rule, and its share of hiccups.
  claim every round in 1..=round_count {
    is_fair_round(@cues.filter(cue => cue.round == round), round)
  }
  // Whenever the player leaves, no call's count is more than six ahead of another's.
  claim stays_close(@cues)

pub spec fn is_fair_round(cues: [Cue], round: Int) -> Bool {
  (every call: Call { times_called(cues, call) * 4 == cues.size })
    and (every origin in 0..place_count { slips_from(cues, origin) == 1 })
    and rules_asked(cues).size == if round == 1 { 0 } else { 8 }
}

// The rule that each hiccup hides, by its place on the ring.
pub spec fn rules_asked(cues: [Cue]) -> [Place] {
  cues.filter(cue => cue.kind == :hiccup).map(cue => cue.origin())
}

pub spec fn stays_close(cues: [Cue]) -> Bool {
  every heard in 0..=cues.size { is_within(cues[..heard], 6) }
}

pub spec fn is_within(cues: [Cue], lead: Int) -> Bool {
  every one: Call {
    every other: Call { times_called(cues, one) - times_called(cues, other) <= lead }
  }
}

pub spec fn times_called(cues: [Cue], call: Call) -> Int { cues.count(cue => cue.call == call) }

pub spec fn slips_from(cues: [Cue], origin: Place) -> Int {
  cues.count(cue => cue.kind == :slip and cue.origin() == origin)
}

// Whether each cue goes on from where the one before it left the caller.
spec fn is_walk(pattern: Pattern, start: Place, cues: [Cue]) -> Bool {
  every i in 0..cues.size {
    cues[i].call == pattern.call_at(cues[i].place)
      and cues[i].origin() == if i == 0 { start } else { cues[i - 1].place }
  }
}

spec fn starts_calmly(cues: [Cue]) -> Bool {
  cues.size >= 2 and cues[0].kind == :ordinary and cues[1].kind == :ordinary
}

fn place_after(start: Place, cues: [Cue]) -> Place { cues.last()?.place else start }

// A round that's being written. `start` is where the caller is before its first call.
type Draft { pattern: Pattern, round: Int, start: Place, cues: List<Cue> = [] }
  claim is_walk(@pattern, @start, @cues)
  claim every cue in @cues { cue.round == @round }

fn Draft.place(self) -> Place { place_after(@start, @cues) }

// To slip, the caller goes on from the other place that has his last call. So a slip asks for the
// same two keys in a row as some ordinary call does, and the rules apply again right after it.
fn Draft.add(edit self, kind: Kind) {
  claim every origin: Place {
    slips_from(@cues, origin)
      == slips_from(old @cues, origin) + Int(kind == :slip and origin == old @place())
  }

  claim rules_asked(@cues)
    == if kind == :hiccup {
      rules_asked(old @cues) + [old @place()]
    } else {
      rules_asked(old @cues)
    }

  place = next_place(if kind == :slip { twin(@place()) } else { @place() })
  @cues.push(Cue { call: @pattern.call_at(place), kind, place, round: @round })
}

// A round's surprises that are still to come, each by the place that it comes from. The slips may
// come in any order, but the hiccups keep theirs, or each would tell of the next.
data Pending { slips: List<Place>, hiccups: List<Place> }

// Slips fill the longer waits for hiccups, which keeps the round short. They don't run ahead of the
// hiccups, since slips that all came early would leave few races once those are evened.
fn Pending.has_room_for_slip(self, here: Place) -> Bool {
  next = @hiccups.first() else return true
  (next - here).floor_mod(place_count) > calm_calls and @slips.size + 1 >= @hiccups.size
}

// Whether each of the round's surprises has either come or is still to come.
spec fn is_on_course(cues: [Cue], asked: [Place], pending: Pending) -> Bool {
  rules_asked(cues) + pending.hiccups == asked and every origin in 0..place_count {
    slips_from(cues, origin) + pending.slips.count(it => it == origin) == 1
  }
}

// With one slip from each place, the jumps cancel out. So a round of whole laps ends where it
// began, and has every call equally often.
fn write_round(
  pattern: Pattern,
  round: Int,
  start: Place,
  asked: [Place],
  edit rng: random.Rng,
) -> List<Cue> {
  require round >= 1 and asked.size == if round == 1 { 0 } else { hiccups_in_a_round }
  claim rules_asked(result) == asked
  claim is_walk(pattern, start, result) and is_fair_round(result, round)
  claim every cue in result { cue.round == round }
  claim stays_close(result)
  claim if round == 1 { starts_calmly(result) }

  var draft = Draft { pattern, round, start }
  if round == 1 {
    // It takes two calls for a rule to apply.
    draft.add(:ordinary)
    draft.add(:ordinary)
  }

  var pending = Pending { slips: places, hiccups: asked }
  longest_lull = if round < first_judged_round { 7 } else { 1 }
  while not pending.slips.is_empty() or not pending.hiccups.is_empty() {
    // No surprise is lost or made twice.
    invariant is_on_course(draft.cues, asked, pending)
    invariant if round == 1 { starts_calmly(draft.cues) }

    for _ in 0..calm_calls { draft.add(:ordinary) }

    draft.walk_to_one_of(edit pending, rng.below(longest_lull + 1))
  }

  while draft.cues.size % place_count != 0 { draft.add(:ordinary) }

  proof whole_laps_are_even(pattern, start, draft.cues)
  prove every heard in 0..=draft.cues.size { is_within(draft.cues[..heard], 6) } by {
    part_of_a_round_is_close(pattern, start, draft.cues, heard)
  }

  draft.cues
}

// Adds ordinary calls until a surprise is due, and then moves that one from `pending` to the round.
// A slip waits for `lull` calls, or it would come sooner after a hiccup than its rivals do, and
// being startled would pass for learning. A hiccup's wait is as long as it takes to reach its rule.
fn Draft.walk_to_one_of(edit self, edit pending: Pending, lull: Int) {
  spec asked = rules_asked(old @cues) + old pending.hiccups
  proved require is_on_course(@cues, rules_asked(@cues) + pending.hiccups, pending)
  claim is_on_course(@cues, asked, pending)
  claim @pattern == old @pattern and @round == old @round and @start == old @start
  claim @cues.size >= old @cues.size and every i in 0..old @cues.size { @cues[i] == (old @cues)[i] }

  lull_end = @cues.size + lull
  loop {
    invariant is_on_course(@cues, asked, pending)

    here = @place()
    if pending.hiccups.first() == here {
      _ = pending.hiccups.remove(0)
      return @add(:hiccup)
    }

    if @cues.size >= lull_end
        and pending.has_room_for_slip(here)
        and pending.slips.find(here) is some(due) {
      _ = pending.slips.remove(due)
      return @add(:slip)
    }

    @add(:ordinary)
  }
}

// Returns the rule for each of the evening's hiccups. Each is drawn afresh, so earlier answers say
// nothing of the next. About 1 draw in 40 asks too few rules, and is made again.
fn draw_hiccups(edit rng: random.Rng) -> List<Place> {
  claim result.size == 48
  claim places.count(rule => result[..24].has(rule)) >= 7

  loop {
    drawn = List.filled_by(hiccup_count(:second), _ => Place(rng.below(place_count)))
    first_try = drawn[..hiccup_count(:first)]
    if places.count(rule => first_try.has(rule)) >= fewest_rules_asked { return drawn }
  }
}

pub fn Program.new(seed: Int) -> Program {
  var rng = random.new(seed)
  secret = rng.choice(pattern.all()) else panic("there are twenty patterns")
  asked = draw_hiccups(edit rng)
  write_evening(secret, asked, edit rng)
}

fn write_evening(secret: Pattern, asked: [Place], edit rng: random.Rng) -> Program {
  require asked.size == hiccup_count(:second)

  // The hiccups ask just what was drawn, in that order. So the walk can't make one of them "due".
  claim rules_asked(result.cues) == asked and result.pattern == secret

  start = previous_place(rng.below(place_count))
  var cues = List<Cue>()
  for round in 1..round_count + 1 {
    invariant is_walk(secret, start, cues) and is_fair_before(cues, round)
    invariant rules_asked(cues) == asked[..hiccups_before(round)]
    invariant if round > 1 { starts_calmly(cues) }

    share = asked[hiccups_before(round)..hiccups_before(round + 1)]
    written = write_round(secret, round, place_after(start, cues), share, edit rng)
    proof fair_rounds_join(cues, written, round)
    cues.append(written)
  }

  prove every i in 2..cues.size {
    secret.allows(cues[i - 2].call, cues[i - 1].call, cues[i].call) == (cues[i].kind != :slip)
  } by {
    only_a_slip_breaks_a_rule(secret, cues[i - 2], cues[i - 1], cues[i])
  }

  Program { pattern: secret, cues }
}
