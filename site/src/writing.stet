// Writes an evening's calls from a seed.
part of program

// Rounds 2 to 4 ask at least this many rules, so that someone who guesses every hiccup beats luck
// on either try. One habit in 729 fits six rules, which clears the first try's 1 in 250 but misses
// the encore's 1 in 1,000. One in 2,187 fits seven, which clears both.
const fewest_rules_asked = 7

// A lull is the ordinary calls that a slip waits for, beyond `calm_calls`, and is drawn afresh each
// time. The warm-up has no hiccups to space its slips out, so a lull can take the caller to any
// place on the ring. That makes it some 65 calls to learn from, where short lulls would make 40.
const longest_warm_up_lull = place_count - 1

// Later rounds are long already, from waiting for hiccups. With no lull, slips would have fewer
// rivals and the times would find fewer learners. Each call more would add a dozen to the evening.
const longest_judged_lull = 1

// Slips that all came early would leave few races once those are evened, so a round's slips never
// get more than this many ahead of its hiccups. A smaller lead would make the rounds longer.
const most_slips_ahead = 2

// Whether each cue goes on from where the one before it left the caller.
spec fn is_walk(pattern: Pattern, start: Place, cues: [Cue]) -> Bool {
  every i in 0..cues.size {
    cues[i].call == pattern.call_at(cues[i].place)
      and cues[i].origin() == if i == 0 { start } else { cues[i - 1].place }
  }
}

spec fn starts_calmly(cues: [Cue]) -> Bool {
  cues.size >= 2 and cues[0].kind == :ordinary and cues[1].kind == :ordinary
}

fn place_after(start: Place, cues: [Cue]) -> Place { cues.last()?.place else start }

// A round that's being written. `start` is where the caller is before its first call.
type Draft { pattern: Pattern, round: Int, start: Place, cues: List<Cue> = [] }
  claim is_walk(@pattern, @start, @cues)
  claim every cue in @cues { cue.round == @round }

fn Draft.place(self) -> Place { place_after(@start, @cues) }

// To slip, the caller goes on from the other place that has his last call. So a slip asks for the
// same two keys in a row as some ordinary call does, and the rules apply again right after it.
fn Draft.add(edit self, kind: Kind) {
  claim every origin: Place {
    slips_from(@cues, origin)
      == slips_from(old @cues, origin) + Int(kind == :slip and origin == old @place())
  }

  claim rules_asked(@cues)
    == if kind == :hiccup {
      rules_asked(old @cues) + [old @place()]
    } else {
      rules_asked(old @cues)
    }

  place = next_place(if kind == :slip { twin(@place()) } else { @place() })
  @cues.push(Cue { call: @pattern.call_at(place), kind, place, round: @round })
}

// A round's surprises that are still to come, each by the place that it comes from. The slips may
// come in any order, but the hiccups keep theirs, or each would tell of the next.
data Pending { slips: List<Place>, hiccups: List<Place> }

// Slips fill the longer waits for hiccups, which keeps the round short.
fn Pending.has_room_for_slip(self, here: Place) -> Bool {
  next = @hiccups.first() else return true
  slips_ahead = @hiccups.size - @slips.size
  (next - here).floor_mod(place_count) > calm_calls and slips_ahead < most_slips_ahead
}

// Whether each of the round's surprises has either come or is still to come.
spec fn is_on_course(cues: [Cue], asked: [Place], pending: Pending) -> Bool {
  rules_asked(cues) + pending.hiccups == asked and every origin in 0..place_count {
    slips_from(cues, origin) + pending.slips.count(it => it == origin) == 1
  }
}

// With one slip from each place, the jumps cancel out. So a round of whole laps ends where it
// began, and has every call equally often.
fn write_round(
  pattern: Pattern,
  round: Int,
  start: Place,
  asked: [Place],
  edit rng: random.Rng,
) -> List<Cue> {
  require round >= 1 and asked.size == if is_warm_up(round) { 0 } else { hiccups_in_a_round }
  claim rules_asked(result) == asked
  claim is_walk(pattern, start, result) and is_fair_round(result, round)
  claim every cue in result { cue.round == round }
  claim stays_close(result)
  claim if is_warm_up(round) { starts_calmly(result) }

  var draft = Draft { pattern, round, start }
  if is_warm_up(round) {
    // The warm-up opens the evening, and it takes two calls for a rule to apply.
    draft.add(:ordinary)
    draft.add(:ordinary)
  }

  var pending = Pending { slips: places, hiccups: asked }
  longest_lull = if is_warm_up(round) { longest_warm_up_lull } else { longest_judged_lull }
  while not pending.slips.is_empty() or not pending.hiccups.is_empty() {
    // No surprise is lost or made twice.
    invariant is_on_course(draft.cues, asked, pending)
    invariant if is_warm_up(round) { starts_calmly(draft.cues) }

    for _ in 0..calm_calls { draft.add(:ordinary) }

    draft.walk_to_next_surprise(edit pending, rng.below(longest_lull + 1))
  }

  while draft.cues.size % place_count != 0 { draft.add(:ordinary) }

  proof whole_laps_are_even(pattern, start, draft.cues)
  prove every heard in 0..=draft.cues.size { is_within(draft.cues[..heard], 6) } by {
    part_of_a_round_is_close(pattern, start, draft.cues, heard)
  }

  draft.cues
}

// Adds ordinary calls until a surprise is due, and then moves that one from `pending` to the round.
// A slip waits for `lull` calls, or it would come sooner after a hiccup than its rivals do, and
// being startled would pass for learning. A hiccup's wait is as long as it takes to reach its rule.
fn Draft.walk_to_next_surprise(edit self, edit pending: Pending, lull: Int) {
  spec asked = rules_asked(old @cues) + old pending.hiccups
  proved require is_on_course(@cues, rules_asked(@cues) + pending.hiccups, pending)
  claim is_on_course(@cues, asked, pending)
  claim @pattern == old @pattern and @round == old @round and @start == old @start
  claim @cues.size >= old @cues.size and every i in 0..old @cues.size { @cues[i] == (old @cues)[i] }

  lull_end = @cues.size + lull
  loop {
    invariant is_on_course(@cues, asked, pending)

    here = @place()
    if pending.hiccups.first() == here {
      _ = pending.hiccups.remove(0)
      return @add(:hiccup)
    }

    if @cues.size >= lull_end
        and pending.has_room_for_slip(here)
        and pending.slips.find(here) is some(due) {
      _ = pending.slips.remove(due)
      return @add(:slip)
    }

    @add(:ordinary)
  }
}

// Returns the rule for each of the evening's hiccups. Each is drawn afresh, so earlier answers say
// nothing of the next. About 1 draw in 40 asks too few rules, and is made again.
fn draw_hiccups(edit rng: random.Rng) -> List<Place> {
  claim result.size == 48
  claim places.count(rule => result[..24].has(rule)) >= 7

  loop {
    drawn = List.filled_by(hiccup_count(:second), _ => Place(rng.below(place_count)))
    first_try = drawn[..hiccup_count(:first)]
    if places.count(rule => first_try.has(rule)) >= fewest_rules_asked { return drawn }
  }
}

pub fn Program.new(seed: Int) -> Program {
  var rng = random.new(seed)
  secret = rng.choice(pattern.all()) else panic("there are twenty patterns")
  asked = draw_hiccups(edit rng)
  write_evening(secret, asked, edit rng)
}

fn write_evening(secret: Pattern, asked: [Place], edit rng: random.Rng) -> Program {
  require asked.size == hiccup_count(:second)

  // The hiccups ask just what was drawn, in that order. So the walk can't make one of them "due".
  claim rules_asked(result.cues) == asked and result.pattern == secret

  start = previous_place(rng.below(place_count))
  var cues = List<Cue>()
  for round in 1..round_count + 1 {
    invariant is_walk(secret, start, cues) and is_fair_before(cues, round)
    invariant rules_asked(cues) == asked[..hiccups_before(round)]
    invariant if round > 1 { starts_calmly(cues) }

    share = asked[hiccups_before(round)..hiccups_before(round + 1)]
    written = write_round(secret, round, place_after(start, cues), share, edit rng)
    proof fair_rounds_join(cues, written, round)
    cues.append(written)
  }

  prove every i in 2..cues.size {
    secret.allows(cues[i - 2].call, cues[i - 1].call, cues[i].call) == (cues[i].kind != :slip)
  } by {
    only_a_slip_breaks_a_rule(secret, cues[i - 2], cues[i - 1], cues[i])
  }

  Program { pattern: secret, cues }
}
