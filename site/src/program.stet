// Everything that the caller will say in one evening, written out before the music starts.
import random
import ./calls { Call }
import ./pattern { Pattern, Place, next_place, place_count, places, previous_place, twin }

pub const round_count = 4

// The first round is a warm-up. It has no hiccups, and its times aren't judged.
pub const first_judged_round = 2

// Each judged round has one hiccup for each rule.
pub const hiccup_count = (round_count - first_judged_round + 1) * place_count

// The fewest ordinary calls that come before a slip or a hiccup.
pub const calm_calls = 2

// A hiccup hides a call that follows the rules. A slip is a call that breaks them on purpose.
pub type Kind = ordinary | hiccup | slip

// `place` is where the call leaves the caller on his ring.
pub data Cue { call: Call, kind: Kind, place: Place, round: Int }

// Returns the place that the caller was at just before this cue.
pub fn Cue.origin(self) -> Place {
  if @kind == :slip { twin(previous_place(@place)) } else { previous_place(@place) }
}

pub type Program { pub readonly pattern: Pattern, pub readonly cues: List<Cue> }
  // From the third call on, a call breaks the rules exactly when it's recorded as a slip.
  claim every i in 2..@cues.size {
    @pattern.allows(@cues[i - 2].call, @cues[i - 1].call, @cues[i].call) == (@cues[i].kind != :slip)
  }
  // The first two calls have too little before them to break a rule, or to be guessed.
  claim @cues.size >= 2 and @cues[0].kind == :ordinary and @cues[1].kind == :ordinary
  // No call comes twice running, even as a slip, so a guess has three choices.
  claim every i in 1..@cues.size { @cues[i].call != @cues[i - 1].call }
  // The last two calls always say where on the ring the caller is.
  claim every i in 0..@cues.size { @cues[i].call == @pattern.call_at(@cues[i].place) }
  claim every i in 1..@cues.size { @cues[i].origin() == @cues[i - 1].place }

fn Program.opening(pattern: Pattern, start: Place) -> Program {
  second = next_place(start)
  cues: List<Cue> = [
    Cue { call: pattern.call_at(start), kind: :ordinary, place: start, round: 1 },
    Cue { call: pattern.call_at(second), kind: :ordinary, place: second, round: 1 },
  ]
  Program { pattern, cues }
}

fn Program.place(self) -> Place { @cues[@cues.size - 1].place }

// To slip, the caller goes on from the other place that has his last call. So a slip asks for the
// same two keys in a row as some ordinary call does, and the rules apply again right after it.
fn Program.add(edit self, kind: Kind, round: Int) {
  place = next_place(if kind == :slip { twin(@place()) } else { @place() })
  @cues.push(Cue { call: @pattern.call_at(place), kind, place, round })
}

// A slip or a hiccup that's to come when the caller is at `origin`.
data Surprise { kind: Kind, origin: Place }

fn surprises_of(round: Int) -> List<Surprise> {
  slips = places.map(origin => Surprise { kind: :slip, origin })
  hiccups = places.map(origin => Surprise { kind: :hiccup, origin })
  if round < first_judged_round { slips } else { slips + hiccups }
}

// With one slip from each place, the jumps cancel out. So a round of whole laps ends where it
// began, and has every call equally often.
fn Program.add_round(edit self, round: Int, edit rng: random.Rng) {
  var pending = surprises_of(round)
  rng.shuffle(edit pending)
  longest_lull = if round < first_judged_round { 7 } else { 2 }
  while not pending.is_empty() {
    for _ in 0..calm_calls + rng.below(longest_lull + 1) { @add(:ordinary, round) }
    @add(@walk_to_one_of(edit pending, round), round)
  }

  while @cues.size % place_count != 0 { @add(:ordinary, round) }
}

// Adds ordinary calls until a surprise is due, and takes that one off the list.
fn Program.walk_to_one_of(edit self, edit pending: List<Surprise>, round: Int) -> Kind {
  loop {
    here = @place()
    if pending.find_where(surprise => surprise.origin == here) is some(due) {
      return pending.remove(due).kind
    }

    @add(:ordinary, round)
  }
}

pub fn Program.new(seed: Int) -> Program {
  var rng = random.new(seed)
  secret = rng.choice(pattern.all()) else panic("there are twenty patterns")
  var program = Program.opening(secret, rng.below(place_count))
  for round in 1..=round_count { program.add_round(round, edit rng) }
  program
}
