// Made-up players for rates.tests. Each returns the steps of its way through all seven rounds, or
// just the hiccups if only its guesses matter. A seed always gives the same player.
import random
import ./calls { Call }
import ./dance { Step }
import ./pattern { Place }
import ./program { Cue, Program }

// Returns the call that has gone longest without being heard, which people tend to expect.
pub fn overdue_call(heard: [Call]) -> Call {
  Call.all.min_by(call => heard.find_last(call) else -1) else panic("there are four calls")
}

pub fn times_heard_lately(heard: [Call], call: Call, memory: Size) -> Int {
  heard.last_items(memory).count(it => it == call)
}

pub fn blind_guess(heard: [Call], edit rng: random.Rng) -> Call {
  Call.all[(Int(heard[heard.size - 1]) + 1 + rng.below(3)) % 4]
}

fn calls_of(program: Program) -> List<Call> { program.cues.map(cue => cue.call) }

// These players have both guesses and times, with the quirks of real hands.

// A time shrinks with practice, depends on which finger follows which, is slow on going back to a
// key and after a surprise, is quick for a call that feels overdue, and has a long tail.
fn human_ms(cues: [Cue], at: Int, fingers: [Int], edit rng: random.Rng) -> Int {
  if at < 2 { return 900 }
  practice = 250.0 * (-F64(at) / 70.0).exp()
  noise = 90.0 * (0.5 * rng.normal()).exp()
  finger = fingers[Int(cues[at - 1].call) * 4 + Int(cues[at].call)]
  going_back = if cues[at].call == cues[at - 2].call { 40 } else { 0 }
  startled = if cues[at - 1].kind != :ordinary { 80 } else { 0 }
  is_overdue = at > 8 and overdue_call(cues[at - 8..at].map(cue => cue.call)) == cues[at].call
  quirks = finger + going_back + startled - (if is_overdue { 20 } else { 0 })
  250 + (practice + noise).to_int_clamped(0, 5000) + quirks
}

// `guess` is given the calls so far, and the right answer.
pub fn human(
  program: Program,
  seed: Int,
  guess: fn([Call], Call) -> Call,
  slip_cost: Int = 0,
) -> List<Step> {
  var steps = List<Step>(), rng = random.stream(seed, 1)
  calls = calls_of(program)
  fingers = List.filled_by(16, _ => rng.below(150))
  for at, cue in program.cues {
    first_key = if cue.kind == :hiccup { guess(calls[..at], cue.call) } else { cue.call }
    ms = match cue.kind {
      :hiccup if first_key == cue.call => 800
      :slip => human_ms(program.cues, at, fingers, edit rng) + slip_cost
      else => human_ms(program.cues, at, fingers, edit rng)
    }

    steps.push(Step { cue, first_key, ms })
  }

  steps
}

// Loses time at each slip, and always guesses the evening's first call.
pub fn slowed_by_slips(program: Program, seed: Int, slip_cost: Int) -> List<Step> {
  human(program, seed, (heard, _) => heard[0], slip_cost: slip_cost)
}

// Has a random quirk of up to `most` ms on each run of three keys.
pub fn quirky(program: Program, seed: Int, most: Int) -> List<Step> {
  var rng = random.stream(seed, 2), steps = human(program, seed, (_, right) => right)
  quirks = List.filled_by(64, _ => rng.below(most + 1))
  for at in 2..steps.size {
    run = Int(steps[at - 2].cue.call) * 16
      + Int(steps[at - 1].cue.call) * 4
      + Int(steps[at].cue.call)
    steps[at].ms = steps[at].ms.map(ms => ms + quirks[run])
  }

  steps
}

// These players have only guesses.

// `guess` is given each hiccup's position among the cues.
pub fn guessing(program: Program, guess: fn(Int) -> Call) -> List<Step> {
  var steps = List<Step>()
  for at, cue in program.cues {
    if cue.kind == :hiccup { steps.push(Step { cue, first_key: guess(at), ms: 500 }) }
  }

  steps
}

// `choose` is given each hiccup's rule, and picks which of the three possible calls to guess.
pub fn going_by_rule(program: Program, choose: fn(Place) -> Int) -> List<Step> {
  guessing(program, at => {
    Call.all[(Int(program.cues[at - 1].call) + 1 + choose(program.cues[at].origin())) % 4]
  })
}

// Keeps to a random habit this much of the time.
pub fn habitual(program: Program, seed: Int, percent: Int) -> List<Step> {
  var rng = random.stream(seed, 1)
  habit = List.filled_by(8, _ => rng.below(3))
  going_by_rule(program, rule => if rng.below(100) < percent { habit[rule] } else { rng.below(3) })
}

// Leaves out the call just heard, and guesses the one that `rank` puts lowest. That's given the
// calls so far, and ties are broken at random.
pub fn choosing(program: Program, seed: Int, rank: fn([Call], Call) -> Int) -> List<Step> {
  var rng = random.stream(seed, 1)
  calls = calls_of(program)
  guessing(program, at => {
    var choices = Call.all.filter(call => call != calls[at - 1])
    rng.shuffle(edit choices)
    choices.min_by(call => rank(calls[..at], call)) else panic("there are three choices")
  })
}

// Chooses in the same way, but `rank` is given just the answers to earlier hiccups.
pub fn remembering(program: Program, seed: Int, rank: fn([Call], Call) -> Int) -> List<Step> {
  hiccups =
    List.filled_by(program.cues.size, at => at).filter(at => program.cues[at].kind == :hiccup)
  answers = hiccups.map(at => program.cues[at].call)
  choosing(program, seed, (heard, call) => {
    rank(answers[..hiccups.count(at => at < heard.size)], call)
  })
}

// These players have only times, and have learned nothing.

// `ms` is given the calls so far and the next cue. Each time has up to `noise` ms more.
pub fn paced(program: Program, seed: Int, noise: Int, ms: fn([Call], Cue) -> Int) -> List<Step> {
  var steps = List<Step>(), rng = random.stream(seed, 1)
  calls = calls_of(program)
  for at, cue in program.cues {
    steps.push(Step { cue, first_key: cue.call, ms: ms(calls[..at], cue) + rng.below(noise + 1) })
  }

  steps
}

pub table Drift       | noise: Int {
  practice            | 40
  practice_with_noise | 300
  slow_restart        | 150
  late_spurt          | 100
  tiring              | 150
  quick_middle        | 60
  slow_middle         | 60
}

// `at` is how far into its round the call is.
fn Drift.ms(self, at: Int) -> Int {
  match self {
    :practice => 550 - 2 * at
    :practice_with_noise => 800 - 4 * at
    :slow_restart => 350 + (200.0 * (-F64(at) / 20.0).exp()).to_int_clamped(0, 200)
    :late_spurt => if at > 60 { 350 } else { 500 }
    :tiring => 350 + 2 * at
    :quick_middle => 350 + (at - 40) * (at - 40) / 10
    :slow_middle => max(650 - (at - 40) * (at - 40) / 10, 200)
  }
}

// Changes pace in the same way through each round.
pub fn drifting(program: Program, seed: Int, drift: Drift) -> List<Step> {
  starts = List.filled_by(7, done => program.cues.partition_point(cue => cue.round <= done))
  paced(program, seed, drift.noise, (heard, cue) => drift.ms(heard.size - starts[cue.round - 1]))
}

// Takes some calls to get over a hiccup.
pub fn startled(program: Program, seed: Int) -> List<Step> {
  var extra_ms = 0
  paced(program, seed, 60, (_, cue) => {
    ms = 400 + extra_ms
    extra_ms = if cue.kind == :hiccup { 240 } else { extra_ms * 3 / 4 }
    ms
  })
}

// Is `gain` ms quicker on whichever call has gone longest unheard.
pub fn expectant(program: Program, seed: Int, gain: Int, noise: Int) -> List<Step> {
  paced(program, seed, noise, (heard, cue) => {
    if cue.call == overdue_call(heard) { 600 - gain } else { 600 }
  })
}
