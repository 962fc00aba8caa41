import random
import ./dance { Dance }
import ./pattern { Place }
import ./program { Cue, Program }
import ./races { cues_of, step }

// Returns a slip that takes 500 ms, between ordinary calls with these times.
fn heat(before: [Int], after: [Int]) -> List<Step> {
  calm = List.filled(2, step(:ordinary, 0, 999))
  calm
    + before.map(ms => step(:ordinary, 5, ms))
    + [step(:slip, 5, 500)]
    + calm
    + after.map(ms => step(:ordinary, 5, ms))
}

test "a slip is scored against its rivals, and could as well finish in any position" {
  steps = heat([400, 500], [700, 600])
  expect times(steps, :first).points == 1 and times(steps, :first).out_of == 4
  expect times(steps, :first).luck.chances() == [0.2, 0.2, 0.2, 0.2, 0.2]
  expect pace(steps, races.judged(steps)) == Pace { ordinary_ms: 550, slip_ms: 500 }
}

test "each race counts once toward both typical times" {
  steps = [100, 200, 900, 10, 20, 30, 40, 50].map(ms => step(:ordinary, 0, ms))
  raced = [(0, 3), (1, 4), (2, 5), (2, 6), (2, 7)].map(((slip, rival)) => Race { slip, rival })
  expect pace(steps, raced) == Pace { ordinary_ms: 30, slip_ms: 30 + 850 }
}

test "the time lost at a slip is told exactly, whatever the fingers and the rounds add" (
  seed: Int,
  cost: i8,
  attempt: Attempt,
) {
  var rng = random.stream(seed, 1)
  fingers = List.filled_by(8, _ => rng.below(300))
  rounds = List.filled_by(7, _ => 200 + rng.below(300))
  steps = cues_of(Program(seed), attempt).map(cue => {
    ms = fingers[cue.place]
      + rounds[cue.round - 1]
      + (if cue.kind == :slip { Int(cost) } else { 0 })
    Step { cue, first_key: cue.call, ms }
  })

  expect pace(steps, races.judged(steps)) is some(told) and told.slip_ms - told.ordinary_ms == cost
}

test "a race has to be lost by more than 5 ms" {
  expect times(heat([494, 495], [500, 506]), :first).points == 1
}

test "the luck of someone who expects the overdue call gives each race to its favorite" {
  calls: List<Call> = [:circle, :swing, :star, :dosido, :swing, :dosido, :circle, :star, :circle]
  steps = calls.map(call => Step {
    cue: Cue { call, kind: :ordinary, place: 0, round: 2 },
    first_key: call,
    ms: 400,
  })

  // The calls at 3, 6 and 7 are overdue.
  raced = [3, 4, 6].map(rival => Race { slip: 5, rival })
    + [3, 4, 8].map(rival => Race { slip: 7, rival })
  expect overdue_die(steps, raced, 5) == [2, 3]
  expect overdue_die(steps, raced, 7) == [0, 1]
  expect overdue_die(steps, raced, 3) == [0]
}

test "a score gets the higher of its two bars, and the likelier of its two chances" {
  (low, high) = (Luck.of_dice([die_up_to(1)]), Luck.of_dice([die_up_to(3)]))
  (luck, other_luck) = each((low, high), (high, low))
  score = Score { points: 2, out_of: 3, attempt: :first, luck, other_luck }
  expect not score.is_clear() and score.bar() == 4 and score.nights_to_reach() == 2
}

test "no steps are no evidence" {
  expect not guesses(Program(1).pattern, [], :first).is_clear()
    and not times([], :first).is_clear()
    and pace([], []) is none
}

test "fourteen right guesses aren't enough, even with no wrong ones" {
  program = Program(1)
  hiccups = program.cues.filter(cue => cue.kind == :hiccup)
  steps = hiccups.map(cue => Step { cue, first_key: cue.call, ms: 500 })
  expect not guesses(program.pattern, steps[..14], :first).is_clear()
  expect guesses(program.pattern, steps[..15], :first).is_clear()
}

expect median([9, 1, 4]) == 4 and median([10, 1, 5, 2]) == 3 and median([]) is none

// The rest of these tests send made-up players through whole evenings.

// Returns the call that has gone longest without being heard, which people tend to expect.
fn overdue_call(heard: [Call]) -> Call {
  Call.all.min_by(call => heard.find_last(call) else -1) else panic("there are four calls")
}

// Returns a time with the quirks of real hands. It shrinks with practice, depends on which finger
// follows which, is slow on going back to a key and after a surprise, is quick for a call that
// feels overdue, and has a long tail.
fn human_ms(cues: [Cue], at: Int, fingers: [Int], edit rng: random.Rng) -> Int {
  if at < 2 { return 900 }
  practice = 250.0 * (-F64(at) / 70.0).exp()
  noise = 90.0 * (0.5 * rng.normal()).exp()
  finger = fingers[Int(cues[at - 1].call) * 4 + Int(cues[at].call)]
  going_back = if cues[at].call == cues[at - 2].call { 40 } else { 0 }
  startled = if cues[at - 1].kind != :ordinary { 80 } else { 0 }
  is_overdue = at > 8 and overdue_call(cues[at - 8..at].map(cue => cue.call)) == cues[at].call
  quirks = finger + going_back + startled - (if is_overdue { 20 } else { 0 })
  250 + (practice + noise).to_int_clamped(0, 5000) + quirks
}

// Dances all seven rounds. `guess` is given the calls so far, and the right answer.
fn evening(seed: Int, slip_cost: Int, guess: fn([Call], Call) -> Call) -> Dance {
  var dance = Dance(Program(seed)), rng = random.stream(seed, 1)
  cues = dance.program.cues.list()
  calls = cues.map(cue => cue.call)
  fingers = List.filled_by(16, _ => rng.below(150))
  for at, cue in cues {
    if dance.can_be_extended() { dance.extend() }
    if cue.kind == :hiccup and dance.press(guess(calls[..at], cue.call), 800) { continue }
    cost = if cue.kind == :slip { slip_cost } else { 0 }
    _ = dance.press(cue.call, human_ms(cues, at, fingers, edit rng) + cost)
  }

  dance
}

fn steps_of(steps: [Step], attempt: Attempt) -> List<Step> {
  steps.filter(step => step.cue.round <= attempt.last_round)
}

fn guessed(dance: Dance, attempt: Attempt) -> Score {
  guesses(dance.program.pattern, steps_of(dance.steps, attempt), attempt)
}

fn timed(steps: [Step], attempt: Attempt) -> Score { times(steps_of(steps, attempt), attempt) }

fn shows_learning(dance: Dance, attempt: Attempt) -> Bool {
  guessed(dance, attempt).is_clear() or timed(dance.steps, attempt).is_clear()
}

// How many players pass without an encore, and how many if they take it whenever it's offered.
data Passes { without_encore: Int = 0, with_encore: Int = 0 }

fn Passes.add(edit self, passes: fn(Attempt) -> Bool) {
  is_first_enough = passes(:first)
  if is_first_enough { @without_encore += 1 }
  if is_first_enough or passes(:second) { @with_encore += 1 }
}

fn blind_guess(heard: [Call], edit rng: random.Rng) -> Call {
  Call.all[(Int(heard[heard.size - 1]) + 1 + rng.below(3)) % 4]
}

test "at most 1 in 100 players who learn nothing is told otherwise" {
  set_time_limit(240s)
  var rng = random.new(7), fooled = Passes {}
  for seed in 0..2000 {
    dance = evening(seed, 0, (heard, _) => blind_guess(heard, edit rng))
    fooled.add(attempt => shows_learning(dance, attempt))
  }

  expect fooled.with_encore <= 20
}

fn found_by_slips(players: Int, slip_cost: Int) -> Passes {
  var found = Passes {}
  for seed in 0..players {
    dance = evening(seed, slip_cost, (heard, _) => heard[0])
    found.add(attempt => shows_learning(dance, attempt))
  }

  found
}

test "most players who lose 60 ms at a slip are found out" {
  set_time_limit(240s)
  expect found_by_slips(100, 60).without_encore > 50
  found = found_by_slips(1000, 60)
  expect found.without_encore > 500 and found.with_encore >= 800
}

test "and at least 85% of those who lose 80 ms" {
  set_time_limit(240s)
  expect found_by_slips(100, 80).without_encore >= 85
  found = found_by_slips(1000, 80)
  expect found.without_encore >= 850 and found.with_encore >= 980
}

test "a player who is far slower at every slip has learned" (seed: Int, attempt: Attempt) {
  expect timed(evening(seed, 6000, (heard, _) => heard[0]).steps, attempt).is_clear()
}

test "a player who guesses every hiccup has learned" (seed: Int, attempt: Attempt) {
  expect guessed(evening(seed, 0, (_, right) => right), attempt).is_clear()
}

// About 1 draw in 1,400 asks five rules or fewer, which one lucky habit in 243 would fit.
test "and no evening asks so few rules that such a player falls short" {
  set_time_limit(240s)
  for seed in 0..10_000 {
    program = Program(seed)
    hiccups = program.cues.filter(cue => cue.kind == :hiccup)
    steps = hiccups.map(cue => Step { cue, first_key: cue.call, ms: 500 })
    for attempt in Attempt.all {
      expect guesses(program.pattern, steps_of(steps, attempt), attempt).is_clear()
    }
  }
}

test "no habit of guessing by the last call passes" (seed: Int, habit: [Call; 4]) {
  dance = evening(seed, 0, (heard, _) => habit[Int(heard[heard.size - 1])])
  for attempt in Attempt.all { expect not guessed(dance, attempt).is_clear() }
}

test "nor does guessing the call that's overdue, going back, or carrying on across the keys" (
  seed: Int,
) {
  overdue = evening(seed, 0, (heard, _) => overdue_call(heard))

  back = evening(seed, 0, (heard, _) => heard[heard.size - 2])
  onward = evening(seed, 0, (heard, _) => {
    Call.all[(2 * Int(heard[heard.size - 1]) - Int(heard[heard.size - 2])).floor_mod(4)]
  })

  for dance in [overdue, back, onward] {
    for attempt in Attempt.all { expect not guessed(dance, attempt).is_clear() }
  }
}

// Returns the hiccups of an evening. `choose` is given each one's rule, and picks which of the
// three possible calls to guess.
fn hiccups_of(program: Program, choose: fn(Place) -> Int) -> List<Step> {
  var steps = List<Step>()
  for cue in program.cues.filter(it => it.kind == :hiccup) {
    last = program.pattern.call_at(cue.origin())
    first_key = Call.all[(Int(last) + 1 + choose(cue.origin())) % 4]
    steps.push(Step { cue, first_key, ms: 500 })
  }

  steps
}

test "of all 6,561 habits that go by the last two calls, just the luckiest 1 in 250 pass at first" {
  set_time_limit(240s)
  program = Program(each(1, 2))
  habits = List.filled_by(6561, habit => hiccups_of(program, rule => habit / 3.pow(rule) % 3))
  points = habits.map(steps => steps[..24].count(step => step.is_right()))
  reaching = List.filled_by(25, score => points.count(it => it >= score))
  var passed = 0
  for habit, steps in habits {
    is_clear = guesses(program.pattern, steps[..24], :first).is_clear()
    expect is_clear == (points[habit] >= 15 and reaching[points[habit]] * 250 <= 6561)
    if is_clear or passes_on_leaving_the_encore(program, steps) {
      passed += 1
      expect Set.of(steps.filter(step => step.is_right()).map(step => step.cue.place)).size >= 6
    }
  }

  expect passed * 200 <= 6561
}

// Whether the guesses would pass on leaving the encore after any of them.
fn passes_on_leaving_the_encore(program: Program, hiccups: [Step]) -> Bool {
  for heard in 24..=48 {
    if guesses(program.pattern, hiccups[..heard], :second).is_clear() { return true }
  }

  false
}

// Returns the hiccups of a player who keeps to a random habit this much of the time.
fn habitual(program: Program, seed: Int, percent: Int) -> List<Step> {
  var rng = random.stream(seed, 1)
  habit = List.filled_by(8, _ => rng.below(3))
  hiccups_of(program, rule => if rng.below(100) < percent { habit[rule] } else { rng.below(3) })
}

test "a habit that's kept to only some of the time passes at most 1 time in 200" {
  set_time_limit(240s)
  percent = each(25, 50, 75)
  fooled = passes_by_guesses(4000, (program, seed) => habitual(program, seed, percent))
  expect fooled.with_encore <= 20
}

// Returns the hiccups of a player who leaves out the call just heard, and guesses the one that
// `rank` puts lowest. That's given the hiccup's position, and ties are broken at random.
fn choosing(program: Program, seed: Int, rank: fn(Int, Call) -> Int) -> List<Step> {
  var steps = List<Step>(), rng = random.stream(seed, 1)
  for at, cue in program.cues {
    if cue.kind != :hiccup { continue }
    var choices = Call.all.filter(call => call != program.cues[at - 1].call)
    rng.shuffle(edit choices)
    steps.push(Step { cue, first_key: choices.min_by(call => rank(at, call)), ms: 500 })
  }

  steps
}

// Here `rank` is given just the answers to earlier hiccups.
fn remembering(program: Program, seed: Int, rank: fn([Call], Call) -> Int) -> List<Step> {
  hiccups =
    List.filled_by(program.cues.size, at => at).filter(at => program.cues[at].kind == :hiccup)
  answers = hiccups.map(at => program.cues[at].call)
  choosing(program, seed, (at, call) => rank(answers[..hiccups.count(it => it < at)], call))
}

fn passes_by_guesses(players: Int, steps_for: fn(Program, Int) -> List<Step>) -> Passes {
  var passes = Passes {}
  for seed in 0..players {
    program = Program(seed)
    steps = steps_for(program, seed)
    passes.add(attempt => guesses(program.pattern, steps_of(steps, attempt), attempt).is_clear())
  }

  passes
}

type Due = longest_ago | least_often | any_but_the_last

test "guessing the call that's due to be a hiccup's answer passes at most 1 time in 200" {
  set_time_limit(240s)
  due = each(Due.all)
  fooled = passes_by_guesses(10_000, (program, seed) => {
    remembering(program, seed, (answers, call) => match due {
      :longest_ago => answers.find_last(call) else -1
      :least_often => answers.count(answer => answer == call)
      :any_but_the_last => Int(answers.last() == call)
    })
  })

  expect fooled.with_encore <= 50
}

// The dice take each guess to be one in three. Here a player is drawn to a call, or put off it, by
// a weight for each time that it was an answer. The last weight covers all the older answers.
test "however earlier answers are weighed, they're right one time in three" (weights: [i8; 9]) {
  set_time_limit(240s)
  var right = 0
  for seed in 0..250 {
    steps = remembering(Program(seed), seed, (answers, call) => {
      var rank = 0
      for at, answer in answers {
        if answer == call { rank += weights[min(answers.size - 1 - at, 8)] }
      }

      rank
    })

    right += steps.count(step => step.is_right())
  }

  // A third of the 12,000 is 4,000, and luck strays from that by about 50.
  expect 3750 <= right <= 4250
}

fn found_by_guesses(known_of_four: Int) -> Passes {
  var rng = random.new(7), found = Passes {}
  for seed in 0..1000 {
    dance = evening(seed, 0, (heard, right) => {
      blind = blind_guess(heard, edit rng)
      if rng.below(4) < known_of_four { right } else { blind }
    })

    found.add(attempt => guessed(dance, attempt).is_clear())
  }

  found
}

test "most players who know three answers in four are found out by their guesses" {
  set_time_limit(240s)
  found = found_by_guesses(3)
  expect found.without_encore >= 850 and found.with_encore >= 970
}

test "and with the encore, so are most who know half of them" {
  set_time_limit(240s)
  found = found_by_guesses(2)
  expect found.without_encore >= 400 and found.with_encore >= 600
}

// Returns the evening of a player who learned nothing. `ms` is given how far into its round a call
// is, and each time has up to `noise` ms more.
fn drifting(seed: Int, noise: Int, ms: fn(Int) -> Int) -> List<Step> {
  var steps = List<Step>(), rng = random.stream(seed, 1)
  for round in Program(seed).cues.chunks_by(cue => cue.round) {
    for at, cue in round {
      steps.push(Step { cue, first_key: cue.call, ms: ms(at) + rng.below(noise + 1) })
    }
  }

  steps
}

type Drift =
  | practice
  | practice_with_noise
  | slow_restart
  | late_spurt
  | tiring
  | quick_middle
  | slow_middle

fn drifted(seed: Int, drift: Drift) -> List<Step> {
  match drift {
    :practice => drifting(seed, 40, at => 550 - 2 * at)
    :practice_with_noise => drifting(seed, 300, at => 800 - 4 * at)
    :slow_restart =>
      drifting(seed, 150, at => 350 + (200.0 * (-F64(at) / 20.0).exp()).to_int_clamped(0, 200))
    :late_spurt => drifting(seed, 100, at => if at > 60 { 350 } else { 500 })
    :tiring => drifting(seed, 150, at => 350 + 2 * at)
    :quick_middle => drifting(seed, 60, at => 350 + (at - 40) * (at - 40) / 10)
    :slow_middle => drifting(seed, 60, at => max(650 - (at - 40) * (at - 40) / 10, 200))
  }
}

fn passes_by_times(players: Int, steps_for: fn(Int) -> List<Step>) -> Passes {
  var passes = Passes {}
  for seed in 0..players {
    steps = steps_for(seed)
    passes.add(attempt => timed(steps, attempt).is_clear())
  }

  passes
}

test "a change of pace within each round passes for learning at most 1 time in 200" {
  set_time_limit(240s)
  drift = each(Drift.all)
  expect passes_by_times(1000, seed => drifted(seed, drift)).with_encore <= 5
}

// Returns the evening of a player who learned nothing, and takes some calls to get over a hiccup.
fn startled(seed: Int) -> List<Step> {
  var steps = List<Step>(), extra_ms = 0, rng = random.stream(seed, 1)
  for cue in Program(seed).cues {
    steps.push(Step { cue, first_key: cue.call, ms: 400 + extra_ms + rng.below(61) })
    extra_ms = if cue.kind == :hiccup { 240 } else { extra_ms * 3 / 4 }
  }

  steps
}

test "nor does being slow for a while after each hiccup" {
  set_time_limit(240s)
  expect passes_by_times(1000, startled).with_encore <= 5
}

// Returns the evening of a player who learned nothing, and is `gain` ms quicker on whichever call
// has gone longest unheard. Each time has up to `noise` ms more.
fn expectant(seed: Int, gain: Int, noise: Int) -> List<Step> {
  var steps = List<Step>(), heard = List<Call>(), rng = random.stream(seed, 1)
  for cue in Program(seed).cues {
    ms = if cue.call == overdue_call(heard) { 600 - gain } else { 600 }
    steps.push(Step { cue, first_key: cue.call, ms: ms + rng.below(noise + 1) })
    heard.push(cue.call)
  }

  steps
}

test "being 80 ms quicker on the overdue call passes for learning at most 1 time in 200" {
  set_time_limit(240s)
  expect passes_by_times(1000, seed => expectant(seed, 80, 150)).with_encore <= 5
}

test "nor does any other gain on the overdue call, with steady hands or shaky ones" {
  set_time_limit(240s)
  gain = each(-100, 25, 100, 400)
  noise = each(30, 200)
  expect passes_by_times(1000, seed => expectant(seed, gain, noise)).with_encore <= 5
}

// The players in these two leave the encore at the first moment when it would pass them.

test "leaving the encore after lucky guesses passes at most 1 time in 200, with both tries" {
  set_time_limit(240s)
  percent = each(0, 25, 50, 75)
  var fooled = 0
  for seed in 0..4000 {
    program = Program(seed)
    steps = habitual(program, seed, percent)
    if guesses(program.pattern, steps[..24], :first).is_clear()
        or passes_on_leaving_the_encore(program, steps) {
      fooled += 1
    }
  }

  expect fooled <= 20
}

// Noise this large leaves no dead heats, which would count for luck.
test "and so does leaving it after a slow slip" {
  set_time_limit(240s)
  var fooled = 0
  for seed in 0..1000 {
    steps = expectant(seed, 2000, 3000)
    exits = List
      .filled_by(steps.size, at => at)
      .filter(at => steps[at].cue.kind == :slip and steps[at].cue.round > 4)
    if timed(steps, :first).is_clear()
        or exits.any(at => times(steps[..at + 1], :second).is_clear()) {
      fooled += 1
    }
  }

  expect fooled <= 5
}

// These two measure the exception that the ending states.

test "a habit that nearly fits two of the twenty rings passes on just those" {
  // Each is a pair of keys, and the key that's guessed after it.
  habit = "DFK DJF DKD FDK FJK FKJ JDK JFJ JKF KDF KFD KJF".split(' ').list()
  var passed = Set<Pattern>()
  for seed in 0..300 {
    dance = evening(seed, 0, (heard, _) => {
      pair = heard.last_items(2).map(call => Text(call.letter)).join("")
      Call.all.first_where(call => habit.any(it => it == "{pair}{call.letter}"))
        else panic("it has every pair")
    })

    if Attempt.all.any(attempt => guessed(dance, attempt).is_clear()) {
      passed.add(dance.program.pattern)
    }
  }

  expect passed.size == 2
}

// Returns the evening of a player who has a random quirk of up to `most` ms on each run of three
// keys.
fn quirky(seed: Int, most: Int) -> List<Step> {
  var rng = random.stream(seed, 2)
  quirks = List.filled_by(64, _ => rng.below(most + 1))
  var steps = evening(seed, 0, (_, right) => right).steps.list()
  for at in 2..steps.size {
    run = Int(steps[at - 2].cue.call) * 16
      + Int(steps[at - 1].cue.call) * 4
      + Int(steps[at].cue.call)
    steps[at].ms = steps[at].ms.map(ms => ms + quirks[run])
  }

  steps
}

test "quirks of up to 100 ms on each run of three keys pass at most 1 time in 200" {
  set_time_limit(240s)
  expect passes_by_times(2000, seed => quirky(seed, 100)).with_encore <= 10
}

// These two measure the leaning that the ending owns up to, so that README.md's rates stay true.

fn times_heard_lately(cues: [Cue], call: Call, memory: Size) -> Int {
  cues.last_items(memory).count(cue => cue.call == call)
}

test "guessing the call that's been heard least lately passes on this many evenings of 1,000" {
  set_time_limit(240s)
  (memory, without_encore, with_encore) = each((5, 96, 112), (6, 76, 95), (7, 968, 1000), (8, 5, 5))
  passes = passes_by_guesses(1000, (program, seed) => {
    choosing(program, seed, (at, call) => times_heard_lately(program.cues[..at], call, memory))
  })

  expect passes == Passes { without_encore, with_encore }
}

test "and so does being 60 ms slower for each time that a call has been heard lately" {
  set_time_limit(240s)
  (memory, without_encore, with_encore) = each((5, 22, 28), (6, 23, 32), (7, 205, 358), (8, 4, 4))
  passes = passes_by_times(1000, seed => {
    var steps = List<Step>(), rng = random.stream(seed, 1)
    cues = Program(seed).cues
    for at, cue in cues {
      ms = 350 + 60 * times_heard_lately(cues[..at], cue.call, memory) + rng.below(151)
      steps.push(Step { cue, first_key: cue.call, ms })
    }

    steps
  })

  expect passes == Passes { without_encore, with_encore }
}
