// Sends made-up players through whole evenings, and counts how many are told that they learned.
// README.md gives the counts.
import random
import ./attempts { Attempt }
import ./calls { Call }
import ./dance { Step }
import ./guesses
import ./made_up { Drift, blind_guess, human, overdue_call, times_heard_lately }
import ./pattern { Pattern }
import ./program { Kind, Program }
import ./times

// What a player is judged by. With a best exit, they leave the encore after whichever guess or slip
// would pass them.
type Judge = guesses | times | either | guesses_at_best_exit | times_at_best_exit

fn Judge.passes(self, secret: Pattern, evening: [Step], attempt: Attempt) -> Bool {
  steps = evening[..evening.partition_point(step => step.cue.round <= attempt.last_round)]
  match (self, attempt) {
    (:guesses, _) | (:guesses_at_best_exit, :first) =>
      guesses.score(secret, steps, attempt).is_clear()
    (:times, _) | (:times_at_best_exit, :first) => times.score(steps, attempt).is_clear()
    (:either, _) =>
      Judge.guesses.passes(secret, steps, attempt) or Judge.times.passes(secret, steps, attempt)
    (:guesses_at_best_exit, :second) => {
      exits = [steps.count(step => step.cue.round <= 4)] + encore_exits(steps, :hiccup)
      exits.any(exit => Judge.guesses.passes(secret, steps[..exit], attempt))
    }
    (:times_at_best_exit, :second) =>
      encore_exits(steps, :slip).any(exit => Judge.times.passes(secret, steps[..exit], attempt))
  }
}

// Returns how many steps have been danced just after each of the encore's calls of this kind.
fn encore_exits(steps: [Step], kind: Kind) -> List<Size> {
  List
    .filled_by(steps.size, at => at)
    .filter(at => steps[at].cue.kind == kind and steps[at].cue.round > 4)
    .map(at => Size(at + 1))
}

fn Judge.passes_either_try(self, secret: Pattern, evening: [Step]) -> Bool {
  Attempt.all.any(attempt => @passes(secret, evening, attempt))
}

// How many players pass without an encore, and how many if they take it whenever it's offered.
data Passes { without_encore: Int = 0, with_encore: Int = 0 }

// Each player has a seed of their own, and the evening that it writes.
fn count_passes(players: Int, judge: Judge, play: fn(Program, Int) -> List<Step>) -> Passes {
  var passes = Passes {}
  for seed in 0..players {
    program = Program(seed)
    steps = play(program, seed)
    is_first_enough = judge.passes(program.pattern, steps, :first)
    if is_first_enough { passes.without_encore += 1 }
    if is_first_enough or judge.passes(program.pattern, steps, :second) { passes.with_encore += 1 }
  }

  passes
}

// The players in these tests have learned.

test "a player who is far slower at every slip has learned" (seed: Int, attempt: Attempt) {
  program = Program(seed)
  expect Judge.times.passes(program.pattern, made_up.slowed_by_slips(program, seed, 6000), attempt)
}

test "most players who lose 60 ms at a slip are found out" {
  set_time_limit(240s)
  found = count_passes(1000, :either, (program, seed) => made_up.slowed_by_slips(program, seed, 60))
  expect found.without_encore > 500 and found.with_encore >= 800
}

test "at least 85% of the players who lose 80 ms at a slip are found out" {
  set_time_limit(240s)
  found = count_passes(1000, :either, (program, seed) => made_up.slowed_by_slips(program, seed, 80))
  expect found.without_encore >= 850 and found.with_encore >= 980
}

test "a player who guesses every hiccup has learned" (seed: Int, attempt: Attempt) {
  program = Program(seed)
  expect Judge.guesses.passes(program.pattern, human(program, seed, (_, right) => right), attempt)
}

// About 1 draw in 1,400 asks five rules or fewer, which one lucky habit in 243 would fit.
test "no evening asks so few rules that a player who guesses every hiccup falls short" {
  set_time_limit(240s)
  for seed in 0..10_000 {
    program = Program(seed)
    steps = made_up.guessing(program, at => program.cues[at].call)
    for attempt in Attempt.all { expect Judge.guesses.passes(program.pattern, steps, attempt) }
  }
}

test "players who know half of the answers, or three in four, are found out by their guesses" {
  set_time_limit(240s)
  (known_of_four, without_encore, with_encore) = each((2, 400, 600), (3, 850, 970))
  var rng = random.new(7)
  found = count_passes(1000, :guesses, (program, seed) => {
    human(program, seed, (heard, right) => {
      blind = blind_guess(heard, edit rng)
      if rng.below(4) < known_of_four { right } else { blind }
    })
  })

  expect found.without_encore >= without_encore and found.with_encore >= with_encore
}

// The players in these tests have learned nothing, and luck's share of the odds holds for them.

test "at most 1 in 100 players who learn nothing is told otherwise" {
  set_time_limit(240s)
  var rng = random.new(7)
  fooled = count_passes(2000, :either, (program, seed) => {
    human(program, seed, (heard, _) => blind_guess(heard, edit rng))
  })

  expect fooled.with_encore <= 20
}

test "no habit of guessing by the last call passes" (seed: Int, habit: [Call; 4]) {
  program = Program(seed)
  steps = human(program, seed, (heard, _) => habit[Int(heard[heard.size - 1])])
  expect not Judge.guesses.passes_either_try(program.pattern, steps)
}

test "guessing the overdue call, going back, or carrying on across the keys never passes" (
  seed: Int,
) {
  program = Program(seed)
  overdue = human(program, seed, (heard, _) => overdue_call(heard))
  back = human(program, seed, (heard, _) => heard[heard.size - 2])
  onward = human(program, seed, (heard, _) => {
    Call.all[(2 * Int(heard[heard.size - 1]) - Int(heard[heard.size - 2])).floor_mod(4)]
  })

  for steps in [overdue, back, onward] {
    expect not Judge.guesses.passes_either_try(program.pattern, steps)
  }
}

test "of all 6,561 habits that go by the last two calls, just the luckiest 1 in 250 pass at first" {
  set_time_limit(240s)
  program = Program(each(1, 2))
  habits =
    List.filled_by(6561, habit => made_up.going_by_rule(program, rule => habit / 3.pow(rule) % 3))
  points = habits.map(steps => steps[..24].count(step => step.is_right()))
  reaching = List.filled_by(25, score => points.count(it => it >= score))
  var passed = 0
  for habit, steps in habits {
    is_clear = Judge.guesses.passes(program.pattern, steps, :first)
    expect is_clear == (points[habit] >= 15 and reaching[points[habit]] * 250 <= 6561)
    if is_clear or Judge.guesses_at_best_exit.passes(program.pattern, steps, :second) {
      passed += 1
      expect Set.of(steps.filter(step => step.is_right()).map(step => step.cue.place)).size >= 6
    }
  }

  expect passed * 200 <= 6561
}

test "a habit that's kept to only some of the time passes at most 1 time in 200" {
  set_time_limit(240s)
  percent = each(25, 50, 75)
  fooled = count_passes(4000, :guesses, (program, seed) => made_up.habitual(program, seed, percent))
  expect fooled.with_encore <= 20
}

test "leaving the encore after lucky guesses passes at most 1 time in 200, with both tries" {
  set_time_limit(240s)
  percent = each(0, 25, 50, 75)
  fooled = count_passes(4000, :guesses_at_best_exit, (program, seed) => {
    made_up.habitual(program, seed, percent)
  })

  expect fooled.with_encore <= 20
}

type Due = longest_ago | least_often | any_but_the_last

test "guessing the call that's due to be a hiccup's answer passes at most 1 time in 200" {
  set_time_limit(240s)
  due = each(Due.all)
  fooled = count_passes(10_000, :guesses, (program, seed) => {
    made_up.remembering(program, seed, (answers, call) => match due {
      :longest_ago => answers.find_last(call) else -1
      :least_often => answers.count(answer => answer == call)
      :any_but_the_last => Int(answers.last() == call)
    })
  })

  expect fooled.with_encore <= 50
}

// The dice take each guess to be one in three. Here a player is drawn to a call, or put off it, by
// a weight for each time that it was an answer. The last weight covers all the older answers.
test "however earlier answers are weighed, they're right one time in three" (weights: [i8; 9]) {
  set_time_limit(240s)
  var right = 0
  for seed in 0..250 {
    steps = made_up.remembering(Program(seed), seed, (answers, call) => {
      var rank = 0
      for at, answer in answers {
        if answer == call { rank += weights[min(answers.size - 1 - at, 8)] }
      }

      rank
    })

    right += steps.count(step => step.is_right())
  }

  // A third of the 12,000 is 4,000, and luck strays from that by about 50.
  expect 3750 <= right <= 4250
}

test "a change of pace within each round passes for learning at most 1 time in 200" {
  set_time_limit(240s)
  drift = each(Drift.all)
  fooled = count_passes(1000, :times, (program, seed) => made_up.drifting(program, seed, drift))
  expect fooled.with_encore <= 5
}

test "being slow for a while after each hiccup passes for learning at most 1 time in 200" {
  set_time_limit(240s)
  expect count_passes(1000, :times, made_up.startled).with_encore <= 5
}

test "any gain on the overdue call, with steady hands or shaky, passes at most 1 time in 200" {
  set_time_limit(240s)
  pairs = [-100, 25, 100, 400].flat_map(gain => [(gain, 30), (gain, 200)])
  (gain, noise) = each(pairs + [(80, 150)])
  fooled =
    count_passes(1000, :times, (program, seed) => made_up.expectant(program, seed, gain, noise))
  expect fooled.with_encore <= 5
}

// Noise this large leaves no dead heats, which would count for luck.
test "leaving the encore after a slow slip passes at most 1 time in 200, with both tries" {
  set_time_limit(240s)
  fooled = count_passes(1000, :times_at_best_exit, (program, seed) => {
    made_up.expectant(program, seed, 2000, 3000)
  })

  expect fooled.with_encore <= 5
}

// These tests measure the three exceptions that the ending states: a way of guessing that fits the
// rules, a knack for runs of keys, and expecting the calls that Jeb has used least lately.

test "a habit that nearly fits two of the twenty rings passes on just those" {
  // Each is a pair of keys, and the key that's guessed after it.
  habit = "DFK DJF DKD FDK FJK FKJ JDK JFJ JKF KDF KFD KJF".split(' ').list()
  var passed = Set<Pattern>()
  for seed in 0..300 {
    program = Program(seed)
    steps = human(program, seed, (heard, _) => {
      pair = heard.last_items(2).map(call => Text(call.letter)).join("")
      Call.all.first_where(call => habit.any(it => it == "{pair}{call.letter}"))
        else panic("it has every pair")
    })

    if Judge.guesses.passes_either_try(program.pattern, steps) { passed.add(program.pattern) }
  }

  expect passed.size == 2
}

test "quirks of up to 100 ms on each run of three keys pass at most 1 time in 200" {
  set_time_limit(240s)
  fooled = count_passes(2000, :times, (program, seed) => made_up.quirky(program, seed, 100))
  expect fooled.with_encore <= 10
}

test "guessing the call that's been heard least lately passes as often as README.md says" {
  set_time_limit(240s)
  (memory, without_encore, with_encore) = each((5, 96, 112), (6, 76, 95), (7, 968, 1000), (8, 5, 5))
  passes = count_passes(1000, :guesses, (program, seed) => {
    made_up.choosing(program, seed, (heard, call) => times_heard_lately(heard, call, memory))
  })

  expect passes == Passes { without_encore, with_encore }
}

test "being 60 ms slower for each recent hearing of a call passes as often as README.md says" {
  set_time_limit(240s)
  (memory, without_encore, with_encore) = each((5, 22, 28), (6, 23, 32), (7, 205, 358), (8, 4, 4))
  passes = count_passes(1000, :times, (program, seed) => {
    made_up.paced(program, seed, 150, (heard, cue) => {
      350 + 60 * times_heard_lately(heard, cue.call, memory)
    })
  })

  expect passes == Passes { without_encore, with_encore }
}

test "being 60 ms quicker for each call since this one was heard passes as often as README.md says" {
  set_time_limit(240s)
  passes = count_passes(4000, :times, (program, seed) => {
    made_up.paced(program, seed, 150, (heard, cue) => {
      2000 - 60 * (heard.size - 1 - (heard.find_last(cue.call) else -1))
    })
  })

  expect passes == Passes { without_encore: 31, with_encore: 50 }
}
