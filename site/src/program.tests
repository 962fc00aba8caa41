// This reads the rules from the calls alone, as a person with a notebook would.
test "two calls always give the next, except at a slip" (seed: Int) {
  cues = Program(seed).cues
  var seen = Map<(Call, Call), Call>()
  for i in 2..cues.size {
    if cues[i].kind == :slip { continue }
    expect seen.get_or_insert((cues[i - 2].call, cues[i - 1].call), cues[i].call) == cues[i].call
  }

  expect seen.size == 8
  for i in 2..cues.size {
    if cues[i].kind != :slip { continue }
    expected = seen.get((cues[i - 2].call, cues[i - 1].call)) else panic("no rule applied")
    expect cues[i].call != expected and cues[i].call != cues[i - 1].call
  }
}

test "every round has each call equally often" (seed: Int) {
  for round in Program(seed).cues.chunks_by(cue => cue.round) {
    for call in Call.all {
      expect round.count(cue => cue.call == call) * 4 == round.size
    }
  }
}

test "each rule has one slip a round, and each round after the warm-up has eight hiccups" (
  seed: Int,
) {
  rounds = Program(seed).cues.chunks_by(cue => cue.round).map(round => round.list())
  expect rounds.map(round => round[0].round) == [1, 2, 3, 4, 5, 6, 7]
  for i, round in rounds {
    slips = round.filter(cue => cue.kind == :slip).map(cue => cue.origin())
    expect slips.sorted() == places
    expect round.count(cue => cue.kind == :hiccup) == if i == 0 { 0 } else { 8 }
  }

  expect hiccup_count(:first) == 24 and hiccup_count(:second) == 48
}

test "two ordinary calls of the same round come before each surprise" (seed: Int) {
  cues = Program(seed).cues
  for i, cue in cues {
    if cue.kind == :ordinary { continue }
    expect cues[i - 2..i].all(earlier => earlier.kind == :ordinary and earlier.round == cue.round)
  }
}

test "an evening is some 315 calls, an encore some 250, and the pattern is any of the twenty" {
  programs = List.filled_by(300, seed => Program(seed))
  expect programs.all(program => 250 <= program.cues.count(cue => cue.round <= 4) <= 370)
  expect programs.all(program => 190 <= program.cues.count(cue => cue.round > 4) <= 290)
  expect pattern.all().all(secret => programs.any(program => program.pattern == secret))
}

test "any hiccups can be asked, even each just behind the last, or all of one rule" (
  seed: Int,
  first: Place,
  stride: Place,
) {
  var rng = random.new(seed)
  asked = List.filled_by(48, at => Place((first + at * stride) % 8))
  cues = write_evening(pattern.all()[0], asked, edit rng).cues
  expect cues.filter(cue => cue.kind == :hiccup).map(cue => cue.origin()) == asked
  for round in cues.chunks_by(cue => cue.round) { expect round.size <= 25 * 8 }
}

test "every rule is as likely as another at each of an evening's hiccups" {
  var counts = Map<(Int, Int), Int>()
  for seed in 0..4000 {
    for at, cue in Program(seed).cues.filter(it => it.kind == :hiccup) {
      counts.get_or_insert((at, cue.origin()), 0) += 1
    }
  }

  // Luck strays from the 500 by about 21.
  expect counts.size == 48 * 8 and counts.all((_, count) => 410 <= count <= 590)
}
