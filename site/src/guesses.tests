import ./program { Program }

test "no guesses are no evidence" { expect not score(Program(1).pattern, [], :first).is_clear() }

test "fourteen right guesses aren't enough, even with no wrong ones" {
  program = Program(1)
  hiccups = program.cues.filter(cue => cue.kind == :hiccup)
  steps = hiccups.map(cue => Step { cue, first_key: cue.call, ms: 500 })
  expect not score(program.pattern, steps[..14], :first).is_clear()
  expect score(program.pattern, steps[..15], :first).is_clear()
}
