fn due(dance: Dance) -> Cue { dance.cue() else panic("the evening is over") }

fn wrong_keys(dance: Dance) -> List<Call> { Call.all.filter(call => call != due(dance).call) }

fn dance_to_hiccup() -> Dance {
  var dance = Dance(Program(1))
  while due(dance).kind != :hiccup { _ = dance.press(due(dance).call, 400) }
  dance
}

test "a call waits for its key, and the first stumble is recorded" {
  var dance = Dance(Program(1))
  cue = due(dance)
  wrong = wrong_keys(dance)
  expect not dance.press(wrong[0], 300).is_right() and not dance.press(wrong[1], 500).is_right()
  expect dance.steps.is_empty()
  expect dance.press(cue.call, 900).is_right()
  expect dance.steps == [Step { cue, first_key: wrong[0], ms: 900 }]
}

test "a right key within 80 ms forgives a wrong one, whether or not the timer is late" {
  gap = each(0, 10, 80, 81, 5000)
  var dance = Dance(Program(1))
  cue = due(dance)
  wrong = wrong_keys(dance)[0]
  expect not dance.press(wrong, 400).is_right() and dance.press(cue.call, 400 + gap).is_right()
  expect dance.steps
    == [Step { cue, first_key: if gap <= 80 { cue.call } else { wrong }, ms: 400 + gap }]
}

type Event = right_key_too_late | wrong_key | timer | pause

test "whatever ends a doubt is its one stumble, and the timer or a pause then adds none" (
  first: Event,
) {
  var dance = Dance(Program(1))
  (call, wrong) = (due(dance).call, wrong_keys(dance)[0])
  expect dance.press(wrong, 400) == :doubt
  outcome = match first {
    :right_key_too_late => dance.press(call, 481)
    :wrong_key => dance.press(wrong, 410)
    :timer => dance.end_doubt()
    :pause => dance.pause()
  }

  expect outcome.is_stumble()
  expect dance.end_doubt() == :nothing and dance.pause() == :nothing
  if dance.steps.is_empty() { expect dance.press(call, 420) == :right(call) }
  expect dance.steps.map(step => step.first_key) == [wrong]
}

test "a hiccup hides its call until a guess has been made" {
  var dance = dance_to_hiccup()
  expect dance.audible_call() is none
  _ = dance.press(wrong_keys(dance)[0], 700)
  expect dance.audible_call() == due(dance).call
}

test "a pause leaves just that one call untimed" {
  var dance = Dance(Program(1))
  _ = dance.pause()
  _ = dance.press(due(dance).call, 9000)
  _ = dance.press(due(dance).call, 350)
  expect dance.steps.map(step => step.ms) == [none, 350]
}

test "a stumble ends a streak, and a wrong guess doesn't" {
  var dance = dance_to_hiccup()
  before = dance.steps.size
  _ = dance.press(wrong_keys(dance)[0], 700)
  expect dance.streak() == before
  _ = dance.press(due(dance).call, 900)
  expect dance.streak() == before
  _ = dance.press(wrong_keys(dance)[0], 300)
  expect dance.streak() == before
  _ = dance.end_doubt()
  expect dance.streak() == 0
  _ = dance.press(due(dance).call, 600)
  _ = dance.press(due(dance).call, 400)
  expect dance.streak() == 1
}

test "keys do nothing once the evening is over" {
  var dance = Dance(Program(1))
  while dance.cue() is some(cue) { _ = dance.press(cue.call, 400) }
  expect dance.progress(4) == 1.0
  for key in Call.all { expect not dance.press(key, 400).is_right() }
  expect dance.steps.size == dance.program.cues.count(cue => cue.round <= 4)
    and dance.turn.wrong_key() is none
}

test "the encore goes on from where the four rounds stopped, and there's only one" (seed: Int) {
  var dance = Dance(Program(seed))
  while dance.cue() is some(cue) {
    expect not dance.can_be_extended()
    _ = dance.press(cue.call, 400)
  }

  last = copy dance.steps[dance.steps.size - 1].cue
  dance.extend()
  expect last.round == 4 and due(dance).round == 5 and due(dance).origin() == last.place
  while dance.cue() is some(cue) { _ = dance.press(cue.call, 400) }
  expect dance.steps.map(step => step.cue) == dance.program.cues and not dance.can_be_extended()
}

test "someone who leaves on the last call of round 4 can't go on, though it's on the record" {
  var dance = Dance(Program(1))
  for _ in 1..dance.program.cues.count(cue => cue.round <= 4) {
    _ = dance.press(due(dance).call, 400)
  }

  dance.call()
  dance.leave()
  expect dance.cue() is none and not dance.can_be_extended()
}
