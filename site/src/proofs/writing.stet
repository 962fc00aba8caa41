part of program

spec fn visits(cues: [Cue], place: Int) -> Int { cues.count(cue => cue.place == place) }

// The caller leaves each place as often as he comes to it, except for where he starts and stops.
proof fn leaves_as_often_as_he_comes(pattern: Pattern, start: Place, cues: [Cue], place: Place) {
  require is_walk(pattern, start, cues)
  claim visits(cues, next_place(place)) - slips_from(cues, twin(place)) + slips_from(cues, place)
    == visits(cues, place) + Int(start == place) - Int(place_after(start, cues) == place)

  if cues.size > 0 {
    leaves_as_often_as_he_comes(pattern, start, cues[..cues.size - 1], place)
  }
}

proof fn calls_are_visits(pattern: Pattern, start: Place, cues: [Cue]) {
  require is_walk(pattern, start, cues)
  claim times_called(cues, pattern.call_at(0)) == visits(cues, 0) + visits(cues, 6)
  claim times_called(cues, pattern.call_at(1)) == visits(cues, 1) + visits(cues, 4)
  claim times_called(cues, pattern.call_at(2)) == visits(cues, 2) + visits(cues, 7)
  claim times_called(cues, pattern.call_at(3)) == visits(cues, 3) + visits(cues, 5)
  claim cues.size
    == visits(cues, 0)
      + visits(cues, 1)
      + visits(cues, 2)
      + visits(cues, 3)
      + visits(cues, 4)
      + visits(cues, 5)
      + visits(cues, 6)
      + visits(cues, 7)

  if cues.size > 0 { calls_are_visits(pattern, start, cues[..cues.size - 1]) }
}

proof fn whole_laps_are_even(pattern: Pattern, start: Place, cues: [Cue]) {
  require is_walk(pattern, start, cues) and cues.size % place_count == 0
  require every origin in 0..place_count { slips_from(cues, origin) == 1 }
  claim every call: Call { times_called(cues, call) * 4 == cues.size }

  calls_are_visits(pattern, start, cues)
  leaves_as_often_as_he_comes(pattern, start, cues, 0)
  leaves_as_often_as_he_comes(pattern, start, cues, 1)
  leaves_as_often_as_he_comes(pattern, start, cues, 2)
  leaves_as_often_as_he_comes(pattern, start, cues, 3)
  leaves_as_often_as_he_comes(pattern, start, cues, 4)
  leaves_as_often_as_he_comes(pattern, start, cues, 5)
  leaves_as_often_as_he_comes(pattern, start, cues, 6)

  // Ending anywhere else would leave part of a lap over.
  prove place_after(start, cues) == start
}

proof fn part_of_a_round_is_close(pattern: Pattern, start: Place, round: [Cue], heard: Int) {
  require is_walk(pattern, start, round) and 0 <= heard <= round.size
  require every origin in 0..place_count { slips_from(round, origin) == 1 }
  claim is_within(round[..heard], 6)

  cues = round[..heard]
  prove every origin in 0..place_count { 0 <= slips_from(cues, origin) <= 1 }
  calls_are_visits(pattern, start, cues)
  leaves_as_often_as_he_comes(pattern, start, cues, 0)
  leaves_as_often_as_he_comes(pattern, start, cues, 1)
  leaves_as_often_as_he_comes(pattern, start, cues, 2)

  // This ties the first half of the ring to the second.
  leaves_as_often_as_he_comes(pattern, start, cues, 3)
  leaves_as_often_as_he_comes(pattern, start, cues, 4)
  leaves_as_often_as_he_comes(pattern, start, cues, 5)
  leaves_as_often_as_he_comes(pattern, start, cues, 6)
}

// Whether the cues are all the rounds before `next`, and each of those is fair.
spec fn is_fair_before(cues: [Cue], next: Int) -> Bool {
  (every cue in cues { 1 <= cue.round < next })
    and (every later in 0..cues.size {
      every earlier in 0..later { cues[earlier].round <= cues[later].round }
    })
    and (every round in 1..next { is_fair_round(cues.filter(cue => cue.round == round), round) })
    and is_within(cues, 0)
    and stays_close(cues)
}

proof fn fair_rounds_join(cues: [Cue], written: [Cue], next: Int) {
  require next >= 1 and is_fair_before(cues, next)
  require is_fair_round(written, next) and stays_close(written)
  require every cue in written { cue.round == next }
  claim is_fair_before(cues + written, next + 1)

  both = cues + written
  prove every round in 1..next {
    identical(both.filter(cue => cue.round == round), cues.filter(cue => cue.round == round))
  }

  prove every heard in 0..=both.size { is_within(both[..heard], 6) } by {
    if heard > cues.size { prove is_within(written[..heard - cues.size], 6) }
  }
}

proof fn only_a_slip_breaks_a_rule(pattern: Pattern, first: Cue, second: Cue, next: Cue) {
  require second.origin() == first.place and next.origin() == second.place
  require first.call == pattern.call_at(first.place)
    and second.call == pattern.call_at(second.place)
  require next.call == pattern.call_at(next.place)
  claim pattern.allows(first.call, second.call, next.call) == (next.kind != :slip)

  prove pattern.rule_at(second.place).first == first.call
}
