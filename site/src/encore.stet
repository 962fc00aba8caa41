// Decides who gets a second try.
import ./dance { Dance }
import ./findings { Belief, Findings }
import ./guesses
import ./times

pub fn is_offered(dance: Dance) -> Bool {
  // It's offered once, after the whole of round 4, and never to someone who has left the floor.
  claim if result { dance.attempt == :first and not dance.has_left }
  claim if result {
    every cue in dance.program.cues[dance.steps.size..] { cue.round > 4 }
  }

  dance.can_be_extended()
    and not guesses.score(dance.program.pattern, dance.steps, :first).is_clear()
    and not times.score(dance.steps, :first).is_clear()
}

pub fn accept(edit dance: Dance) {
  claim if is_offered(old dance) returns was_offered {
    if was_offered { dance.attempt == :second } else { identical(dance, old dance) }
  }

  claim dance.program == old dance.program and dance.steps == old dance.steps

  if is_offered(dance) { dance.extend() }
}

// So nobody stakes a win on the stricter bar, and nobody who fell short goes without the offer.
pub proof fn it_is_offered_to_just_those_who_fell_short(dance: Dance, belief: Belief) {
  require dance.attempt == :first and not dance.has_left
  require every cue in dance.program.cues[dance.steps.size..] { cue.round > 4 }
  claim if Findings(dance, belief) returns findings {
    is_offered(dance) == (findings.verdict() == :unproven)
  }
}
