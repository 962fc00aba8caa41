// Sets out the guesses and the times, each beside what luck would do.
import ./attempts { Attempt }
import ./charts { LuckChart, PaceChart, RoundPace }
import ./dance { Step }
import ./findings { Findings }
import ./pace { Pace }
import ./program { first_judged_round, hiccup_count, round_count }
import ./races
import ./score { Score }
import ./times
import ./wording

pub view Guesses(findings: Findings) {
  score = findings.guesses
  hiccups = hiccup_count(score.attempt)
  has_habit = score.is_bar_raised()

  <section class="sheet light witness guesses">
    <Heading title="Your blind guesses" score={score}/>
    if score.out_of == 0 {
      <p>"You left before guessing at a hiccup."</p>
    } else {
      <h2>"{score.points} of {score.out_of} hiccups guessed right"</h2>
      <Tally hiccups={findings.steps.filter(step => step.is_guess())}/>
      <p>
        "He never gave a call twice running, which left one chance in three. "
        if has_habit {
          "You often gave the same guess after the same two calls. One lucky habit can score "
          "{wording.in_words(findings.most_asked())} times, so the bar is higher. "
          {wording.odds(score)}
        } else if score.out_of == hiccups {
          {wording.odds(score)}
        } else {
          "You left early, and the bar is still that of all {hiccups} hiccups."
        }
        <Caveat score={score}/>
      </p>
      <LuckChart
        score={score}
        luck={score.stricter_luck()}
        unit="right guesses of {if has_habit { score.out_of } else { hiccups }}"
      />
    }
    if findings.first_try is some(stood) {
      <FirstTry>"you had {stood.guesses.points} of {stood.guesses.out_of}."</FirstTry>
    }
  </section>
}

pub view Times(findings: Findings) {
  score = findings.times

  <section class="sheet light witness times">
    <Heading title="Your reaction times" score={score}/>
    if findings.pace is some(pace) {
      <h2>{wording.slip_cost(pace)}</h2>
      <PaceChart rounds={paces_by_round(findings.steps)}/>
      <p>
        "After the warm-up, we raced slips against ordinary calls that took the same two keys. To "
        "allow for practice and tiring, the slip came first in half of the races. "
        "You were over {times.dead_heat_ms} ms slower on the slip in {score.points} of {score.out_of.with_noun("race", "races")}. "
        {wording.odds(score)}
        " Those odds and the bar also allow for being quick on whichever call he'd gone longest without."
        <Caveat score={score}/>
      </p>
      <LuckChart score={score} luck={score.blind_luck} unit="lost races"/>
    } else {
      <p>"{wording.why_no_times(findings)}"</p>
    }
    if findings.first_try is some(stood) {
      <FirstTry>
        if stood.times.out_of == 0 {
          "there had been no races."
        } else {
          "you were over {times.dead_heat_ms} ms slower on the slip in "
          "{stood.times.points} of {stood.times.out_of} races."
        }
      </FirstTry>
    }
  </section>
}

view Caveat(score: Score) {
  if score.is_clear() {
    <span class="caveat">
      "Expecting the calls he'd used least lately can also score well, and we can't tell that from "
      "learning."
    </span>
  }
}

view FirstTry(children: view()) {
  <p class="first-try">
    "After four rounds, " children()
    " The second try has a stricter bar: 1 night in {Attempt.second.long_odds.with_commas()}, where "
    "the first had 1 in {Attempt.first.long_odds}."
  </p>
}

fn paces_by_round(steps: [Step]) -> List<RoundPace> {
  var rounds = List<RoundPace>()
  for round in 1..=round_count {
    pace = Pace.of(steps, races.of_round(steps, round)) else continue
    label = if round < first_judged_round { "Warm-up" } else { "Round {round}" }
    rounds.push(RoundPace { round, label, pace })
  }

  rounds
}

view Heading(title: Str, score: Score) {
  <div class="row">
    <p class="eyebrow">{title}</p>
    <p class="stamp end" class.clear={score.is_clear()}>
      if score.is_clear() { "Beats luck" } else { "Could be luck" }
    </p>
  </div>
}

// A token for each hiccup, in the order that they came.
pub view Tally(hiccups: [Step]) {
  <span class="tally">
    for i, step in hiccups key i {
      <span
        class.right={step.is_right()}
        role="img"
        aria-label={if step.is_right() { "right" } else { "wrong" }}
      >
        if step.is_right() { "✓" } else { "×" }
      </span>
    }
  </span>
}
