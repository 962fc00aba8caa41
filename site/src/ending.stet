// The last screen, which gives the secret away and weighs the evidence.
import ./attempts { Attempt, odds_for_a_score, odds_for_an_evening }
import ./beliefs { Beliefs }
import ./caller { Caller }
import ./findings { Findings }
import ./program { first_judged_round, round_count }
import ./record { Record }
import ./secret { Secret }
import ./witnesses { Guesses, Times }
import ./wording

pub view Ending(findings: Findings, on.again) {
  <article class="ending">
    <header>
      <svg viewBox="220 80 230 255" aria-hidden="true"><Caller line={:chatter("")}/></svg>
      <div>
        <p class="eyebrow">"Jeb was following a secret pattern"</p>
        <h1 tabindex="-1" autofocus>{wording.headline(findings.verdict())}</h1>
        <p class="summary">{wording.summary(findings)}</p>
      </div>
    </header>
    <Secret secret={findings.pattern}/>
    <div class="pair"><Guesses findings={findings}/><Times findings={findings}/></div>
    <Beliefs findings={findings}/>
    if not findings.steps.is_empty() { <Record findings={findings}/> }
    <footer>
      <button class="go" on.click={on.again()}>"Dance again"</button>
      <p>"Jeb will pick another pattern, but this time you'll be watching for it."</p>
    </footer>
    <SmallPrint/>
  </article>
}

view SmallPrint() {
  <aside>
    <p>
      <strong>"How we judge. "</strong>
      "There are two tries. In the first four rounds, a score beats luck only if luck would reach "
      "it on at most 1 night in {Attempt.first.long_odds}. If you finish them and neither score "
      "does, Jeb offers an encore. Once you take it, each score covers rounds "
      "{first_judged_round} to {round_count} together, and needs 1 night in "
      "{Attempt.second.long_odds.with_commas()}. The two tries add up to 1 night in "
      "{odds_for_a_score}. There are two scores, so luck passes for learning on at most 1 night "
      "in {odds_for_an_evening}. That allows "
      "for practice, tiring and most habits. But if you came with a way of guessing, or a knack for "
      "certain runs of keys, that happens to fit most of his rules, we can't tell that from "
      "learning. Another exception is expecting the calls he'd used least lately, which can pass "
      "far more often than 1 night in {odds_for_an_evening}, by guesses or by times. Falling short "
      "doesn't show that you learned nothing, since one short evening can hide a small effect."
    </p>
    <p>
      <strong>"Where it comes from. "</strong>
      "This is a barn-dance version of the serial reaction time task, which Mary Jo Nissen and Peter "
      "Bullemer described in 1987. In their study, even people with amnesia got quicker at a "
      "repeating sequence that they didn't know was there."
    </p>
  </aside>
}
