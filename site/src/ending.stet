// The last screen, which gives the secret away and weighs the evidence.
import ./beliefs { Beliefs }
import ./caller { Caller }
import ./findings { Findings }
import ./record { Record }
import ./secret { Secret }
import ./witnesses { Guesses, Times }
import ./wording

pub view Ending(findings: Findings, on.again) {
  <article class="ending">
    <header>
      <svg viewBox="220 80 230 255" aria-hidden="true"><Caller line={:chatter("")}/></svg>
      <div>
        <p class="eyebrow">"Jeb was following a secret pattern"</p>
        <h1 tabindex="-1" autofocus>{wording.headline(findings.verdict())}</h1>
        <p class="summary">{wording.summary(findings)}</p>
      </div>
    </header>
    <Secret secret={findings.pattern}/>
    <div class="pair"><Guesses findings={findings}/><Times findings={findings}/></div>
    <Beliefs findings={findings}/>
    if not findings.steps.is_empty() { <Record findings={findings}/> }
    <footer>
      <button class="go" on.click={on.again()}>"Dance again"</button>
      <p>"Jeb will pick another pattern, but this time you'll be watching for it."</p>
    </footer>
  </article>
}
