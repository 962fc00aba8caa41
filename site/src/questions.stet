// Asks what the player believes, before anything is given away.
import ./calls { Call }
import ./findings { Belief, Impression }
import ./marks { Chip, Mark }
import ./pattern { Pattern, Place, Rule }

// Neighboring rules overlap, so in the ring's order each question would answer the one before it.
const question_order: List<Place> = [0, 3, 6, 1, 4, 7, 2, 5]

pub view Questions(secret: Pattern, on.finish: Belief) {
  var impression: Impression? = none
  var named = Map<Place, Call>()
  var answered = 0

  fn answer(call: Call?) {
    place = question_order.get(@answered) else return
    if call is some(chosen) { @named[place] = chosen } else { _ = @named.swap_remove(place) }
    @answered += 1
    if @answered == question_order.size and @impression is some(impression) {
      on.finish(Belief { impression, named: @named })
    }
  }

  <div class="questions">
    if @impression is none {
      <AskImpression on.answer={@impression = value}/>
    } else if question_order.get(@answered) is some(place) {
      <AskRule
        key={place}
        number={@answered + 1}
        rule={secret.rule_at(place)}
        on.answer={answer(value)}
      >
        // The first answer can't be changed, since the questions after it hint at a pattern.
        <button class="ghost" disabled={@answered == 0} on.click={@answered -= 1}>"Back"</button>
      </AskRule>
    }
  </div>
}

view AskImpression(on.answer: Impression) {
  <section class="sheet light">
    <p class="eyebrow">"Before you go"</p>
    <h1 tabindex="-1" autofocus>"What did you make of the order of Jeb's calls?"</h1>
    <div class="impressions">
      for impression in Impression.all {
        <button on.click={on.answer(impression)}>{impression.answer}</button>
      }
    </div>
  </section>
}

view AskRule(number: Int, rule: Rule, children: view(), on.answer: Call?) {
  <section class="sheet light">
    <p class="eyebrow">"Question {number} of {question_order.size}"</p>
    <h1 tabindex="-1" autofocus>
      "Say he calls " <Chip call={rule.first}/> " and then " <Chip call={rule.second}/>
      ". What comes next?"
    </h1>
    <p class="muted">
      "Use your head this time, and keep your fingers still. It's fine not to know."
    </p>
    <div class="choices">
      for call in Call.all if call != rule.second {
        <button class="call-{call.name}" on.click={on.answer(call)}>
          <Mark call={call}/>{call.label}
        </button>
      }
    </div>
    <div class="row">
      children()
      <button class="end" on.click={on.answer(none)}>"No idea"</button>
    </div>
  </section>
}
