// The screen on which the dancing is done. Nothing here may give the secret away, so a slip is
// drawn just as an ordinary call is.
import icons { Icon }
import widgets/dialog
import ./band
import ./barn { Barn }
import ./caller { Caller, Speech }
import ./dancers { Dancers }
import ./evening
import ./pace
import ./pads { Pads }
import ./program { first_judged_round }

pub view Hall() {
  lit = match evening.line {
    :call(call) | :correction(call) => some(call)
    else => none
  }

  <div class="hall">
    <header>
      <h1>"Your Feet Already Know"</h1>
      if evening.scene is :dancing(round) {
        <p class="round">"Round {round} of {evening.dance.attempt.last_round}"</p>
        <button class="ghost icon" aria-label="Pause" on.click={evening.pause()}>
          <Icon name={icons.pause}/>
        </button>
      }
      <button
        class="ghost icon"
        aria-label={if band.is_muted { "Turn sound on" } else { "Turn sound off" }}
        on.click={band.toggle_mute()}
      >
        <Icon name={if band.is_muted { icons.volume_x } else { icons.volume_2 }}/>
      </button>
    </header>
    <Stage/>
    <Pads
      lit={lit}
      missed={evening.dance.turn.missed()}
      is_guessing={evening.line == :hiccup}
      on.press={evening.press(value)}
    />
    <footer>
      match evening.scene {
        :welcome => <Welcome/>
        :dancing(_) => <Prompt/>
        :paused(_) => <Paused/>
        :resting(round) => <Rest round={round}/>
        :offering(round) => <Offer round={round}/>
        :asking | :ending(_) => {}
      }
    </footer>
  </div>
}

view Stage() {
  live bulbs_lit = match evening.scene {
    :dancing(round) | :paused(round) => evening.dance.progress(round)
    else => 1.0
  }

  <div class="stage">
    // The scenery is a picture of its own, so that it isn't painted again for each frame of
    // dancing.
    <svg class="scenery" viewBox="-300 0 1600 560" aria-hidden="true"><Barn lit={@bulbs_lit}/></svg>
    <svg viewBox="-300 0 1600 560" role="img" aria-label="A caller and four couples in a barn">
      <Caller line={evening.line}/>
      <Dancers square={evening.square}/>
    </svg>
    <Speech line={evening.line}/>
  </div>
}

view Welcome() {
  <p>
    <strong>"When a move lights up, press it as fast as you can. "</strong>
    <span class="for-keys">"Rest four fingers on D F J K, or use the arrows. "</span>
    "Try the moves now. The dance takes about five minutes."
  </p>
  <button class="go" autofocus on.click={evening.strike_up()}>"Start the dance"</button>
}

view Prompt() {
  streak = evening.dance.streak()

  if evening.line == :hiccup {
    <p class="prompt">"A hiccup ate the call! Don't think. Just guess."</p>
  } else if streak >= 5 {
    <p class="streak"><b>"{streak}"</b>" in a row"</p>
  }
}

view Paused() {
  <p>"The dance is paused."</p>
  <button class="go" autofocus on.click={evening.strike_up()}>"Keep dancing"</button>
  <button class="ghost" on.click={await offer_to_leave()}>"Leave early"</button>
}

fn offer_to_leave() {
  rounds = if evening.dance.attempt == :first { "four" } else { "seven" }
  detail = "You'll skip to the ending, which has more to tell you if you dance all {rounds} rounds."
  if await dialog.confirm("Call it a night?", detail: detail, accept: "Leave", decline: "Stay") {
    evening.leave_the_floor()
  }
}

view Rest(round: Int) {
  is_last = round == evening.dance.attempt.last_round

  <p>
    <Recap round={round}/>
    if round + 1 == first_judged_round {
      "If Jeb gets the hiccups and loses a call, press whatever your fingers fancy."
    } else if not is_last {
      "Can you go quicker?"
    }
  </p>
  if not is_last {
    <button class="go" autofocus on.click={evening.strike_up()}>"Start round {round + 1}"</button>
  } else {
    <button class="go" autofocus on.click={evening.leave_the_floor()}>"Hear him out"</button>
  }
}

view Offer(round: Int) {
  <p><Recap round={round}/></p>
  <button class="go" autofocus on.click={evening.take_the_encore()}>"Dance the encore"</button>
  <button class="ghost" on.click={evening.leave_the_floor()}>"Hear him out"</button>
}

view Recap(round: Int) {
  heard = evening.dance.steps.filter(step => step.cue.round == round and step.cue.kind != :hiccup)

  <strong>
    "Round {round}: {heard.count(step => step.is_right())} of {heard.size} right first time"
    if pace.median(heard.filter_map(step => step.ms)) is some(ms) { ", typically in {ms} ms" }
    ". "
  </strong>
}
