// The screen on which the dancing is done.
import ./barn { Barn }
import ./caller { Caller, Speech }
import ./dancers { Dancers }
import ./evening
import ./pads { Pads }

pub view Hall() {
  lit = if evening.line is :call(call) { some(call) } else { none }

  <div class="hall">
    <header>
      <h1>"Your Feet Already Know"</h1>
    </header>
    <div class="stage">
      <svg
        viewBox="-300 0 1600 560"
        preserveAspectRatio="xMidYMid slice"
        role="img"
        aria-label="A caller on a hay bale, and four couples on a barn floor"
      >
        <Barn lit={1.0}/>
        <Caller line={evening.line}/>
        <Dancers square={evening.square}/>
      </svg>
      <Speech line={evening.line}/>
    </div>
    <Pads lit={lit} missed={none} is_guessing={false} on.press={evening.press(value)}/>
    <footer>
      <p>"Rest your fingers on D F J K, or use the arrow keys or tap. Try the four moves."</p>
    </footer>
  </div>
}
