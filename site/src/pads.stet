// The four big buttons, which stand for the four keys.
import ./calls { Call }
import ./marks { Mark }

pub view Pads(lit: Call?, missed: Call?, is_guessing: Bool, on.press: Call) {
  <div class="pads" class.guessing={is_guessing} role="group" aria-label="Your four moves">
    for call in Call.all {
      // A pointer counts as it goes down, as a key does. A click with no count is from a keyboard.
      <button
        class="plain pad call-{call.name}"
        class.lit={lit == call}
        class.missed={missed == call}
        aria-label={call.label}
        aria-keyshortcuts="{call.letter} {call.arrow}"
        on.pointerdown={if event.button == 0 { on.press(call) }}
        on.click={if event.click_count == 0 { on.press(call) }}
      >
        if is_guessing { <b class="query">"?"</b> } else { <Mark call={call}/> }
        <span>{call.label}</span>
        <kbd>{call.letter}</kbd>
      </button>
    }
  </div>
}
