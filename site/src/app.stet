import widgets/dialog
import ./band { Speaker, WebAudio }
import ./calls
import ./ending { Ending }
import ./evening
import ./hall { Hall }
import ./questions { Questions }

with Speaker = WebAudio {}

// Nothing about the player is saved, by any handler.
claim never uses Storage

fn hear(event: KeyEvent) {
  if not evening.is_in_hall or event.ctrl or event.alt or event.meta { return }
  if event.key == "Escape" { return evening.pause() }
  call = calls.for_key(event.key) else return
  event.prevent_default()

  // A key that's held down would otherwise answer the next call too.
  if not event.repeat { evening.press(call) }
}

view Page() {
  <main class="dark" on.keydown={hear(event)}>
    match evening.scene {
      :asking => <Questions
        secret={evening.dance.program.pattern}
        on.finish={evening.conclude(value)}
      />
      :ending(findings) => <Ending findings={findings} on.again={evening.start_over()}/>
      else => <Hall/>
    }
    <dialog.ConfirmDialog/>
  </main>
}
