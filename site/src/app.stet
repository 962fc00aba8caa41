import ./calls
import ./evening
import ./hall { Hall }

fn hear(event: KeyEvent) {
  if event.ctrl or event.alt or event.meta { return }
  if event.key == "Escape" { return evening.pause() }
  call = calls.for_key(event.key) else return
  event.prevent_default()

  // A key that's held down would otherwise answer the next call too.
  if not event.repeat { evening.press(call) }
}

view Page() {
  <main class="dark" on.keydown={hear(event)}><Hall/></main>
}
