// The state of the page, and what each key does to it.
import ./caller { Line }
import ./calls { Call }
import ./figures { Square }

pub var square = Square()
pub var line: Line = :chatter("Evening, friend! I'm Jeb. I call the moves, and you dance 'em.")

pub fn press(key: Call) {
  @line = :call(key)
  @square.begin(key)
}

task animate {
  run while @square.is_moving()

  var last_frame = await Window.next_frame()
  loop {
    now = await Window.next_frame()
    @square.advance((now - last_frame) / 1000.0)
    last_frame = now
  }
}
