import test_tabs { wait }
import ./player { other_than, start }

pub shared data Ear { stumbles: Int = 0 }

pub Ear is Speaker {
  fn play(edit self, note: Note) {
    if note == thud { @stumbles += 1 }
  }
}

test "a stumble is heard only while the sound is on" with test_tabs, Speaker = Ear {} {
  var player = start()
  player.press(other_than(player.lit() else ""))
  player.answer()
  player.tab.click("Turn sound on")
  player.answer()
  expect Speaker.stumbles == 0
  player.press(other_than(player.lit() else ""))
  wait(1s)
  expect Speaker.stumbles == 1
}
