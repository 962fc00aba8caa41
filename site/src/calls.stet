// The four calls, in the order of their keys from left to right.
pub table Call | label: Str | patter: Str           | letter: Str | arrow: Str {
  circle       | "Circle"   | "Circle left!"        | "D"         | "ArrowLeft"
  swing        | "Swing"    | "Swing your partner!" | "F"         | "ArrowDown"
  star         | "Star"     | "Make a star!"        | "J"         | "ArrowUp"
  dosido       | "Do-si-do" | "Do-si-do!"           | "K"         | "ArrowRight"
}

// Returns the call that a key answers, given the browser's name for the key.
pub fn for_key(key: Str) -> Call? {
  Call.all.first_where(call => key.equals_no_case_ascii(call.letter) or key == call.arrow)
}

expect for_key("d") == :circle and for_key("K") == :dosido and for_key("ArrowUp") == :star
expect for_key("g") is none and for_key("") is none
