// The line that reminds a student of an answer that they took back.
import ./record { Answer }
import ./screen { Screen }

const label = "Was: "
const cut_mark = ".."

// Any of these would begin another line, which could pass for one of the screen's choices or keys.
const line_breaks: List<Text> = ["\n", "\r", "\u{b}", "\u{c}", "\u{85}", "\u{2028}", "\u{2029}"]

// Only one of an exercise's screens takes a typed answer, and only one has each choice.
pub fn belongs_on(answer: Answer, screen: Screen) -> Bool {
  number = answer.choice else return screen.navigation.takes_text
  screen.rows.any(row => row is :choice(choice) and choice.number == number)
}

fn first_line(text: Str) -> Str {
  var line = text
  for line_break in line_breaks { line = line.cut_text(line_break).0 }
  line
}

// Returns one line of at most `room` bytes, or none if nothing of the answer can be shown.
pub fn line(answer: Answer, room: Int) -> Text? {
  number = answer.choice else return typed_line(answer.text, room)

  // This is never shortened, since part of a number would name another choice.
  whole = label + "choice {number}"
  if whole.size <= room { whole } else { none }
}

fn typed_line(text: Str, room: Int) -> Text? {
  first = first_line(text)
  if first == text and label.size + text.size <= room { return label + text }

  beginning = first.first_bytes(room - label.size - cut_mark.size)
  if beginning.is_empty() { none } else { label + beginning + cut_mark }
}
