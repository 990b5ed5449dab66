// The line that reminds a student of an answer that they took back.
import ./record { Answer }
import ./screen { Screen }

const label = "Was: "

// Any of these would begin another line, which could pass for one of the screen's choices or keys.
const line_breaks: List<Text> = ["\n", "\r", "\u{b}", "\u{c}", "\u{85}", "\u{2028}", "\u{2029}"]

// Only one of an exercise's screens takes a typed answer, and only one has each choice.
pub fn belongs_on(answer: Answer, screen: Screen) -> Bool {
  number = answer.choice else return screen.navigation.takes_text
  screen.rows.any(row => row is :choice(choice) and choice.number == number)
}

fn first_line(text: Str) -> Str {
  var line = text
  for line_break in line_breaks { line = line.cut_text(line_break).0 }
  line
}

// Returns one line of at most `room` bytes, or none if the answer can't be shown in one.
pub fn line(answer: Answer, room: Int) -> Text? {
  given: Text = if answer.choice is some(number) { "choice {number}" } else { answer.text }
  if label.size + given.size <= room and first_line(given) == given { label + given } else { none }
}
