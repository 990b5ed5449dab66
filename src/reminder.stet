// The line that reminds a student of an answer that they took back.
import ./presenting { presents }
import ./record { Answer }
import ./screen { Screen, is_numbered }

const label = "Was: "
const cut_mark = ".."

// Any of these would begin another line, which could pass for one of the screen's choices or keys.
const line_breaks: List<Text> = ["\n", "\r", "\u{b}", "\u{c}", "\u{85}", "\u{2028}", "\u{2029}"]

// This has its own list, so that a slip in the one above can't shorten an answer unnoticed.
spec fn is_one_line(text: [u8]) -> Bool {
  breaks: List<Text> = ["\n", "\r", "\u{b}", "\u{c}", "\u{85}", "\u{2028}", "\u{2029}"]
  every line_break in breaks { not text.contains(line_break) }
}

spec fn in_full(answer: Answer) -> [u8] {
  number = answer.choice else return "Was: ".bytes + answer.text.bytes
  "Was: choice ".bytes + signed_decimal(number)
}

// The line gives the whole answer, or else the beginning of a typed one and then a mark.
spec fn reminds_of(line: [u8], answer: Answer) -> Bool {
  line == in_full(answer)
    or (answer.choice is none
      and line.size > "Was: ..".size
      and line == in_full(answer)[..min(line.size - 2, in_full(answer).size)] + "..".bytes)
}

// What a student should be shown of the answer, if there are `room` bytes for it. It's never a
// second line, and it's the whole answer wherever that can be shown.
pub spec fn is_reminder(line: [u8], answer: Answer, room: Int) -> Bool {
  reminds_of(line, answer)
    and line.size <= room
    and not line.has('\n')
    and (line == in_full(answer) or not fits_in_full(answer, room))
}

pub spec fn fits_in_full(answer: Answer, room: Int) -> Bool {
  in_full(answer).size <= room and (answer.choice is not none or is_one_line(answer.text))
}

// The answer can be given on this screen.
pub spec fn takes(screen: Screen, answer: Answer) -> Bool {
  number = answer.choice else return screen.navigation.takes_text
  any row in screen.rows { row is :choice(choice) and choice.number == number }
}

// Only one of an exercise's screens takes a typed answer, and only one has each choice.
pub fn belongs_on(answer: Answer, screen: Screen) -> Bool {
  claim result == takes(screen, answer)

  number = answer.choice else return screen.navigation.takes_text
  screen.rows.any(row => row is :choice(choice) and choice.number == number)
}

fn first_line(text: Str) -> Str {
  claim text.starts_with(result), not result.has('\n')
  claim if is_one_line(text) { result == text }

  var line = text
  for line_break in line_breaks { line = line.cut_text(line_break).0 }
  line
}

// Returns one line of at most `room` bytes, or none if nothing of the answer can be shown.
pub fn line(answer: Answer, room: Int) -> Text? {
  claim if result is some(text) { is_reminder(text, answer, room) }
  claim if fits_in_full(answer, room) { result is not none }

  number = answer.choice else return typed_line(answer.text, room)

  // This is never shortened, since part of a number would name another choice.
  whole = label + "choice {number}"
  if whole.size <= room { whole } else { none }
}

fn typed_line(text: Str, room: Int) -> Text? {
  first = first_line(text)
  if first == text and label.size + text.size <= room { return label + text }

  beginning = first.first_bytes(room - label.size - cut_mark.size)
  if beginning.is_empty() { none } else { label + beginning + cut_mark }
}

// Whatever answer a reply gives on one of an exercise's screens, that screen takes it and no other
// does. So the history needn't say where it was given.
pub proof fn only_its_own_screen_takes_it(
  screens: [Screen],
  heading: [u8],
  lines: [Text],
  choices: [Text],
  limit: Int,
  page: Int,
  reply: Str,
  answer: Answer,
) {
  require presents(screens, heading, lines, choices, limit), 0 <= page < screens.size
  require match screens[page].interpret(reply) {
    :chosen(choice) => answer.choice == choice.number
    :typed(_) => answer.choice is none
    else => false
  }

  claim every at, screen in screens { takes(screen, answer) == (at == page) }

  prove every at in 0..page {
    not (takes(screens[at], answer) and takes(screens[page], answer))
  } by {
    numbers_rise(screens, at, page)
  }

  prove every at in page + 1..screens.size {
    not (takes(screens[at], answer) and takes(screens[page], answer))
  } by {
    numbers_rise(screens, page, at)
  }
}

proof fn numbers_rise(screens: [Screen], earlier: Int, later: Int) {
  require is_numbered(screens.flat_map(screen => screen.rows)), 0 <= earlier < later < screens.size
  claim every first in screens[earlier].rows {
    every second in screens[later].rows {
      if first is :choice(low) and second is :choice(high) { low.number < high.number }
    }
  }
}
