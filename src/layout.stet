// Lays a lesson out as screens.
import json { Json }
import ./lesson { Lesson }
import ./screen { Choice, Navigation, Row, Screen, frame_bytes }
import ./wrapping

// The program's own screens, such as the one with Finish, need this many bytes.
pub type Limit = Int where 32 <= it

// The screens of one exercise, or else of the lesson's opening or closing.
pub data Section { exercise: Text?, screens: List<Screen> }

// All the screens of a lesson.
pub type Deck {
  pub readonly title: Text,
  pub readonly limit: Limit,
  pub readonly sections: List<Section>,
}

pub Deck is Json

// A line or a choice that can't be shown within the limit.
pub data NoRoom { text: Text }

// What a section has to show, before it's divided into screens.
type Content {
  heading: Text,
  lines: List<Text>,
  choices: List<Text>,
  can_go_back: Bool = true,  // to an earlier section
}

fn Content.navigation(self, page: Int, is_last: Bool) -> Navigation {
  Navigation {
    has_more: not is_last,
    has_back: @can_go_back or page > 0,
    takes_text: is_last and @choices.is_empty(),
  }
}

fn Content.room_for_rows(self, page: Int, is_last: Bool, limit: Limit) -> Int {
  limit - frame_bytes(@heading, @navigation(page, is_last))
}

// Lines are wrapped to fit whichever screen they land on. A choice is never wrapped, so that a
// student sees the whole of what they pick.
fn Content.rows(self, limit: Limit) -> List<Row> {
  room = min(@room_for_rows(1, is_last: false, limit), @room_for_rows(1, is_last: true, limit))
  var rows = List<Row>()
  for line in @lines {
    pieces = wrapping.wrap(line, room - "\n".size) else fail NoRoom { text: line }
    for piece in pieces { rows.push(:line(piece)) }
  }

  for at, text in @choices { rows.push(:choice(Choice { number: at + 1, text })) }
  rows
}

fn count_fitting(rows: [Row], room: Int) -> Int {
  var used = 0
  for at, row in rows {
    used += row.bytes_needed()
    if used > room { return at }
  }

  rows.size
}

fn Content.paginate(self, rows: [Row], limit: Limit) -> List<Screen> {
  var screens = List<Screen>(), start = 0
  while start < rows.size {
    page = screens.size
    rest = rows[start..]
    is_last = count_fitting(rest, @room_for_rows(page, is_last: true, limit)) == rest.size

    // A screen that offers More has to leave a row for the next one.
    count = if is_last {
      rest.size
    } else {
      count_fitting(rest[..rest.size - 1], @room_for_rows(page, is_last: false, limit))
    }

    if count == 0 { fail NoRoom { text: rest[0].text() } }
    screens.push(Screen {
      heading: @heading,
      rows: copy rest[..count],
      navigation: @navigation(page, is_last),
    })

    start += count
  }

  screens
}

fn Content.screens(self, limit: Limit) -> List<Screen> { @paginate(@rows(limit), limit) }

pub fn lay_out(lesson: Lesson, limit: Limit) -> Deck {
  // A gateway's text can't show an empty first reply, so the reply after one gets a stray asterisk.
  // Opening with a menu keeps that out of any answer.
  opening = Content {
    heading: "Welcome",
    lines: [lesson.title] + lesson.introduction,
    choices: ["Start"],
    can_go_back: false,
  }

  var sections: List<Section> = [Section { exercise: none, screens: opening.screens(limit) }]
  for at, exercise in lesson.exercises {
    heading = "Q{at + 1}/{lesson.exercises.size}"
    content = Content { heading, lines: exercise.lines, choices: exercise.choices }
    sections.push(Section { exercise: exercise.name, screens: content.screens(limit) })
  }

  // This gives the student a way back to the last exercise.
  closing = Content { heading: "Done", lines: [], choices: ["Finish"] }
  sections.push(Section { exercise: none, screens: closing.screens(limit) })
  Deck { title: lesson.title, limit, sections }
}
