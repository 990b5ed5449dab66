// What it means for screens to show a lesson. These definitions are for the claims in layout.stet,
// and share no code with it.
import ./layout { Section }
import ./lesson { Lesson }
import ./screen { Row, Screen }
import ./wrapping

// The longest line that fits under this heading, beside the longest navigation.
pub spec fn line_width(heading: [u8], choices: [Text], limit: Int) -> Int {
  footer = if choices.is_empty() { "\nType answer\n00:Back" } else { "\n0:More 00:Back" }
  limit - max(heading.size, "Invalid".size) - "\n".size - footer.size
}

pub spec fn as_rows(pieces: [Text]) -> [Row] { pieces.map(piece => Row.line(piece)) }

// The rows are these lines, in order, and nothing else. A line is whole if it fits the width, and
// otherwise in pieces that each have its indentation.
spec fn shows_lines(rows: [Row], lines: [Text], width: Int) -> Bool {
  claim if result {
    every row in rows { row is :line(_) }
  }

  line = lines.last() else return rows.is_empty()
  any pieces: List<Text> {
    pieces.size <= rows.size
      and rows[rows.size - pieces.size..] == as_rows(pieces)
      and wrapping.shows_line(pieces, line)
      and (line.size > width or pieces == [line])
      and shows_lines(rows[..rows.size - pieces.size], lines[..lines.size - 1], width)
  }
}

// The rows are these choices, in order, and numbered from 1.
spec fn shows_choices(rows: [Row], choices: [Text]) -> Bool {
  rows.size == choices.size and every at, row in rows {
    row is :choice(choice) and choice.number == at + 1 and choice.text == choices[at]
  }
}

pub spec fn shows_content(rows: [Row], lines: [Text], choices: [Text], width: Int) -> Bool {
  first_choice = rows.size - choices.size
  first_choice >= 0
    and shows_lines(rows[..first_choice], lines, width)
    and shows_choices(rows[first_choice..], choices)
}

// A student who pages through these screens reads the lines and then the choices, always under the
// heading. If there are no choices, the last screen takes a typed answer.
pub spec fn presents(
  screens: [Screen],
  heading: [u8],
  lines: [Text],
  choices: [Text],
  limit: Int,
) -> Bool {
  width = line_width(heading, choices, limit)
  shows_content(screens.flat_map(screen => screen.rows), lines, choices, width)
    and every page, screen in screens {
      screen.heading == heading
        and not screen.rows.is_empty()
        and screen.navigation.takes_text == (choices.is_empty() and page + 1 == screens.size)
    }
}

spec fn presents_opening(section: Section, lesson: Lesson, limit: Int) -> Bool {
  section.exercise is none
    and presents(section.screens, "Welcome", [lesson.title] + lesson.introduction, ["Start"], limit)
}

spec fn exercise_heading(lesson: Lesson, at: Int) -> [u8] {
  ['Q'] + signed_decimal(at + 1) + ['/'] + signed_decimal(lesson.exercises.size)
}

spec fn presents_exercise(section: Section, lesson: Lesson, at: Int, limit: Int) -> Bool {
  exercise = lesson.exercises.get(at) else return false
  heading = exercise_heading(lesson, at)
  section.exercise == exercise.name
    and presents(section.screens, heading, exercise.lines, exercise.choices, limit)
}

// The sections are the opening, each exercise under its own name, and the closing.
pub spec fn presents_lesson(sections: [Section], lesson: Lesson, limit: Int) -> Bool {
  count = lesson.exercises.size
  sections.size == count + 2
    and presents_opening(sections[0], lesson, limit)
    and (every at in 0..count { presents_exercise(sections[at + 1], lesson, at, limit) })
    and sections[count + 1].exercise is none
    and presents(sections[count + 1].screens, "Done", [], ["Finish"], limit)
}

// The last screen takes an answer, either typed or chosen.
pub spec fn has_way_on(screens: [Screen]) -> Bool {
  screen = screens.last() else return false
  screen.navigation.takes_text or screen.rows.last() is some(:choice(_))
}

// Each line fits the width or can be wrapped to it, and each choice fits it with its number.
pub spec fn has_room(heading: [u8], lines: [Text], choices: [Text], limit: Int) -> Bool {
  width = line_width(heading, choices, limit)
  (every line in lines { line.size <= width or wrapping.can_be_wrapped(line, width) })
    and every at, choice in choices {
      signed_decimal(at + 1).size + ": ".size + choice.size <= width
    }
}

pub spec fn has_room_for_lesson(lesson: Lesson, limit: Int) -> Bool {
  has_room("Welcome", [lesson.title] + lesson.introduction, ["Start"], limit)
    and every at, exercise in lesson.exercises {
      has_room(exercise_heading(lesson, at), exercise.lines, exercise.choices, limit)
    }
}
