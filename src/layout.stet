// Lays a lesson out as screens.
import json { Json }
import ./lesson { Lesson, has_distinct_names }
import ./presenting {
  as_rows, has_room, has_room_for_lesson, has_way_on, line_width, presents, presents_lesson,
  shows_content,
}
import ./screen { Choice, Navigation, Row, Screen, frame_bytes, is_numbered }
import ./wrapping

// The program's own screens, such as the one with Finish, need this many bytes.
pub type Limit = Int where 32 <= it

// The screens of one exercise, or else of the lesson's opening or closing.
pub data Section { exercise: Text?, screens: List<Screen> }

// All the screens of a lesson.
pub type Deck {
  pub readonly title: Text,
  pub readonly limit: Limit,
  pub readonly sections: List<Section>,
}
  claim every section in @sections {
    every screen in section.screens { screen.bytes_needed() <= @limit }
  }
  claim every at, section in @sections { are_linked(section.screens, can_go_back: at > 0) }
  claim are_named_apart(@sections)

pub spec fn are_named_apart(sections: [Section]) -> Bool {
  every at, section in sections {
    section.exercise is none
      or every earlier in sections[..at] { earlier.exercise != section.exercise }
  }
}

// More and Back are offered wherever there's a screen to go to, and nowhere else.
fn are_linked(screens: [Screen], can_go_back: Bool) -> Bool {
  screens.size > 0 and every page, screen in screens {
    screen.navigation.has_more == (page + 1 < screens.size)
      and screen.navigation.has_back == (can_go_back or page > 0)
  }
}

data SavedDeck { title: Text, limit: Limit, sections: List<Section> }

pub Deck is Json

pub Deck is StandIn {
  rejection = "has screens that are too large or don't lead to each other, or repeats a name"

  fn stand_in(self) -> SavedDeck {
    SavedDeck { title: @title, limit: @limit, sections: @sections }
  }

  fn from_stand_in(take saved: SavedDeck) -> Deck? {
    var names = Set<Text>()
    for at, section in saved.sections {
      if not section.screens.all(screen => screen.fits(saved.limit)) { return none }
      if not are_linked(section.screens, can_go_back: at > 0) { return none }
      if section.exercise is some(name) {
        if names.has(name) { return none }
        names.add(name)
      }
    }

    Deck { title: saved.title, limit: saved.limit, sections: saved.sections }
  }
}

// A line or a choice that can't be shown within the limit.
pub data NoRoom { text: Text }

// What a section has to show, before it's divided into screens.
type Content {
  heading: Text,
  lines: List<Text>,
  choices: List<Text>,
  can_go_back: Bool = true,  // to an earlier section
}

fn Content.navigation(self, page: Int, is_last: Bool) -> Navigation {
  Navigation {
    has_more: not is_last,
    has_back: @can_go_back or page > 0,
    takes_text: is_last and @choices.is_empty(),
  }
}

fn Content.room_for_rows(self, page: Int, is_last: Bool, limit: Limit) -> Int {
  limit - frame_bytes(@heading, @navigation(page, is_last))
}

// Lines are wrapped to fit whichever screen they land on. A choice is never wrapped, so that a
// student sees the whole of what they pick.
fn Content.rows(self, limit: Limit) -> List<Row> {
  claim if succeeds { result.size >= @lines.size + @choices.size }
  claim if succeeds { is_numbered(result) }
  claim if succeeds {
    shows_content(result, @lines, @choices, line_width(@heading, @choices, limit))
  }

  claim if has_room(@heading, @lines, @choices, limit) {
    succeeds and every row in result { row.text().size <= line_width(@heading, @choices, limit) }
  }

  room = min(@room_for_rows(1, is_last: false, limit), @room_for_rows(1, is_last: true, limit))
  var rows = List<Row>()
  for line in @lines {
    pieces = wrapping.wrap(line, room - "\n".size) else fail NoRoom { text: line }
    spec before = rows
    for piece in pieces { rows.push(:line(piece)) }
    prove rows == before + as_rows(pieces)
  }

  for at, text in @choices { rows.push(:choice(Choice { number: at + 1, text })) }
  rows
}

fn count_fitting(rows: [Row], room: Int) -> Int {
  claim 0 <= result <= rows.size
  claim result == 0 or rows[..result].sum(row => row.bytes_needed()) <= room
  claim result == rows.size or rows[..result + 1].sum(row => row.bytes_needed()) > room

  var used = 0
  for at, row in rows {
    used += row.bytes_needed()
    if used > room { return at }
  }

  rows.size
}

fn Content.paginate(self, rows: [Row], limit: Limit) -> List<Screen> {
  claim if succeeds {
    every screen in result { screen.bytes_needed() <= limit }
  }

  claim if succeeds and rows.size > 0 { are_linked(result, @can_go_back) }
  claim if succeeds { result.flat_map(screen => screen.rows) == rows }
  claim if succeeds and is_numbered(rows) {
    every screen in result { is_numbered(screen.rows) }
  }

  claim if succeeds {
    every page, screen in result {
      screen.heading == @heading
        and not screen.rows.is_empty()
        and screen.navigation.takes_text == (@choices.is_empty() and page + 1 == result.size)
    }
  }

  claim if every row in rows { row.text().size <= line_width(@heading, @choices, limit) } {
    succeeds
  }

  var screens = List<Screen>(), start = 0
  while start < rows.size {
    invariant every at, screen in screens {
      screen.navigation == @navigation(at, is_last: at + 1 == screens.size and start == rows.size)
    }

    page = screens.size
    rest = rows[start..]
    is_last = count_fitting(rest, @room_for_rows(page, is_last: true, limit)) == rest.size

    // A screen that offers More has to leave a row for the next one.
    count = if is_last {
      rest.size
    } else {
      count_fitting(rest[..rest.size - 1], @room_for_rows(page, is_last: false, limit))
    }

    if count == 0 { fail NoRoom { text: rest[0].text() } }
    screens.push(Screen {
      heading: @heading,
      rows: copy rest[..count],
      navigation: @navigation(page, is_last),
    })

    start += count
  }

  screens
}

fn Content.screens(self, limit: Limit) -> List<Screen> {
  claim if succeeds { presents(result, @heading, @lines, @choices, limit) }
  claim if succeeds {
    every screen in result { is_numbered(screen.rows) }
  }

  claim if succeeds and @lines.size + @choices.size > 0 { has_way_on(result) }
  claim if has_room(@heading, @lines, @choices, limit) { succeeds }

  @paginate(@rows(limit), limit)
}

pub fn lay_out(lesson: Lesson, limit: Limit) -> Deck {
  require lesson.exercises.all(exercise => not exercise.lines.is_empty())
  proved require has_distinct_names(lesson.exercises)
  claim if succeeds { result.limit == limit and result.title == lesson.title }
  claim if succeeds { presents_lesson(result.sections, lesson, limit) }
  claim if has_room_for_lesson(lesson, limit) { succeeds }

  // Every choice has a key of its own, and no student is left with no way to go on.
  claim if succeeds {
    every section in result.sections {
      has_way_on(section.screens) and every screen in section.screens { is_numbered(screen.rows) }
    }
  }

  // A gateway's text can't show an empty first reply, so the reply after one gets a stray asterisk.
  // Opening with a menu keeps that out of any answer.
  opening = Content {
    heading: "Welcome",
    lines: [lesson.title] + lesson.introduction,
    choices: ["Start"],
    can_go_back: false,
  }

  var sections: List<Section> = [Section { exercise: none, screens: opening.screens(limit) }]
  for at, exercise in lesson.exercises {
    invariant sections.size == at + 1

    heading = "Q{at + 1}/{lesson.exercises.size}"
    content = Content { heading, lines: exercise.lines, choices: exercise.choices }
    sections.push(Section { exercise: exercise.name, screens: content.screens(limit) })
  }

  // This gives the student a way back to the last exercise.
  closing = Content { heading: "Done", lines: [], choices: ["Finish"] }
  sections.push(Section { exercise: none, screens: closing.screens(limit) })
  Deck { title: lesson.title, limit, sections }
}
