import unicode
import ./lesson { Exercise }

fn exercise_screens(exercise: Exercise, limit: Limit) -> List<Text> {
  deck = lay_out(Lesson { title: "T", exercises: [exercise] }, limit)
  deck.sections[1].screens.map(screen => screen.text())
}

test "a lesson opens with Start and closes with Finish, even at the smallest limit" {
  deck = lay_out(lesson.parse("# Loops\n## a\nWhy?"), each(32, 160))
  expect deck.sections.map(section => section.screens.map(screen => screen.text())) == [
    ["Welcome\nLoops\n1: Start"],
    ["Q1/1\nWhy?\nType answer\n00:Back"],
    ["Done\n1: Finish\n00:Back"],
  ]
}

test "code keeps its indentation at the top of a screen, and choices keep their numbers" {
  exercise = Exercise {
    name: "a",
    lines: ["for i in xs:", "    if i:", "        f(i)"],
    choices: ["once", "twice", "never at all"],
  }

  expect exercise_screens(exercise, 45) == [
    "Q1/1\nfor i in xs:\n    if i:\n0:More 00:Back",
    "Q1/1\n        f(i)\n1: once\n0:More 00:Back",
    "Q1/1\n2: twice\n3: never at all\n00:Back",
  ]
}

test "code that was pasted with no-break spaces keeps its indentation when it's cut" {
  indent = "\u{a0}".repeat(4)
  pasted = lesson.parse("# T\n## a\nif x:\n{indent}total = price * count + tax * count")
  expect exercise_screens(pasted.exercises[0], 56) == [
    "Q1/1\nif x:\n    total = price * count +\n0:More 00:Back",
    "Q1/1\n    .. tax * count\nType answer\n00:Back",
  ]
}

test "an exercise that just fits takes one screen" {
  exercise = Exercise { name: "a", lines: ["Is it odd?"], choices: ["yes", "no"] }
  size = "Invalid\nIs it odd?\n1: yes\n2: no\n00:Back".size
  expect exercise_screens(exercise, size).size == 1
  expect exercise_screens(exercise, size - 1).size == 2
}

test "an answer is typed only on the last screen, which is never bare" {
  exercise = Exercise { name: "a", lines: ["123456", "abcdef"] }
  expect exercise_screens(exercise, 36)
    == ["Q1/1\n123456\n0:More 00:Back", "Q1/1\nabcdef\nType answer\n00:Back"]
}

test "what can't fit is refused" {
  long = "x".repeat(40)
  expect exercise_screens(Exercise { name: "a", lines: ["?"], choices: [long] }, 50) fails NoRoom {
    text: "1: {long}",
  }

  deep = " ".repeat(30) + "pass"
  expect exercise_screens(Exercise { name: "a", lines: [deep] }, 50) fails NoRoom { text: deep }
}

test "a saved deck is read only if its screens fit and lead to each other" {
  deck = lay_out(lesson.parse("# T\n## a\nA question of some length"), 160)
  saved = json.encode(deck)
  expect json.try_decode<Deck>(saved) == deck
  expect json.try_decode<Deck>(saved.replace("160", "32")) is none
  expect json.try_decode<Deck>(saved.replace(`"has_more":false`, `"has_more":true`)) is none
}

test "a saved deck is refused if two exercises share a name" {
  saved = json.encode(lay_out(lesson.parse("# T\n## a\n?\n## b\n?"), 160))
  expect json.try_decode<Deck>(saved.replace(`"b"`, `"c"`)) is not none
  expect json.try_decode<Deck>(saved.replace(`"b"`, `"a"`)) is none
}

table Line | text: Str {
  blank    | ""
  short    | "x = 1"
  nested   | "        total += price * count"
  accents  | "    print('é€😀é€😀é€😀é€😀é€😀é€😀')"
  long     | "    What does this program print when it is given a list with nothing in it at all?"
}

type PhoneLimit = Int where 45 <= it <= 182
type ChoiceCount = Int where 0 <= it <= 12

// This reads only the screens' text, as a student would.
test "a student who pages through sees the whole exercise, within the limit" (
  lines: List<Line>,
  choice_count: ChoiceCount,
  limit: PhoneLimit,
) {
  exercise = Exercise {
    name: "a",
    lines: lines.map(line => line.text + "") + ["?"],
    choices: List.filled_by(choice_count, at => "option {at}"),
  }

  var seen = List<Text>()
  for screen in exercise_screens(exercise, limit) {
    expect screen.replace_first("Q1/1", "Invalid").size <= limit
    for row in screen.lines()[1..] {
      if row.ends_with("00:Back") or row == "Type answer" { continue }
      (indent, continued) = row.cut_text("..")
      if continued is some(rest) {
        expect seen[seen.size - 1].starts_with(indent) and not indent.is_empty()
        seen[seen.size - 1].add(rest)
      } else {
        seen.push(row)
      }
    }
  }

  expect seen == exercise.lines + List.filled_by(choice_count, at => "{at + 1}: option {at}")
}

table Space   | text: Str {
  plain       | " "
  tab         | "\t"
  no_break    | "\u{a0}"
  en          | "\u{2002}"
  narrow      | "\u{202f}"
  ideographic | "\u{3000}"
}

type Indentation = List<Space> where it.size <= 4

fn visible_depth(row: Str) -> Int {
  unicode.split_prefix_where(row, char => char.is_space()).0.char_count()
}

test "whatever a file's code is indented with, every piece lines up with its block" (
  indentation: Indentation,
) {
  indent = indentation.map(space => space.text + "").join("")
  source = "# T\n## a\n```\n{indent}x\n{indent}{"x + ".repeat(50)}x\n```"
  rows = exercise_screens(lesson.parse(source).exercises[0], 60)
    .flat_map(screen => screen.lines().map(row => row + ""))
    .filter(row => row.has('x') or row.contains(".."))

  expect rows.size > 2 and visible_depth(rows[0]) >= indentation.size
  for row in rows { expect visible_depth(row) == visible_depth(rows[0]) }
}
