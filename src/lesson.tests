test "a lesson has a title, an introduction and exercises" {
  source = "\n# Loops\nKaribu!\n\n## sum\nWhat is 1+2?\n\n- 3\n- 12\n## word\nName a loop.\n"
  expect parse(source) == Lesson {
    title: "Loops",
    introduction: ["Karibu!"],
    exercises: [
      Exercise { name: "sum", lines: ["What is 1+2?"], choices: ["3", "12"] },
      Exercise { name: "word", lines: ["Name a loop."] },
    ],
  }
}

test "code keeps its indentation, its blank lines and whatever looks like a marker" {
  source = "# T\n## a\n```python\nif x:\n    y()  \n\n## note\n- 1\n```\n-   indented"
  expect parse(source).exercises == [
    Exercise {
      name: "a",
      lines: ["if x:", "    y()", "", "## note", "- 1"],
      choices: ["  indented"],
    },
  ]
}

test "backticks in a docstring don't end its block" {
  source = "# T\n## a\n```\ndef f():\n    '''Use:\n    ```\n    f()\n\n    ```\n    '''\n```"
  expect parse(source).exercises[0].lines
    == ["def f():", "    '''Use:", "    ```", "    f()", "", "    ```", "    '''"]
}

test "a block that four backticks open is closed by four" {
  source = "# T\n## a\n````\nx\n````\n- 1\n## b\n```py\ny\n```\n- 2"
  expect parse(source).exercises == [
    Exercise { name: "a", lines: ["x"], choices: ["1"] },
    Exercise { name: "b", lines: ["y"], choices: ["2"] },
  ]
}

test "a block that's left open doesn't swallow the next exercise" {
  source = "# T\n## a\n```py\nx\n- 1\n## b\n```py\ny\n```\n- 2"
  expect parse(source) fails Mistake { line_number: 3, problem: :unclosed_code }
}

test "code on the line that opens a block is refused, and not dropped" {
  code = each("```x = 1\nprint(x)\n```", "```print(1)\nprint(2)\n```")
  expect parse("# T\n## a\nWhat prints?\n{code}\n- 1") fails Mistake {
    line_number: 4,
    problem: :text_on_fence,
  }
}

test "a block can name its language" {
  language = each("python3", " js", "C++", "c#", "objective-c")
  expect parse("# T\n## a\n```{language}\nx\n```").exercises[0].lines == ["x"]
}

test "a file from Windows reads the same" {
  expect parse("\u{feff}# T\r\n## a\r\n```\r\n  x\r\n```\r\n") == parse("# T\n## a\n  x")
}

expect expand_tabs("\t\tx") == "        x"
expect expand_tabs("  \té\ty") == "    é   y"
expect parse("# T\n## a\n-1 is odd").exercises[0].lines == ["-1 is odd"]

test "a mistake names its line" {
  expect parse("") fails Mistake { line_number: 1, problem: :no_title }
  expect parse("\n## a\nx") fails Mistake { line_number: 2, problem: :no_title }
  expect parse("# \n## a\nx") fails Mistake { line_number: 1, problem: :no_title }
  expect parse("# T\nx") fails Mistake { line_number: 2, problem: :no_exercises }
  expect parse("# T\n##\nx") fails Mistake { line_number: 2, problem: :no_name }
  expect parse("# T\n## a\nx\n## a\ny") fails Mistake { line_number: 4, problem: :repeated_name }
  expect parse("# T\n## a\n- 1\n## b\nx") fails Mistake { line_number: 2, problem: :no_question }
  expect parse("# T\n## a\nx\n## b") fails Mistake { line_number: 4, problem: :no_question }
  expect parse("# T\n## a\nx\n- ") fails Mistake { line_number: 4, problem: :empty_choice }
  expect parse("# T\n- 1") fails Mistake { line_number: 2, problem: :stray_choice }
  expect parse("# T\n## a\nx\n- 1\ny") fails Mistake {
    line_number: 5,
    problem: :text_after_choices,
  }

  expect parse("# T\n## a\n```\nx") fails Mistake { line_number: 3, problem: :unclosed_code }
  expect parse("# T\n## a\nx\u{1b}y") fails Mistake { line_number: 3, problem: :control_character }
  expect parse("# T\n## a\nx\n\t- 1") fails Mistake { line_number: 4, problem: :indented_marker }
  expect parse("# T\n## a\nx\n-\u{a0}1") fails Mistake { line_number: 4, problem: :odd_space }
  expect parse("# T\n## a\nx\n ~~~") fails Mistake { line_number: 4, problem: :tilde_fence }
}

test "a tab can follow a marker, and a line that only begins like one is text" {
  expect parse("# T\n##\ta\n -1\n ##x\n ### x\n--\u{a0}\n~~x\n-\t1").exercises == [
    Exercise { name: "a", lines: [" -1", " ##x", " ### x", "--\u{a0}", "~~x"], choices: ["  1"] },
  ]
}

test "any lines are read as a lesson or refused" (lines: List<Text>) {
  lesson = parse("# T\n## a\n" + lines.join("\n")) catch Mistake { .. } { return }
  expect lesson.exercises.all(exercise => not exercise.lines.is_empty())
}

// A line of code as it's written in the file, and as a student should see it.
table CodeLine | written: Str     | shown: Str {
  plain        | "x = 1"          | "x = 1"
  spaces       | "      y()  "    | "      y()"
  tabs         | "\t \tif é:\tz"  | "        if é:   z"
  blank        | " \t"            | ""
  pasted       | "\u{a0} \u{a0}z" | "   z"
  pasted_blank | "\u{a0}"         | ""
  title        | "# comment"      | "# comment"
  heading      | "## comment"     | "## comment"
  choice       | "- 1"            | "- 1"
  indented     | "  - 1"          | "  - 1"
  odd_space    | "##\u{a0}b"      | "##\u{a0}b"
  tildes       | "~~~"            | "~~~"
}

type FenceWidth = Int where 3 <= it <= 5
type Depth = Int where 0 <= it <= 4
data FenceShape { width: FenceWidth, depth: Depth, names_language: Bool }

// A block can hold backticks too, if they're fewer than its own or are indented further.
type BlockLine = ordinary(CodeLine) | fewer_backticks | deeper_backticks(FenceShape)

type Part = prose | indented_prose | gap | code(FenceShape, List<BlockLine>)
type ChoiceCount = Int where 0 <= it <= 3

fn FenceShape.closing(self) -> Text { " ".repeat(@depth) + "`".repeat(@width) }

fn FenceShape.opening(self) -> Text {
  @closing() + if @names_language { "python" } else { "" }
}

fn BlockLine.written(self, fence: FenceShape) -> Text {
  match self {
    :ordinary(line) => line.written
    :fewer_backticks => "`".repeat(fence.width - 1)
    :deeper_backticks(inner) => " ".repeat(fence.depth + 1) + inner.opening()
  }
}

// Returns the lines that the parts should be read as.
fn write_parts(edit source: List<Text>, parts: [Part]) -> List<Text> {
  var shown = List<Text>()
  for at, part in parts {
    match part {
      :prose | :indented_prose => {
        line: Text = if part is :prose { "Line {at}" } else { "  -{at} is a number" }
        source.push(line)
        shown.push(line)
      }
      :gap => source.push("")
      :code(fence, lines) => {
        source.push(fence.opening())
        for line in lines {
          source.push(line.written(fence))
          shown.push(if line is :ordinary(code) { code.shown } else { line.written(fence) })
        }

        source.push(fence.closing())
      }
    }
  }

  shown
}

test "a lesson is read as it was written, with every line in its place" (
  introduction: List<Part>,
  first: (List<Part>, ChoiceCount),
  others: List<(List<Part>, ChoiceCount)>,
  is_from_windows: Bool,
) {
  var source: List<Text> = ["# T"]
  var expected = Lesson { title: "T", introduction: write_parts(edit source, introduction) }
  for at, (parts, choice_count) in [first] + others {
    source.push("## e{at}")
    lines = write_parts(edit source, parts + [:prose])
    choices = List.filled_by(choice_count, choice => "- {at}.{choice}")
    for choice in choices { source.push("- {choice}") }
    expected.exercises.push(Exercise { name: "e{at}", lines, choices })
  }

  expect parse(source.join(if is_from_windows { "\r\n" } else { "\n" })) == expected
}

test "a lesson is refused if any one of its blocks is left open" (
  width: FenceWidth,
  depth: Depth,
  names_language: List<Bool>,
) {
  for left_open in 0..names_language.size {
    var source = "# T\n"
    for at, is_named in names_language {
      fence = FenceShape { width, depth, names_language: is_named }
      source.add("## e{at}\n{fence.opening()}\nx = {at}\n")
      if at != left_open { source.add("{fence.closing()}\n") }
      source.add("- {at}\n")
    }

    expect parse(source) fails Mistake { problem: :unclosed_code, .. }
  }
}

table Markup | text: Str {
  nothing    | ""
  indent     | "  "
  fence      | "```"
  language   | "```python "
  title      | "# "
  heading    | "## "
  choice     | "- "
}

type LooseLine = bare_fence | marked(Markup, Markup)
type LooseLines = List<LooseLine> where it.size <= 6

test "however it's marked up, code is either in the lesson or refused" (lines: LooseLines) {
  var source = "# T\n## a\n?\n", statements = List<Text>()
  for at, line in lines {
    match line {
      :bare_fence => source.add("```\n")
      :marked(before, after) => {
        statements.push("f({at})")
        source.add("{before.text}f({at}){after.text}\n")
      }
    }
  }

  lesson = parse(source) catch Mistake { .. } { return }
  kept = lesson.exercises.flat_map(exercise => [exercise.name] + exercise.lines + exercise.choices)
  for statement in statements { expect kept.any(text => text.contains(statement)) }
}

// Unicode's spaces, and the ones that have no width.
fn every_space() -> List<Text> {
  chars = List.filled_by(0x10000, code => u32(code)).filter_map(code => Char.of(code))
  chars.filter(char => char.is_space() and char != '\n').map(char => "{char}")
    + ["\u{200b}", "\u{2060}", "\u{feff}"]
}

const tidy_lines: List<Text> = ["# T", "## a", "Why?", "- 1", "- 2", "## b", "How?", "## c", "Who?"]

fn trimmed_choices(lesson: Lesson) -> List<(Text, List<Text>)> {
  lesson.exercises.map(exercise => {
    (exercise.name, exercise.choices.map(choice => choice.trim() + ""))
  })
}

test "however a choice or an exercise is spaced, it's kept, or its line is refused" {
  for at, line in tidy_lines {
    (marker, some(text)) = line.cut(' ') else continue
    for space in every_space() {
      spacings: List<Text> = [
        "{space}{line}",
        "{space} {space}{line}",
        "{marker}{space}{text}",
        "{marker}{space} {text}",
        "{space}{marker}{space}{text}",
      ]

      for spaced in spacings {
        var lines = copy tidy_lines
        lines[at] = spaced
        lesson = parse(lines.join("\n")) catch mistake {
          expect mistake.line_number == at + 1
          continue
        }

        expect trimmed_choices(lesson) == [("a", ["1", "2"]), ("b", []), ("c", [])]
      }
    }
  }
}

test "wherever tildes open a block, and however they're indented, that line is refused" {
  for at in 1..=tidy_lines.size {
    for indent in every_space() + [""] {
      for tildes in ["~~~", "~~~~", "~~~python", "~~~ x = 1"] {
        var lines = copy tidy_lines
        lines.insert(at, "{indent}{tildes}\n## comment\nx\n{indent}~~~")
        expect parse(lines.join("\n")) fails Mistake { line_number: at + 1, .. }
      }
    }
  }
}
