test "a lesson has a title, an introduction and exercises" {
  source = "\n# Loops\nKaribu!\n\n## sum\nWhat is 1+2?\n\n- 3\n- 12\n## word\nName a loop.\n"
  expect parse(source) == Lesson {
    title: "Loops",
    introduction: ["Karibu!"],
    exercises: [
      Exercise { name: "sum", lines: ["What is 1+2?"], choices: ["3", "12"] },
      Exercise { name: "word", lines: ["Name a loop."] },
    ],
  }
}

test "code keeps its indentation, its blank lines and whatever looks like a marker" {
  source = "# T\n## a\n```python\nif x:\n    y()  \n\n## note\n- 1\n```\n-   indented"
  expect parse(source).exercises == [
    Exercise {
      name: "a",
      lines: ["if x:", "    y()", "", "## note", "- 1"],
      choices: ["  indented"],
    },
  ]
}

test "a file from Windows reads the same" {
  expect parse("\u{feff}# T\r\n## a\r\n```\r\n  x\r\n```\r\n") == parse("# T\n## a\n  x")
}

expect expand_tabs("\t\tx") == "        x"
expect expand_tabs("  \té\ty") == "    é   y"
expect parse("# T\n## a\n-1 is odd").exercises[0].lines == ["-1 is odd"]

test "a mistake names its line" {
  expect parse("") fails Mistake { line_number: 1, problem: :no_title }
  expect parse("\n## a\nx") fails Mistake { line_number: 2, problem: :no_title }
  expect parse("# \n## a\nx") fails Mistake { line_number: 1, problem: :no_title }
  expect parse("# T\nx") fails Mistake { line_number: 2, problem: :no_exercises }
  expect parse("# T\n##\nx") fails Mistake { line_number: 2, problem: :no_name }
  expect parse("# T\n## a\nx\n## a\ny") fails Mistake { line_number: 4, problem: :repeated_name }
  expect parse("# T\n## a\n- 1\n## b\nx") fails Mistake { line_number: 2, problem: :no_question }
  expect parse("# T\n## a\nx\n## b") fails Mistake { line_number: 4, problem: :no_question }
  expect parse("# T\n## a\nx\n- ") fails Mistake { line_number: 4, problem: :empty_choice }
  expect parse("# T\n- 1") fails Mistake { line_number: 2, problem: :stray_choice }
  expect parse("# T\n## a\nx\n- 1\ny") fails Mistake {
    line_number: 5,
    problem: :text_after_choices,
  }

  expect parse("# T\n## a\n```\nx") fails Mistake { line_number: 3, problem: :unclosed_code }
  expect parse("# T\n## a\nx\u{1b}y") fails Mistake { line_number: 3, problem: :control_character }
}

test "any lines are read as a lesson or refused" (lines: List<Text>) {
  lesson = parse("# T\n## a\n" + lines.join("\n")) catch Mistake { .. } { return }
  expect lesson.exercises.all(exercise => not exercise.lines.is_empty())
}
