// The screens command, and the options. The other tests of the whole program are in end_to_end/.
import server/scenarios { CommandResult, read_file, run_command, write_file }
import ./end_to_end/helpers { dial, product, quiz, refused, request, responds, send, sum, welcome }

// Runs a scene on a simulated machine that has the real main, and the quiz as quiz.md.
pub fn with_tool(scene: fn()) {
  scenarios.run(main, autostart: false, files: [("quiz.md", quiz)], scene)
}

test "screens prints each screen with its size" with scenarios {
  with_tool(() => {
    expected = """
      --- 1/1, 21 bytes
      Welcome
      Quiz
      1: Start
      --- sum 1/1, 36 bytes
      Q1/2
      What is 1+2?
      1: 12
      2: 3
      00:Back
      --- product 1/1, 41 bytes
      Q2/2
      Multiply a by b.
      Type answer
      00:Back
      --- 1/1, 22 bytes
      Done
      1: Finish
      00:Back

      """
    expect run_command("screens quiz.md") == CommandResult { stdout: expected }
    expect run_command("screens quiz.md --limit 38").stdout.contains("--- sum 2/2")
  })
}

test "screens cuts a long line of code, and each piece keeps its indentation" with scenarios {
  with_tool(() => {
    code = "```\nfor i in xs:\n    total = total + price * i\n```"
    write_file("code.md", "# Loops\n## total\n{code}\n- sum\n- product\n")
    expected = "--- 1/1, 22 bytes\nWelcome\nLoops\n1: Start\n"
      + "--- total 1/4, 32 bytes\nQ1/1\nfor i in xs:\n0:More 00:Back\n"
      + "--- total 2/4, 39 bytes\nQ1/1\n    total = total +\n0:More 00:Back\n"
      + "--- total 3/4, 43 bytes\nQ1/1\n    .. price * i\n1: sum\n0:More 00:Back\n"
      + "--- total 4/4, 23 bytes\nQ1/1\n2: product\n00:Back\n"
      + "--- 1/1, 22 bytes\nDone\n1: Finish\n00:Back\n"
    expect run_command("screens code.md --limit 48") == responds(expected)
  })
}

test "a lesson that can't be shown is refused, with the reason" with scenarios {
  with_tool(() => {
    write_file("open.md", "# T\n## a\n```\n")
    expect run_command("screens open.md")
      == refused("line 3 of the lesson: this block of code is never closed")

    write_file("wide.md", "# T\n## a\n?\n- a choice that goes on and on")
    expect run_command("screens wide.md --limit 40")
      == refused(`a screen of 40 bytes has no room for "1: a choice that goes on and on"`)

    expect run_command("screens missing.md")
      == CommandResult { exit_code: 2, stderr: "pager: \"missing.md\": no such file or folder\n" }
    expect run_command("screens quiz.md --limit 31").exit_code == 2
  })
}

test "a slip in a lesson's spacing is refused, with the first such line" with scenarios {
  (source, line_number) = each(
    ("# T\n## a\nPick.\n - one\n- two\n", 4),
    ("# T\n## a\nOne?\n\n ## b\nTwo?\n", 5),
    ("# T\n\n## a\nPick.\n\n-\u{a0}one\n-\u{a0}two\n", 6),
    ("# T\n\n## a\nOne?\n\n\n##\u{a0}b\nTwo?\n", 7),
    ("# T\n## a\nOne?\n~~~python\n## comment\nx = y\n~~~\n", 4),
  )

  with_tool(() => {
    write_file("slip.md", source)
    outcome = run_command(each("screens slip.md", "reply slip.md --session a --text ''"))
    expect outcome.exit_code == 1 and outcome.stdout == ""
    expect outcome.stderr.starts_with("pager: line {line_number} of the lesson: ")
  })
}

test "a slip is shown as it is inside code, and other dashes and hashes are text" with scenarios {
  with_tool(() => {
    text = "-1\n##x\n### x\n"
    code = " - 1\n ## b\n-\u{a0}2\n~~~\n"
    write_file("kept.md", "# T\n## a\nPick.\n{text}```\n{code}```\n- yes\n")
    expect run_command("screens kept.md").stdout
      == "--- 1/1, 18 bytes\nWelcome\nT\n1: Start\n"
        + "--- a 1/1, 58 bytes\nQ1/1\nPick.\n{text}{code}1: yes\n00:Back\n"
        + "--- 1/1, 22 bytes\nDone\n1: Finish\n00:Back\n"
  })
}

test "a new session's screens fill the limit that it was given, or else 160 bytes" with scenarios {
  (option, limit) = each(("--limit 40", 40), ("--limit 182", 182), ("", 160))
  with_tool(() => {
    write_file("quiz.md", "# T\n## a\n" + "x".repeat(400) + "\n- yes")
    expect run_command("{request("s1", "", phone: none)} {option}").exit_code == 0
    _ = dial("s1", ["1"], phone: none)

    // The notice of an invalid reply makes a screen as large as it gets.
    expect send("1*9").stdout.size == "CON ".size + limit
  })
}

test "a response ends with a newline only on a terminal" with scenarios {
  with_tool(() => {
    expect send("") == responds(welcome)
    expect run_command(request("s1", "", phone: none), has_terminal: true)
      == responds(welcome + "\n")
  })
}

test "a session's id can begin with a dash" with scenarios {
  id = each("-Kx3_a9", "--help", "--text", "--")
  with_tool(() => {
    expect run_command("reply quiz.md --session {id} --text ''") == responds(welcome)
    expect run_command("reply quiz.md --session {id} --text 1") == responds(sum)
    expect run_command("record --session {id}").stdout.starts_with("Quiz (not finished)")
  })
}

test "anything but a phone number is a wrong option" with scenarios {
  with_tool(() => {
    expect run_command(request("a", "", each("", "ann", "071234567", "-1234567"))).exit_code == 2
    expect read_file("sessions/a.json") is none
  })
}
