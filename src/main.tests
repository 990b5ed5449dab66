// These tests run the real main on a simulated machine.
import server/scenarios { CommandResult, read_file, run_command, write_file }
import /src/record { Answer, Record }
import ./end_to_end/helpers {
  ben, dial, product, quiz, recorded_answers, refused, request, responds, resume, send, sum, sums,
  welcome,
}

// Runs a scene on a simulated machine that has the real main, and the quiz as quiz.md.
pub fn with_tool(scene: fn()) {
  scenarios.run(main, autostart: false, files: [("quiz.md", quiz)], scene)
}

test "screens prints each screen with its size" with scenarios {
  with_tool(() => {
    expected = """
      --- 1/1, 21 bytes
      Welcome
      Quiz
      1: Start
      --- sum 1/1, 36 bytes
      Q1/2
      What is 1+2?
      1: 12
      2: 3
      00:Back
      --- product 1/1, 41 bytes
      Q2/2
      Multiply a by b.
      Type answer
      00:Back
      --- 1/1, 22 bytes
      Done
      1: Finish
      00:Back

      """
    expect run_command("screens quiz.md") == CommandResult { stdout: expected }
    expect run_command("screens quiz.md --limit 38").stdout.contains("--- sum 2/2")
  })
}

test "screens cuts a long line of code, and each piece keeps its indentation" with scenarios {
  with_tool(() => {
    code = "```\nfor i in xs:\n    total = total + price * i\n```"
    write_file("code.md", "# Loops\n## total\n{code}\n- sum\n- product\n")
    expected = "--- 1/1, 22 bytes\nWelcome\nLoops\n1: Start\n"
      + "--- total 1/4, 32 bytes\nQ1/1\nfor i in xs:\n0:More 00:Back\n"
      + "--- total 2/4, 39 bytes\nQ1/1\n    total = total +\n0:More 00:Back\n"
      + "--- total 3/4, 43 bytes\nQ1/1\n    .. price * i\n1: sum\n0:More 00:Back\n"
      + "--- total 4/4, 23 bytes\nQ1/1\n2: product\n00:Back\n"
      + "--- 1/1, 22 bytes\nDone\n1: Finish\n00:Back\n"
    expect run_command("screens code.md --limit 48") == responds(expected)
  })
}

test "a lesson that can't be shown is refused, with the reason" with scenarios {
  with_tool(() => {
    write_file("open.md", "# T\n## a\n```\n")
    expect run_command("screens open.md")
      == refused("line 3 of the lesson: this block of code is never closed")

    write_file("wide.md", "# T\n## a\n?\n- a choice that goes on and on")
    expect run_command("screens wide.md --limit 40")
      == refused(`a screen of 40 bytes has no room for "1: a choice that goes on and on"`)

    expect run_command("screens missing.md")
      == CommandResult { exit_code: 2, stderr: "pager: \"missing.md\": no such file or folder\n" }
    expect run_command("screens quiz.md --limit 31").exit_code == 2
  })
}

test "a slip in a lesson's spacing is refused, with the first such line" with scenarios {
  (source, line_number) = each(
    ("# T\n## a\nPick.\n - one\n- two\n", 4),
    ("# T\n## a\nOne?\n\n ## b\nTwo?\n", 5),
    ("# T\n\n## a\nPick.\n\n-\u{a0}one\n-\u{a0}two\n", 6),
    ("# T\n\n## a\nOne?\n\n\n##\u{a0}b\nTwo?\n", 7),
    ("# T\n## a\nOne?\n~~~python\n## comment\nx = y\n~~~\n", 4),
  )

  with_tool(() => {
    write_file("slip.md", source)
    outcome = run_command(each("screens slip.md", "reply slip.md --session a --text ''"))
    expect outcome.exit_code == 1 and outcome.stdout == ""
    expect outcome.stderr.starts_with("pager: line {line_number} of the lesson: ")
  })
}

test "a slip is shown as it is inside code, and other dashes and hashes are text" with scenarios {
  with_tool(() => {
    text = "-1\n##x\n### x\n"
    code = " - 1\n ## b\n-\u{a0}2\n~~~\n"
    write_file("kept.md", "# T\n## a\nPick.\n{text}```\n{code}```\n- yes\n")
    expect run_command("screens kept.md").stdout
      == "--- 1/1, 18 bytes\nWelcome\nT\n1: Start\n"
        + "--- a 1/1, 58 bytes\nQ1/1\nPick.\n{text}{code}1: yes\n00:Back\n"
        + "--- 1/1, 22 bytes\nDone\n1: Finish\n00:Back\n"
  })
}

test "a session goes on from one run to the next, and repeats don't move it" with scenarios {
  with_tool(() => {
    expect send("") == responds(welcome)
    expect send("1") == responds(sum)
    expect send("1") == responds(sum)
    expect send("1*3") == responds(sum.replace("Q1/2", "Invalid"))
    expect send("1*3") == responds(sum.replace("Q1/2", "Invalid"))
    expect send("1*3*2") == responds(product)
    expect send("1") == responds(product)
    expect send("1*3*2*a*b") == responds("CON Done\n1: Finish\n00:Back")
    expect send("1*3*2*a*b*1") == responds("END Answers saved. Asante!")
    expect send("1*3*2*a*b*1") == responds("END Answers saved. Asante!")
  })
}

test "dialed digits, another screen's choice and a late repeat aren't recorded" with scenarios {
  with_tool(() => {
    write_file("pick.md", "# T\n## pick\nWhich is a loop?\n- for\n- while\n- until\n")
    exchanges = [
      ("7", "CON Welcome\nT\n1: Start"),
      ("7*1", "CON Q1/1\nWhich is a loop?\n1: for\n0:More 00:Back"),
      ("7*1*2", "CON Invalid\nWhich is a loop?\n1: for\n0:More 00:Back"),
      ("7*1*2*1", "CON Done\n1: Finish\n00:Back"),
      ("7*1", "CON Done\n1: Finish\n00:Back"),
      ("7*1*2*1*1", "END Answers saved. Asante!"),
    ]

    for (text, response) in exchanges {
      expect run_command("reply pick.md --session a --text '{text}' --limit 46")
        == responds(response)
    }

    expected = `{"lesson":"T","finished":true,`
      + `"answers":[{"exercise":"pick","choice":1,"text":"for"}],`
      + `"history":[{"event":"answered","exercise":"pick","choice":1,"text":"for"}]}`
    expect run_command("record --session a --json") == responds(expected + "\n")
  })
}

test "the record has the answers and the backtracking, without the noise" with scenarios {
  with_tool(() => {
    _ = dial(
      "s1",
      ["", "1", "1*9", "1*9*1", "1*9*1", "1*9*1*00", "1*9*1*00*2", "1*9*1*00*2*a*b"],
      phone: none,
    )
    expected = """
      Quiz (not finished)
      Answers:
        sum: chose 2 "3"
        product: typed "a*b"
      History:
        sum: chose 1 "12"
        sum: went back
        sum: chose 2 "3"
        product: typed "a*b"

      """
    expect run_command("record --session s1") == CommandResult { stdout: expected }

    _ = dial("s1", ["1*9*1*00*2*a*b*1"], phone: none)
    expect run_command("record --session s1 --json").stdout
      == `{"lesson":"Quiz","finished":true,"answers":[{"exercise":"sum","choice":2,"text":"3"},`
        + `{"exercise":"product","text":"a*b"}],"history":[`
        + `{"event":"answered","exercise":"sum","choice":1,"text":"12"},`
        + `{"event":"went_back","exercise":"sum"},`
        + `{"event":"answered","exercise":"sum","choice":2,"text":"3"},`
        + `{"event":"answered","exercise":"product","text":"a*b"}]}`
        + "\n"
    expect run_command("record --session s2").exit_code == 2
  })
}

test "a typed answer reaches the record as it was typed" with scenarios {
  answer = each("  return x ", "*", "**kwargs*", "0", "Print(É)", "%2A+\\n")
  with_tool(() => {
    _ = dial("s1", ["", "1", "1*1", "1*1*{answer}", "1*1*{answer}*1"], phone: none)
    printed = run_command("record --session s1 --json").stdout
    expect json.decode<Record>(printed).answers[1] == Answer { exercise: "product", text: answer }
  })
}

test "a typed answer can't forge a line of the record, or control the terminal" with scenarios {
  with_tool(() => {
    _ = dial("s1", ["", "1", "1*1", "1*1* x\n  sum: went back\u{1b}\u{9b}"], phone: none)
    report = run_command("record --session s1").stdout
    expect report.lines().size == 7
    expect not report.replace("\n", "").has_controls()
  })
}

test "a new session's screens fill the limit that it was given, or else 160 bytes" with scenarios {
  (option, limit) = each(("--limit 40", 40), ("--limit 182", 182), ("", 160))
  with_tool(() => {
    write_file("quiz.md", "# T\n## a\n" + "x".repeat(400) + "\n- yes")
    expect run_command("{request("s1", "", phone: none)} {option}").exit_code == 0
    _ = dial("s1", ["1"], phone: none)

    // The notice of an invalid reply makes a screen as large as it gets.
    expect send("1*9").stdout.size == "CON ".size + limit
  })
}

test "a response ends with a newline only on a terminal" with scenarios {
  with_tool(() => {
    expect send("") == responds(welcome)
    expect run_command(request("s1", "", phone: none), has_terminal: true)
      == responds(welcome + "\n")
  })
}

test "a new lesson file or limit reaches only new sessions" with scenarios {
  with_tool(() => {
    _ = dial("s1", [""], phone: none)
    write_file("quiz.md", "# Other\n## sum\nWhat is 1+2?\n- 3\n- 12")
    expect run_command(request("s1", "1", phone: none) + " --limit 38") == responds(sum)
    expect run_command("reply quiz.md --session s2 --text ''")
      == responds("CON Welcome\nOther\n1: Start")

    write_file("quiz.md", each("half saved", "# Quiz\n ## slip"))
    expect send("1*2") == responds(product)
  })
}

test "a session's id can begin with a dash" with scenarios {
  id = each("-Kx3_a9", "--help", "--text", "--")
  with_tool(() => {
    expect run_command("reply quiz.md --session {id} --text ''") == responds(welcome)
    expect run_command("reply quiz.md --session {id} --text 1") == responds(sum)
    expect run_command("record --session {id}").stdout.starts_with("Quiz (not finished)")
  })
}

test "anything but a phone number is a wrong option" with scenarios {
  with_tool(() => {
    expect run_command(request("a", "", each("", "ann", "071234567", "-1234567"))).exit_code == 2
    expect read_file("sessions/a.json") is none
  })
}

test "a student is reminded of each answer that they took back" with scenarios {
  with_tool(() => {
    write_file("quiz.md", sums)
    stars = "Write 6 times 7.\nType answer\n00:Back"
    half = "What is 8 // 2?\n1: 2\n2: 4\n00:Back"
    expect send("") == responds("CON Welcome\nSums\n1: Start")
    expect send("1") == responds("CON Q1/2\n{stars}")
    expect send("1*6+7") == responds("CON Q2/2\n{half}")
    expect send("1*6+7*2") == responds("CON Done\n1: Finish\n00:Back")
    expect send("1*6+7*2*00") == responds("CON Q2/2\nWas: choice 2\n{half}")
    expect send("1*6+7*2*00*00") == responds("CON Q1/2\nWas: 6+7\n{stars}")
    expect send("1*6+7*2*00*00*6*7") == responds("CON Q2/2\nWas: choice 2\n{half}")
    expect send("1*6+7*2*00*00*6*7*00") == responds("CON Q1/2\nWas: 6*7\n{stars}")
  })
}

test "a reminder lasts through Invalid, repeats and Carry on, in its own attempt" with scenarios {
  with_tool(() => {
    reminded = sum.replace("Q1/2", "Q1/2\nWas: choice 2")
    expect dial("a", ["", "1", "1*2", "1*2*00"]) == reminded
    expect dial("a", ["1*2*00", "1"]) == reminded
    expect dial("a", ["1*2*00*9"]) == reminded.replace("Q1/2", "Invalid")
    expect dial("ben", ["", "1"], ben) == sum

    expect dial("b", [""]) == resume
    expect dial("b", ["1"]) == reminded
    expect recorded_answers("b") == []
    expect run_command("class quiz.md").stdout.count("0/2 answered") == 2
    expect dial("c", ["", "2", "2*1"]) == sum
  })
}

test "a reminder has the room that its own call's limit leaves" with scenarios {
  with_tool(() => {
    answer = "x".repeat(60)
    texts: List<Text> = ["", "1", "1*2", "1*2*{answer}"]
    for text in texts {
      _ = dial("a", [text], options: "--limit 60")
      expect run_command(request("s1", text, phone: none) + " --limit 60").exit_code == 0
    }

    // These requests name the default limit, but their calls keep the one that they began with.
    shortened = product.replace("Q2/2", "Q2/2\nWas: {"x".repeat(11)}..")
    expect shortened.size == "CON ".size + 60
    expect send("1*2*{answer}*00") == responds(shortened)
    expect dial("a", ["1*2*{answer}*00"]) == shortened

    expect dial("b", ["", "1", "1"]) == product.replace("Q2/2", "Q2/2\nWas: {answer}")
    expect dial("c", ["", "1"], options: "--limit 60") == shortened
  })
}
