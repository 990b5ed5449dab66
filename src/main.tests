// These tests run the real main on a simulated machine.
import file_details
import system
import server/scenarios { CommandResult, main_host, read_file, run_command, write_file }
import /src/record { Answer, Record }
import ./end_to_end/helpers {
  ben, continued, dial, product, quiz, recorded_answers, refused, request, responds, resume, send,
  student_file, sum, sums, welcome,
}

// Runs a scene on a simulated machine that has the real main, and the quiz as quiz.md.
pub fn with_tool(scene: fn()) {
  scenarios.run(main, autostart: false, files: [("quiz.md", quiz)], scene)
}

test "screens prints each screen with its size" with scenarios {
  with_tool(() => {
    expected = """
      --- 1/1, 21 bytes
      Welcome
      Quiz
      1: Start
      --- sum 1/1, 36 bytes
      Q1/2
      What is 1+2?
      1: 12
      2: 3
      00:Back
      --- product 1/1, 41 bytes
      Q2/2
      Multiply a by b.
      Type answer
      00:Back
      --- 1/1, 22 bytes
      Done
      1: Finish
      00:Back

      """
    expect run_command("screens quiz.md") == CommandResult { stdout: expected }
    expect run_command("screens quiz.md --limit 38").stdout.contains("--- sum 2/2")
  })
}

test "screens cuts a long line of code, and each piece keeps its indentation" with scenarios {
  with_tool(() => {
    code = "```\nfor i in xs:\n    total = total + price * i\n```"
    write_file("code.md", "# Loops\n## total\n{code}\n- sum\n- product\n")
    expected = "--- 1/1, 22 bytes\nWelcome\nLoops\n1: Start\n"
      + "--- total 1/4, 32 bytes\nQ1/1\nfor i in xs:\n0:More 00:Back\n"
      + "--- total 2/4, 39 bytes\nQ1/1\n    total = total +\n0:More 00:Back\n"
      + "--- total 3/4, 43 bytes\nQ1/1\n    .. price * i\n1: sum\n0:More 00:Back\n"
      + "--- total 4/4, 23 bytes\nQ1/1\n2: product\n00:Back\n"
      + "--- 1/1, 22 bytes\nDone\n1: Finish\n00:Back\n"
    expect run_command("screens code.md --limit 48") == responds(expected)
  })
}

test "a lesson that can't be shown is refused, with the reason" with scenarios {
  with_tool(() => {
    write_file("open.md", "# T\n## a\n```\n")
    expect run_command("screens open.md")
      == refused("line 3 of the lesson: this block of code is never closed")

    write_file("wide.md", "# T\n## a\n?\n- a choice that goes on and on")
    expect run_command("screens wide.md --limit 40")
      == refused(`a screen of 40 bytes has no room for "1: a choice that goes on and on"`)

    expect run_command("screens missing.md")
      == CommandResult { exit_code: 2, stderr: "pager: \"missing.md\": no such file or folder\n" }
    expect run_command("screens quiz.md --limit 31").exit_code == 2
  })
}

test "a slip in a lesson's spacing is refused, with the first such line" with scenarios {
  (source, line_number) = each(
    ("# T\n## a\nPick.\n - one\n- two\n", 4),
    ("# T\n## a\nOne?\n\n ## b\nTwo?\n", 5),
    ("# T\n\n## a\nPick.\n\n-\u{a0}one\n-\u{a0}two\n", 6),
    ("# T\n\n## a\nOne?\n\n\n##\u{a0}b\nTwo?\n", 7),
    ("# T\n## a\nOne?\n~~~python\n## comment\nx = y\n~~~\n", 4),
  )

  with_tool(() => {
    write_file("slip.md", source)
    outcome = run_command(each("screens slip.md", "reply slip.md --session a --text ''"))
    expect outcome.exit_code == 1 and outcome.stdout == ""
    expect outcome.stderr.starts_with("pager: line {line_number} of the lesson: ")
  })
}

test "a slip is shown as it is inside code, and other dashes and hashes are text" with scenarios {
  with_tool(() => {
    text = "-1\n##x\n### x\n"
    code = " - 1\n ## b\n-\u{a0}2\n~~~\n"
    write_file("kept.md", "# T\n## a\nPick.\n{text}```\n{code}```\n- yes\n")
    expect run_command("screens kept.md").stdout
      == "--- 1/1, 18 bytes\nWelcome\nT\n1: Start\n"
        + "--- a 1/1, 58 bytes\nQ1/1\nPick.\n{text}{code}1: yes\n00:Back\n"
        + "--- 1/1, 22 bytes\nDone\n1: Finish\n00:Back\n"
  })
}

test "a session goes on from one run to the next, and repeats don't move it" with scenarios {
  with_tool(() => {
    expect send("") == responds(welcome)
    expect send("1") == responds(sum)
    expect send("1") == responds(sum)
    expect send("1*3") == responds(sum.replace("Q1/2", "Invalid"))
    expect send("1*3") == responds(sum.replace("Q1/2", "Invalid"))
    expect send("1*3*2") == responds(product)
    expect send("1") == responds(product)
    expect send("1*3*2*a*b") == responds("CON Done\n1: Finish\n00:Back")
    expect send("1*3*2*a*b*1") == responds("END Answers saved. Asante!")
    expect send("1*3*2*a*b*1") == responds("END Answers saved. Asante!")
  })
}

test "dialed digits, another screen's choice and a late repeat aren't recorded" with scenarios {
  with_tool(() => {
    write_file("pick.md", "# T\n## pick\nWhich is a loop?\n- for\n- while\n- until\n")
    exchanges = [
      ("7", "CON Welcome\nT\n1: Start"),
      ("7*1", "CON Q1/1\nWhich is a loop?\n1: for\n0:More 00:Back"),
      ("7*1*2", "CON Invalid\nWhich is a loop?\n1: for\n0:More 00:Back"),
      ("7*1*2*1", "CON Done\n1: Finish\n00:Back"),
      ("7*1", "CON Done\n1: Finish\n00:Back"),
      ("7*1*2*1*1", "END Answers saved. Asante!"),
    ]

    for (text, response) in exchanges {
      expect run_command("reply pick.md --session a --text '{text}' --limit 46")
        == responds(response)
    }

    expected = `{"lesson":"T","finished":true,`
      + `"answers":[{"exercise":"pick","choice":1,"text":"for"}],`
      + `"history":[{"event":"answered","exercise":"pick","choice":1,"text":"for"}]}`
    expect run_command("record --session a --json") == responds(expected + "\n")
  })
}

test "the record has the answers and the backtracking, without the noise" with scenarios {
  with_tool(() => {
    _ = dial(
      "s1",
      ["", "1", "1*9", "1*9*1", "1*9*1", "1*9*1*00", "1*9*1*00*2", "1*9*1*00*2*a*b"],
      phone: none,
    )
    expected = """
      Quiz (not finished)
      Answers:
        sum: chose 2 "3"
        product: typed "a*b"
      History:
        sum: chose 1 "12"
        sum: went back
        sum: chose 2 "3"
        product: typed "a*b"

      """
    expect run_command("record --session s1") == CommandResult { stdout: expected }

    _ = dial("s1", ["1*9*1*00*2*a*b*1"], phone: none)
    expect run_command("record --session s1 --json").stdout
      == `{"lesson":"Quiz","finished":true,"answers":[{"exercise":"sum","choice":2,"text":"3"},`
        + `{"exercise":"product","text":"a*b"}],"history":[`
        + `{"event":"answered","exercise":"sum","choice":1,"text":"12"},`
        + `{"event":"went_back","exercise":"sum"},`
        + `{"event":"answered","exercise":"sum","choice":2,"text":"3"},`
        + `{"event":"answered","exercise":"product","text":"a*b"}]}`
        + "\n"
    expect run_command("record --session s2").exit_code == 2
  })
}

test "a typed answer reaches the record as it was typed" with scenarios {
  answer = each("  return x ", "*", "**kwargs*", "0", "Print(É)", "%2A+\\n")
  with_tool(() => {
    _ = dial("s1", ["", "1", "1*1", "1*1*{answer}", "1*1*{answer}*1"], phone: none)
    printed = run_command("record --session s1 --json").stdout
    expect json.decode<Record>(printed).answers[1] == Answer { exercise: "product", text: answer }
  })
}

test "a typed answer can't forge a line of the record, or control the terminal" with scenarios {
  with_tool(() => {
    _ = dial("s1", ["", "1", "1*1", "1*1* x\n  sum: went back\u{1b}\u{9b}"], phone: none)
    report = run_command("record --session s1").stdout
    expect report.lines().size == 7
    expect not report.replace("\n", "").has_controls()
  })
}

test "a new session's screens fill the limit that it was given, or else 160 bytes" with scenarios {
  (option, limit) = each(("--limit 40", 40), ("--limit 182", 182), ("", 160))
  with_tool(() => {
    write_file("quiz.md", "# T\n## a\n" + "x".repeat(400) + "\n- yes")
    expect run_command("{request("s1", "", phone: none)} {option}").exit_code == 0
    _ = dial("s1", ["1"], phone: none)

    // The notice of an invalid reply makes a screen as large as it gets.
    expect send("1*9").stdout.size == "CON ".size + limit
  })
}

test "a response ends with a newline only on a terminal" with scenarios {
  with_tool(() => {
    expect send("") == responds(welcome)
    expect run_command(request("s1", "", phone: none), has_terminal: true)
      == responds(welcome + "\n")
  })
}

test "a new lesson file or limit reaches only new sessions" with scenarios {
  with_tool(() => {
    _ = dial("s1", [""], phone: none)
    write_file("quiz.md", "# Other\n## sum\nWhat is 1+2?\n- 3\n- 12")
    expect run_command(request("s1", "1", phone: none) + " --limit 38") == responds(sum)
    expect run_command("reply quiz.md --session s2 --text ''")
      == responds("CON Welcome\nOther\n1: Start")

    write_file("quiz.md", each("half saved", "# Quiz\n ## slip"))
    expect send("1*2") == responds(product)
  })
}

test "a session's id can begin with a dash" with scenarios {
  id = each("-Kx3_a9", "--help", "--text", "--")
  with_tool(() => {
    expect run_command("reply quiz.md --session {id} --text ''") == responds(welcome)
    expect run_command("reply quiz.md --session {id} --text 1") == responds(sum)
    expect run_command("record --session {id}").stdout.starts_with("Quiz (not finished)")
  })
}

test "a student's call goes on under any form of their number" with scenarios {
  with_tool(() => {
    expect dial("a", [""], "0712345678") == welcome
    expect dial("a", ["1"], "254712345678") == sum
    expect dial("a", ["1*2"], "+254712345678") == product
    expect run_command(request("a", "2"))
      == refused("the text doesn't continue this session's earlier requests")
    expect run_command("record --session a").stdout
      == "Quiz (not finished)\nAnswers:\n  sum: chose 2 \"3\"\nHistory:\n  sum: chose 2 \"3\"\n"
  })
}

test "anything but a phone number is a wrong option" with scenarios {
  with_tool(() => {
    expect run_command(request("a", "", each("", "ann", "071234567", "-1234567"))).exit_code == 2
    expect read_file("sessions/a.json") is none
  })
}

test "each request has to name the student that its call's first did" with scenarios {
  with_tool(() => {
    _ = dial("s1", ["", "1"], phone: none)
    _ = dial("closed", [""])
    _ = dial("a", [""])
    files = ["sessions/s1.json", "sessions/a.json", student_file("+254712345678")]
    before = files.map(path => read_file(path))

    wrong = each(
      request("s1", "1*1"),
      request("a", "1", ben),
      request("closed", "1", ben),
      "reply quiz.md --session a --text 1",
    )

    expect run_command(wrong) == refused("--phone doesn't match this session's first request")
    expect files.map(path => read_file(path)) == before
    expect read_file(student_file("+254722000111")) is none
    expect read_file("sessions/students/+254722000111.arrival") is none
  })
}

test "a new call closes only that student's calls for the lesson of that title" with scenarios {
  with_tool(() => {
    _ = dial("s1", ["", "1"], phone: none)
    _ = dial("ben", ["", "1"], ben)
    _ = dial("first", ["", "1", "1*2"])

    // This title is too long for a file's name, and isn't a safe one.
    write_file("quiz.md", quiz.replace("Quiz", "../Quiz".repeat(50)))
    _ = dial("other", [""], options: "--limit 500")
    expect dial("first", ["1*2"]) == product

    write_file("copy.md", quiz)
    expect run_command(request("second", "").replace("quiz.md", "copy.md")) == responds(resume)
    expect dial("first", [each("", "1*2", "1*2*x", "unrelated")]) == continued
    expect recorded_answers("first") == ["3"]

    expect dial("other", ["1"]) == sum
    expect dial("ben", ["1*1"], ben) == product
    expect send("1*1") == responds(product)
  })
}

test "a new call that's refused closes nothing" with scenarios {
  with_tool(() => {
    _ = dial("a", ["", "1"])
    write_file("quiz.md", quiz + "- a choice that goes on and on")
    expect run_command(request("b", "") + " --limit 40").exit_code == 1
    expect read_file("sessions/b.json") is none
    expect dial("a", ["1*1"]) == product
  })
}

test "Restart takes the lesson and the limit as they were when the call began" with scenarios {
  with_tool(() => {
    _ = dial("a", ["", "1", "1*2"])
    write_file("quiz.md", "# Quiz\nThis is the second edition.\n## a\nWhy?")
    expect dial("b", [""]) == resume

    write_file("quiz.md", each(quiz, "half saved"))
    expect dial("b", ["2"], options: "--limit 40")
      == "CON Welcome\nQuiz\nThis is the second edition.\n1: Start"
    expect recorded_answers("a") == ["3"]
    expect recorded_answers("b") == []
  })
}

test "each call's record is that of the whole attempt" with scenarios {
  with_tool(() => {
    _ = dial("a", ["", "1", "1*1"])
    _ = dial("b", ["", "9"])
    expect dial("c", ["", "1", "1*00", "1*00*2"]) == product
    expected = """
      Quiz (not finished)
      Answers:
        sum: chose 2 "3"
      History:
        sum: chose 1 "12"
        sum: went back
        sum: chose 2 "3"

      """
    expect run_command("record --session {each("a", "b", "c")}") == responds(expected)
  })
}

test "a student carries on after a dropped call" with scenarios {
  with_tool(() => {
    write_file("quiz.md", sums)
    half = "CON Q2/2\nWhat is 8 // 2?\n1: 2\n2: 4\n00:Back"
    expect dial("a", [""]) == "CON Welcome\nSums\n1: Start"
    expect dial("a", ["1"]) == "CON Q1/2\nWrite 6 times 7.\nType answer\n00:Back"
    expect dial("a", ["1*6*7"], "254712345678") == half
    expect dial("b", [""], "+254712345678") == resume
    expect dial("a", ["1*6*7*1"]) == continued
    expect run_command(request("b", "2", ben))
      == refused("--phone doesn't match this session's first request")
    expect dial("b", ["1"], "+254712345678") == half
    expect run_command("class quiz.md")
      == responds("+254712345678 attempt 1: 1/2 answered, not finished\n  stars: typed \"6*7\"\n")
  })
}

test "a student is reminded of each answer that they took back" with scenarios {
  with_tool(() => {
    write_file("quiz.md", sums)
    stars = "Write 6 times 7.\nType answer\n00:Back"
    half = "What is 8 // 2?\n1: 2\n2: 4\n00:Back"
    expect send("") == responds("CON Welcome\nSums\n1: Start")
    expect send("1") == responds("CON Q1/2\n{stars}")
    expect send("1*6+7") == responds("CON Q2/2\n{half}")
    expect send("1*6+7*2") == responds("CON Done\n1: Finish\n00:Back")
    expect send("1*6+7*2*00") == responds("CON Q2/2\nWas: choice 2\n{half}")
    expect send("1*6+7*2*00*00") == responds("CON Q1/2\nWas: 6+7\n{stars}")
    expect send("1*6+7*2*00*00*6*7") == responds("CON Q2/2\nWas: choice 2\n{half}")
    expect send("1*6+7*2*00*00*6*7*00") == responds("CON Q1/2\nWas: 6*7\n{stars}")
  })
}

test "a reminder lasts through Invalid, repeats and Carry on, in its own attempt" with scenarios {
  with_tool(() => {
    reminded = sum.replace("Q1/2", "Q1/2\nWas: choice 2")
    expect dial("a", ["", "1", "1*2", "1*2*00"]) == reminded
    expect dial("a", ["1*2*00", "1"]) == reminded
    expect dial("a", ["1*2*00*9"]) == reminded.replace("Q1/2", "Invalid")
    expect dial("ben", ["", "1"], ben) == sum

    expect dial("b", [""]) == resume
    expect dial("b", ["1"]) == reminded
    expect recorded_answers("b") == []
    expect run_command("class quiz.md").stdout.count("0/2 answered") == 2
    expect dial("c", ["", "2", "2*1"]) == sum
  })
}

test "a reminder has the room that its own call's limit leaves" with scenarios {
  with_tool(() => {
    answer = "x".repeat(60)
    texts: List<Text> = ["", "1", "1*2", "1*2*{answer}"]
    for text in texts {
      _ = dial("a", [text], options: "--limit 60")
      expect run_command(request("s1", text, phone: none) + " --limit 60").exit_code == 0
    }

    // These requests name the default limit, but their calls keep the one that they began with.
    shortened = product.replace("Q2/2", "Q2/2\nWas: {"x".repeat(11)}..")
    expect shortened.size == "CON ".size + 60
    expect send("1*2*{answer}*00") == responds(shortened)
    expect dial("a", ["1*2*{answer}*00"]) == shortened

    expect dial("b", ["", "1", "1"]) == product.replace("Q2/2", "Q2/2\nWas: {answer}")
    expect dial("c", ["", "1"], options: "--limit 60") == shortened
  })
}

test "class lists by number and then attempt, each with its own total" with scenarios {
  with_tool(() => {
    _ = dial("s1", ["", "1", "1*1"], phone: none)
    _ = dial("short", [""], "9999999")
    _ = dial("long", [""], "2547123456780")
    _ = dial("a", ["", "1", "1*1", "1*1*00", "1*1*00*2"])
    write_file("quiz.md", "# Other\n## why\nWhy?")
    _ = dial("other", [""], ben)
    write_file("quiz.md", "# Quiz\n## why\nWhy?")
    _ = dial("b", ["", "2", "2*1", "2*1*so", "2*1*so*1"])

    expected = """
      +254712345678 attempt 1: 1/2 answered, not finished
        sum: chose 2 "3"
      +254712345678 attempt 2: 1/1 answered, finished
        why: typed "so"
      +2547123456780 attempt 1: 0/2 answered, not finished
      +9999999 attempt 1: 0/2 answered, not finished

      """
    expect run_command("class quiz.md") == responds(expected)
  })
}

test "class --json has each record, after its phone and attempt" with scenarios {
  with_tool(() => {
    _ = dial("a", ["", "1", "1*1", "1*1*00", "1*1*00*2"], options: "--data d")
    _ = dial("b", ["", "2"], options: "--data d")
    first = run_command("record --session a --data d --json").stdout.trim()[1..] + ""
    second = `"lesson":"Quiz","finished":false,"answers":[],"history":[]}`
    expect run_command("class quiz.md --data d --json").stdout
      == `[{"phone":"+254712345678","attempt":1,`
        + first
        + `,{"phone":"+254712345678","attempt":2,`
        + second
        + "]\n"
  })
}

test "class prints nothing for a lesson with no attempts, or with no data folder" with scenarios {
  with_tool(() => {
    if each(false, true) { _ = dial("s1", ["", "1"], phone: none) }
    expect run_command("class quiz.md") == responds("")
    expect run_command("class quiz.md --json") == responds("[]\n")
    expect run_command("class missing.md").exit_code == 2
  })
}

test "class reports a damaged student, and lists the others" with scenarios {
  with_tool(() => {
    _ = dial("ben", [""], ben)
    write_file(student_file("0722000111"), "not a name that the program gives a file")
    command = each("class quiz.md", "class quiz.md --json")
    sound = run_command(command)
    expect sound.exit_code == 0 and sound.stdout.count("+254722000111") == 1

    // The second of these makes the student's file a folder, which can't be read.
    write_file(student_file("+254712345678") + each("", "/inside"), "\{")
    outcome = run_command(command)
    expect outcome.exit_code == 1 and outcome.stdout == sound.stdout
    expect outcome.stderr.lines().size == 1 and outcome.stderr.contains("+254712345678")
  })
}

test "class names a mistyped data folder, but one with no attempts is an empty class"
    with scenarios {
  with_tool(() => {
    write_file("kept/note.txt", "No calls yet.\n")
    expect run_command("class quiz.md --data kept --json") == responds("[]\n")
    expect run_command("class quiz.md --data sesions --json")
      == CommandResult { exit_code: 2, stderr: "pager: \"sesions\": no such file or folder\n" }
  })
}

// Moves a file or a folder away, and leaves a link that leads nowhere.
fn break_link(name: Str) {
  main_host().run_function(() => {
    path = system.any_path(name)
    io.rename(path, "{path}.moved")
    file_details.make_symlink("nowhere", path)
  })
}

test "whatever is broken on the way to a student's file, class names it" with scenarios {
  with_tool(() => {
    _ = dial("ben", [""], ben)
    command = "class quiz.md {each("", "--json")} {each("", "--data sessions")}"
    without_ann = run_command(command).stdout
    _ = dial("a", [""])

    names = student_file("+254712345678").split('/').map(name => name + "")
    depth = each(1..=names.size)
    broken = names[..depth].join("/")
    break_link(broken)

    outcome = run_command(command)
    expect outcome.stderr == "pager: \"{broken}\": no such file or folder\n"
    expect (outcome.exit_code, outcome.stdout)
      == if depth == names.size { (1, without_ann) } else { (2, "") }
  })
}
