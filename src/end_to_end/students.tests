// Calls that have a student's number, and carrying on from one in the next.
import server/scenarios { read_file, run_command, write_file }
import /src/main { with_tool }
import ./helpers {
  ben, continued, dial, product, quiz, recorded_answers, refused, request, responds, resume, send,
  student_file, sum, sums, welcome,
}

test "a student carries on after a dropped call" with scenarios {
  with_tool(() => {
    write_file("quiz.md", sums)
    half = "CON Q2/2\nWhat is 8 // 2?\n1: 2\n2: 4\n00:Back"
    expect dial("a", [""]) == "CON Welcome\nSums\n1: Start"
    expect dial("a", ["1"]) == "CON Q1/2\nWrite 6 times 7.\nType answer\n00:Back"
    expect dial("a", ["1*6*7"], "254712345678") == half
    expect dial("b", [""], "+254712345678") == resume
    expect dial("a", ["1*6*7*1"]) == continued
    expect run_command(request("b", "2", ben))
      == refused("--phone doesn't match this session's first request")
    expect dial("b", ["1"], "+254712345678") == half
    expect run_command("class quiz.md")
      == responds("+254712345678 attempt 1: 1/2 answered, not finished\n  stars: typed \"6*7\"\n")
  })
}

test "a student's call goes on under any form of their number" with scenarios {
  with_tool(() => {
    expect dial("a", [""], "0712345678") == welcome
    expect dial("a", ["1"], "254712345678") == sum
    expect dial("a", ["1*2"], "+254712345678") == product
    expect run_command(request("a", "2"))
      == refused("the text doesn't continue this session's earlier requests")
    expect run_command("record --session a").stdout
      == "Quiz (not finished)\nAnswers:\n  sum: chose 2 \"3\"\nHistory:\n  sum: chose 2 \"3\"\n"
  })
}

test "each request has to name the student that its call's first did" with scenarios {
  with_tool(() => {
    _ = dial("s1", ["", "1"], phone: none)
    _ = dial("closed", [""])
    _ = dial("a", [""])
    files = ["sessions/s1.json", "sessions/a.json", student_file("+254712345678")]
    before = files.map(path => read_file(path))

    wrong = each(
      request("s1", "1*1"),
      request("a", "1", ben),
      request("closed", "1", ben),
      "reply quiz.md --session a --text 1",
    )

    expect run_command(wrong) == refused("--phone doesn't match this session's first request")
    expect files.map(path => read_file(path)) == before
    expect read_file(student_file("+254722000111")) is none
    expect read_file("sessions/students/+254722000111.arrival") is none
  })
}

test "a new call closes only that student's calls for the lesson of that title" with scenarios {
  with_tool(() => {
    _ = dial("s1", ["", "1"], phone: none)
    _ = dial("ben", ["", "1"], ben)
    _ = dial("first", ["", "1", "1*2"])

    // This title is too long for a file's name, and isn't a safe one.
    write_file("quiz.md", quiz.replace("Quiz", "../Quiz".repeat(50)))
    _ = dial("other", [""], options: "--limit 500")
    expect dial("first", ["1*2"]) == product

    write_file("copy.md", quiz)
    expect run_command(request("second", "").replace("quiz.md", "copy.md")) == responds(resume)
    expect dial("first", [each("", "1*2", "1*2*x", "unrelated")]) == continued
    expect recorded_answers("first") == ["3"]

    expect dial("other", ["1"]) == sum
    expect dial("ben", ["1*1"], ben) == product
    expect send("1*1") == responds(product)
  })
}

test "a new call that's refused closes nothing" with scenarios {
  with_tool(() => {
    _ = dial("a", ["", "1"])
    write_file("quiz.md", quiz + "- a choice that goes on and on")
    expect run_command(request("b", "") + " --limit 40").exit_code == 1
    expect read_file("sessions/b.json") is none
    expect dial("a", ["1*1"]) == product
  })
}

test "Restart takes the lesson and the limit as they were when the call began" with scenarios {
  with_tool(() => {
    _ = dial("a", ["", "1", "1*2"])
    write_file("quiz.md", "# Quiz\nThis is the second edition.\n## a\nWhy?")
    expect dial("b", [""]) == resume

    write_file("quiz.md", each(quiz, "half saved"))
    expect dial("b", ["2"], options: "--limit 40")
      == "CON Welcome\nQuiz\nThis is the second edition.\n1: Start"
    expect recorded_answers("a") == ["3"]
    expect recorded_answers("b") == []
  })
}

test "each call's record is that of the whole attempt" with scenarios {
  with_tool(() => {
    _ = dial("a", ["", "1", "1*1"])
    _ = dial("b", ["", "9"])
    expect dial("c", ["", "1", "1*00", "1*00*2"]) == product
    expected = """
      Quiz (not finished)
      Answers:
        sum: chose 2 "3"
      History:
        sum: chose 1 "12"
        sum: went back
        sum: chose 2 "3"

      """
    expect run_command("record --session {each("a", "b", "c")}") == responds(expected)
  })
}
