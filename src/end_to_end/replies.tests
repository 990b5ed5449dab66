// One call's way through a lesson, and its record.
import json
import server/scenarios { CommandResult, run_command, write_file }
import /src/main { with_tool }
import /src/record { Answer, Record }
import ./helpers { dial, product, request, responds, send, sum, welcome }

test "a session goes on from one run to the next, and repeats don't move it" with scenarios {
  with_tool(() => {
    expect send("") == responds(welcome)
    expect send("1") == responds(sum)
    expect send("1") == responds(sum)
    expect send("1*3") == responds(sum.replace("Q1/2", "Invalid"))
    expect send("1*3") == responds(sum.replace("Q1/2", "Invalid"))
    expect send("1*3*2") == responds(product)
    expect send("1") == responds(product)
    expect send("1*3*2*a*b") == responds("CON Done\n1: Finish\n00:Back")
    expect send("1*3*2*a*b*1") == responds("END Answers saved. Asante!")
    expect send("1*3*2*a*b*1") == responds("END Answers saved. Asante!")
  })
}

test "dialed digits, another screen's choice and a late repeat aren't recorded" with scenarios {
  with_tool(() => {
    write_file("pick.md", "# T\n## pick\nWhich is a loop?\n- for\n- while\n- until\n")
    exchanges = [
      ("7", "CON Welcome\nT\n1: Start"),
      ("7*1", "CON Q1/1\nWhich is a loop?\n1: for\n0:More 00:Back"),
      ("7*1*2", "CON Invalid\nWhich is a loop?\n1: for\n0:More 00:Back"),
      ("7*1*2*1", "CON Done\n1: Finish\n00:Back"),
      ("7*1", "CON Done\n1: Finish\n00:Back"),
      ("7*1*2*1*1", "END Answers saved. Asante!"),
    ]

    for (text, response) in exchanges {
      expect run_command("reply pick.md --session a --text '{text}' --limit 46")
        == responds(response)
    }

    expected = `{"lesson":"T","finished":true,`
      + `"answers":[{"exercise":"pick","choice":1,"text":"for"}],`
      + `"history":[{"event":"answered","exercise":"pick","choice":1,"text":"for"}]}`
    expect run_command("record --session a --json") == responds(expected + "\n")
  })
}

test "a new lesson file or limit reaches only new sessions" with scenarios {
  with_tool(() => {
    _ = dial("s1", [""], phone: none)
    write_file("quiz.md", "# Other\n## sum\nWhat is 1+2?\n- 3\n- 12")
    expect run_command(request("s1", "1", phone: none) + " --limit 38") == responds(sum)
    expect run_command("reply quiz.md --session s2 --text ''")
      == responds("CON Welcome\nOther\n1: Start")

    write_file("quiz.md", each("half saved", "# Quiz\n ## slip"))
    expect send("1*2") == responds(product)
  })
}

test "the record has the answers and the backtracking, without the noise" with scenarios {
  with_tool(() => {
    _ = dial(
      "s1",
      ["", "1", "1*9", "1*9*1", "1*9*1", "1*9*1*00", "1*9*1*00*2", "1*9*1*00*2*a*b"],
      phone: none,
    )
    expected = """
      Quiz (not finished)
      Answers:
        sum: chose 2 "3"
        product: typed "a*b"
      History:
        sum: chose 1 "12"
        sum: went back
        sum: chose 2 "3"
        product: typed "a*b"

      """
    expect run_command("record --session s1") == CommandResult { stdout: expected }

    _ = dial("s1", ["1*9*1*00*2*a*b*1"], phone: none)
    expect run_command("record --session s1 --json").stdout
      == `{"lesson":"Quiz","finished":true,"answers":[{"exercise":"sum","choice":2,"text":"3"},`
        + `{"exercise":"product","text":"a*b"}],"history":[`
        + `{"event":"answered","exercise":"sum","choice":1,"text":"12"},`
        + `{"event":"went_back","exercise":"sum"},`
        + `{"event":"answered","exercise":"sum","choice":2,"text":"3"},`
        + `{"event":"answered","exercise":"product","text":"a*b"}]}`
        + "\n"
    expect run_command("record --session s2").exit_code == 2
  })
}

test "a typed answer reaches the record as it was typed" with scenarios {
  answer = each("  return x ", "*", "**kwargs*", "0", "Print(É)", "%2A+\\n")
  with_tool(() => {
    _ = dial("s1", ["", "1", "1*1", "1*1*{answer}", "1*1*{answer}*1"], phone: none)
    printed = run_command("record --session s1 --json").stdout
    expect json.decode<Record>(printed).answers[1] == Answer { exercise: "product", text: answer }
  })
}

test "a typed answer can't forge a line of the record, or control the terminal" with scenarios {
  with_tool(() => {
    _ = dial("s1", ["", "1", "1*1", "1*1* x\n  sum: went back\u{1b}\u{9b}"], phone: none)
    report = run_command("record --session s1").stdout
    expect report.lines().size == 7
    expect not report.replace("\n", "").has_controls()
  })
}
