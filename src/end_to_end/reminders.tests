// The line that shows an answer that was taken back.
import server/scenarios { run_command, write_file }
import /src/main { with_tool }
import ./helpers {
  ben, dial, product, recorded_answers, request, responds, resume, send, sum, sums,
}

test "a student is reminded of each answer that they took back" with scenarios {
  with_tool(() => {
    write_file("quiz.md", sums)
    stars = "Write 6 times 7.\nType answer\n00:Back"
    half = "What is 8 // 2?\n1: 2\n2: 4\n00:Back"
    expect send("") == responds("CON Welcome\nSums\n1: Start")
    expect send("1") == responds("CON Q1/2\n{stars}")
    expect send("1*6+7") == responds("CON Q2/2\n{half}")
    expect send("1*6+7*2") == responds("CON Done\n1: Finish\n00:Back")
    expect send("1*6+7*2*00") == responds("CON Q2/2\nWas: choice 2\n{half}")
    expect send("1*6+7*2*00*00") == responds("CON Q1/2\nWas: 6+7\n{stars}")
    expect send("1*6+7*2*00*00*6*7") == responds("CON Q2/2\nWas: choice 2\n{half}")
    expect send("1*6+7*2*00*00*6*7*00") == responds("CON Q1/2\nWas: 6*7\n{stars}")
  })
}

test "a reminder lasts through Invalid, repeats and Carry on, in its own attempt" with scenarios {
  with_tool(() => {
    reminded = sum.replace("Q1/2", "Q1/2\nWas: choice 2")
    expect dial("a", ["", "1", "1*2", "1*2*00"]) == reminded
    expect dial("a", ["1*2*00", "1"]) == reminded
    expect dial("a", ["1*2*00*9"]) == reminded.replace("Q1/2", "Invalid")
    expect dial("ben", ["", "1"], ben) == sum

    expect dial("b", [""]) == resume
    expect dial("b", ["1"]) == reminded
    expect recorded_answers("b") == []
    expect run_command("class quiz.md").stdout.count("0/2 answered") == 2
    expect dial("c", ["", "2", "2*1"]) == sum
  })
}

test "a reminder has the room that its own call's limit leaves" with scenarios {
  with_tool(() => {
    answer = "x".repeat(60)
    texts: List<Text> = ["", "1", "1*2", "1*2*{answer}"]
    for text in texts {
      _ = dial("a", [text], options: "--limit 60")
      expect run_command(request("s1", text, phone: none) + " --limit 60").exit_code == 0
    }

    // These requests name the default limit, but their calls keep the one that they began with.
    shortened = product.replace("Q2/2", "Q2/2\nWas: {"x".repeat(11)}..")
    expect shortened.size == "CON ".size + 60
    expect send("1*2*{answer}*00") == responds(shortened)
    expect dial("a", ["1*2*{answer}*00"]) == shortened

    expect dial("b", ["", "1", "1"]) == product.replace("Q2/2", "Q2/2\nWas: {answer}")
    expect dial("c", ["", "1"], options: "--limit 60") == shortened
  })
}
