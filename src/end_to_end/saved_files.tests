// Which file a call is kept in, and files that are damaged, lost or from an early build.
import json
import server/scenarios { read_file, remove_file, run_command, write_file }
import /src/main { with_tool }
import /src/record { Record }
import ./helpers {
  arrival_file, ben, continued, dial, product, progress_missing, recorded_answers, refused, request,
  responds, resume, send, student_file, sum, welcome,
}

// A build that didn't time calls saved these, after Ann's call "a" had sent 1 and 2. A later one
// saved her file again, and gave that call an arrival of zero.
const untimed_call = embed "../golden/untimed-call.json"
const untimed_student = embed "../golden/untimed-student.json"
const resaved_student = embed "../golden/untimed-student-resaved.json"

test "sessions are kept apart, even if their ids are alike" with scenarios {
  with_tool(() => {
    // These are the longest ids that always fit a file's name, and each differs at one end.
    long = "=".repeat(82)
    ids: List<Text> = ["a/b", "a%2Fb", "a_b", "A/b", "a/b ", long + "=", long + "/", "/" + long]
    for at, id in ids {
      for text in ["", "1", "1*1", "1*1*x{at}"] {
        expect run_command("reply quiz.md --data d --session '{id}' --text '{text}'").exit_code == 0
      }
    }

    for at, id in ids {
      printed = run_command("record --data d --session '{id}' --json").stdout
      expect json.decode<Record>(printed).answers.map(answer => answer.text) == ["12", "x{at}"]
    }
  })
}

test "a session's id can't choose a file, and any text is taken as text" with scenarios {
  with_tool(() => {
    expect run_command("reply quiz.md --data d --session ../a --text --help") == responds(welcome)
    expect read_file("d/..%2Fa.json") is not none
    expect run_command("reply quiz.md --session '' --text ''").exit_code == 2
  })
}

test "a refused request leaves the files as they were" with scenarios {
  with_tool(() => {
    expect run_command("reply missing.md --session s1 --text ''").exit_code == 2
    expect read_file("sessions/s1.json") is none

    _ = dial("s1", ["", "1"], phone: none)
    saved = read_file("sessions/s1.json")
    expect send("2*1") == refused("the text doesn't continue this session's earlier requests")
    expect read_file("sessions/s1.json") == saved

    write_file("sessions/s1.json", "[]")
    expect send("1*1").stderr.starts_with("pager: the session's file is damaged")
    expect read_file("sessions/s1.json") == "[]"
  })
}

test "a student's damaged file is refused, and left as it is" with scenarios {
  with_tool(() => {
    _ = dial("a", ["", "1"])
    _ = dial("ben", [""], ben)
    bens = read_file(student_file("+254722000111")) else panic("Ben has called")
    damaged = each("", "\{}", bens)
    write_file(student_file("+254712345678"), damaged)

    outcome = run_command(each(request("a", "1*1"), request("b", ""), "record --session a"))
    expect outcome.exit_code == 1 and outcome.stdout == ""
    expect outcome.stderr.starts_with("pager: the file of +254712345678 for this lesson is damaged")
    expect read_file(student_file("+254712345678")) == damaged
    expect read_file("sessions/b.json") is none
    expect dial("ben", ["1"], ben) == sum
  })
}

test "a damaged file of arrivals refuses only new calls" with scenarios {
  with_tool(() => {
    _ = dial("a", ["", "1"])
    write_file(arrival_file, "[")
    outcome = run_command(request("b", ""))
    expect outcome.exit_code == 1 and outcome.stderr.contains("+254712345678.arrival is damaged")
    expect dial("a", ["1*2"]) == product
  })
}

test "a reply is refused if the student's file has lost its call" with scenarios {
  with_tool(() => {
    path = student_file("+254712345678")
    _ = dial("old", ["", "1", "1*2"])
    older_copy = read_file(path) else panic("Ann has called")
    expect dial("a", ["", "1"]) == product
    is_removed = each(true, false)
    if is_removed { remove_file(path) } else { write_file(path, older_copy) }

    for text in ["1*x", "1*x", "1"] {
      expect run_command(request("a", text)) == refused(progress_missing)
    }

    expect read_file(path) == if is_removed { none } else { older_copy }
    expect dial("b", [""]) == if is_removed { welcome } else { resume }
  })
}

test "a call that an early build saved goes on, until a new call takes over" with scenarios {
  with_tool(() => {
    write_file("sessions/a.json", untimed_call)
    write_file(student_file("+254712345678"), each(untimed_student, resaved_student))
    expect dial("a", ["1*2", "1*2*x"]) == "CON Done\n1: Finish\n00:Back"
    expect dial("b", [""]) == resume
    expect dial("a", ["1*2*x*1"]) == continued
    expect dial("b", ["1", "1*1"]) == "END Answers saved. Asante!"
    expect recorded_answers("a") == ["3", "x"]
  })
}
