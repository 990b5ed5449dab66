// The teacher's list of attempts.
import file_details
import io
import system
import server/scenarios { CommandResult, main_host, run_command, write_file }
import /src/main { with_tool }
import ./helpers { ben, dial, responds, student_file }

// Moves a file or a folder away, and leaves a link that leads nowhere.
fn break_link(name: Str) {
  main_host().run_function(() => {
    path = system.any_path(name)
    io.rename(path, "{path}.moved")
    file_details.make_symlink("nowhere", path)
  })
}

test "class lists by number and then attempt, each with its own total" with scenarios {
  with_tool(() => {
    _ = dial("s1", ["", "1", "1*1"], phone: none)
    _ = dial("short", [""], "9999999")
    _ = dial("long", [""], "2547123456780")
    _ = dial("a", ["", "1", "1*1", "1*1*00", "1*1*00*2"])
    write_file("quiz.md", "# Other\n## why\nWhy?")
    _ = dial("other", [""], ben)
    write_file("quiz.md", "# Quiz\n## why\nWhy?")
    _ = dial("b", ["", "2", "2*1", "2*1*so", "2*1*so*1"])

    expected = """
      +254712345678 attempt 1: 1/2 answered, not finished
        sum: chose 2 "3"
      +254712345678 attempt 2: 1/1 answered, finished
        why: typed "so"
      +2547123456780 attempt 1: 0/2 answered, not finished
      +9999999 attempt 1: 0/2 answered, not finished

      """
    expect run_command("class quiz.md") == responds(expected)
  })
}

test "class --json has each record, after its phone and attempt" with scenarios {
  with_tool(() => {
    _ = dial("a", ["", "1", "1*1", "1*1*00", "1*1*00*2"], options: "--data d")
    _ = dial("b", ["", "2"], options: "--data d")
    first = run_command("record --session a --data d --json").stdout.trim()[1..] + ""
    second = `"lesson":"Quiz","finished":false,"answers":[],"history":[]}`
    expect run_command("class quiz.md --data d --json").stdout
      == `[{"phone":"+254712345678","attempt":1,`
        + first
        + `,{"phone":"+254712345678","attempt":2,`
        + second
        + "]\n"
  })
}

test "class prints nothing for a lesson with no attempts, or with no data folder" with scenarios {
  with_tool(() => {
    if each(false, true) { _ = dial("s1", ["", "1"], phone: none) }
    expect run_command("class quiz.md") == responds("")
    expect run_command("class quiz.md --json") == responds("[]\n")
    expect run_command("class missing.md").exit_code == 2
  })
}

test "class reports a damaged student, and lists the others" with scenarios {
  with_tool(() => {
    _ = dial("ben", [""], ben)
    write_file(student_file("0722000111"), "not a name that the program gives a file")
    command = each("class quiz.md", "class quiz.md --json")
    sound = run_command(command)
    expect sound.exit_code == 0 and sound.stdout.count("+254722000111") == 1

    // The second of these makes the student's file a folder, which can't be read.
    write_file(student_file("+254712345678") + each("", "/inside"), "\{")
    outcome = run_command(command)
    expect outcome.exit_code == 1 and outcome.stdout == sound.stdout
    expect outcome.stderr.lines().size == 1 and outcome.stderr.contains("+254712345678")
  })
}

test "class names a mistyped data folder, but one with no attempts is an empty class"
    with scenarios {
  with_tool(() => {
    write_file("kept/note.txt", "No calls yet.\n")
    expect run_command("class quiz.md --data kept --json") == responds("[]\n")
    expect run_command("class quiz.md --data sesions --json")
      == CommandResult { exit_code: 2, stderr: "pager: \"sesions\": no such file or folder\n" }
  })
}

test "whatever is broken on the way to a student's file, class names it" with scenarios {
  with_tool(() => {
    _ = dial("ben", [""], ben)
    command = "class quiz.md {each("", "--json")} {each("", "--data sessions")}"
    without_ann = run_command(command).stdout
    _ = dial("a", [""])

    names = student_file("+254712345678").split('/').map(name => name + "")
    depth = each(1..=names.size)
    broken = names[..depth].join("/")
    break_link(broken)

    outcome = run_command(command)
    expect outcome.stderr == "pager: \"{broken}\": no such file or folder\n"
    expect (outcome.exit_code, outcome.stdout)
      == if depth == names.size { (1, without_ann) } else { (2, "") }
  })
}
