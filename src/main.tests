// These tests run the real main on a simulated machine.
import server/scenarios { CommandResult, run_command, write_file }

const quiz = "# Quiz\n## sum\nWhat is 1+2?\n- 12\n- 3\n## product\nMultiply a by b.\n"

fn with_tool(scene: fn()) {
  scenarios.run(main, autostart: false, files: [("quiz.md", quiz)], scene)
}

fn refused(message: Str) -> CommandResult {
  CommandResult { exit_code: 1, stderr: "pager: {message}\n" }
}

test "screens prints each screen with its size" with scenarios {
  with_tool(() => {
    expected = """
      --- 1/1, 21 bytes
      Welcome
      Quiz
      1: Start
      --- sum 1/1, 36 bytes
      Q1/2
      What is 1+2?
      1: 12
      2: 3
      00:Back
      --- product 1/1, 41 bytes
      Q2/2
      Multiply a by b.
      Type answer
      00:Back
      --- 1/1, 22 bytes
      Done
      1: Finish
      00:Back

      """
    expect run_command("screens quiz.md") == CommandResult { stdout: expected }
    expect run_command("screens quiz.md --limit 38").stdout.contains("--- sum 2/2")
  })
}

test "a lesson that can't be shown is refused, with the reason" with scenarios {
  with_tool(() => {
    write_file("open.md", "# T\n## a\n```\n")
    expect run_command("screens open.md")
      == refused("line 3 of the lesson: this block of code is never closed")

    write_file("wide.md", "# T\n## a\n?\n- a choice that goes on and on")
    expect run_command("screens wide.md --limit 40")
      == refused(`a screen of 40 bytes has no room for "1: a choice that goes on and on"`)

    expect run_command("screens missing.md")
      == CommandResult { exit_code: 2, stderr: "pager: \"missing.md\": no such file or folder\n" }
    expect run_command("screens quiz.md --limit 31").exit_code == 2
  })
}
