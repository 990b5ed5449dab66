// What the end-to-end tests share. They run the real main on a simulated machine.
import codec
import json
import sha256
import server/scenarios {
  CommandResult, HostProcess, becomes_true, main_host, run_command, set_disk_fault, start_command,
}
import /src/record { Record }

pub const quiz = "# Quiz\n## sum\nWhat is 1+2?\n- 12\n- 3\n## product\nMultiply a by b.\n"
pub const sums = "# Sums\n\n## stars\nWrite 6 times 7.\n\n## half\nWhat is 8 // 2?\n- 2\n- 4\n"

pub const ann = "0712345678"
pub const ben = "0722000111"

pub const welcome = "CON Welcome\nQuiz\n1: Start"
pub const sum = "CON Q1/2\nWhat is 1+2?\n1: 12\n2: 3\n00:Back"
pub const product = "CON Q2/2\nMultiply a by b.\nType answer\n00:Back"
pub const resume = "CON Resume?\n1: Carry on\n2: Restart"
pub const continued = "END Continued in a newer call."
pub const progress_missing = "the saved progress of this call is missing, so dial again"

pub fn responds(response: Str) -> CommandResult { CommandResult { stdout: response } }

pub fn refused(message: Str) -> CommandResult {
  CommandResult { exit_code: 1, stderr: "pager: {message}\n" }
}

// The command line for one of the gateway's requests.
pub fn request(id: Str, text: Str, phone: Str? = ann) -> Text {
  caller = if phone is some(number) { " --phone '{number}'" } else { "" }
  "reply quiz.md --session {id} --text '{text}'{caller}"
}

// Sends one request of the call "s1", which has no number.
pub fn send(text: Str) -> CommandResult { run_command(request("s1", text, phone: none)) }

// Sends each of a call's requests, and returns the last one's response.
pub fn dial(id: Str, texts: [Str], phone: Str? = ann, options: Str = "") -> Text {
  var response = ""
  for text in texts {
    outcome = run_command("{request(id, text, phone)} {options}")
    expect outcome.exit_code == 0 and outcome.stderr == ""
    response = outcome.stdout
  }

  response
}

pub fn recorded_answers(id: Str) -> List<Text> {
  printed = run_command("record --session {id} --json").stdout
  record = json.decode<Record>(printed) catch e { panic("{id} has no record: {e}") }
  record.answers.map(answer => answer.text)
}

pub fn student_file(phone: Str, title: Str = "Quiz") -> Text {
  "sessions/students/{codec.hex(sha256.sha256(title))}/{phone}.json"
}

pub const arrival_file = "sessions/students/+254712345678.arrival"

pub fn limit_file_size(bytes: Int) { main_host().edit_disk(disk => disk.max_file_size = bytes) }

// There's room for a call's file, but not for that of a student who has answered.
pub const nearly_full = 1024
pub const roomy = 1 << 30

// Starts a command, which stops in the middle of saving Ann's file, until it gets :cont.
pub fn start_slow_save(command: Str) -> HostProcess {
  set_disk_fault(:slow(1s))
  process = start_command(command)
  expect becomes_true(1m, () => {
    main_host()
      .edit_disk(disk => disk.files.any((name, _) => name.contains("/.+254712345678.json")))
  })

  process.signal(:stop)
  set_disk_fault(:ok)
  process
}
