// What a teacher sees of each attempt at a lesson.
import format { Flat }
import io
import json { Json }
import ./data_folder { DataFolder }
import ./loading { Refusal, decode_student }
import ./phone { Phone }
import ./record { Record }
import ./student { Student }

data Entry { phone: Phone, attempt: Int, record: Flat<Record>, exercise_count: Int = 0 }
Entry is Json { skip exercise_count }

fn entries_of(student: Student) -> List<Entry> {
  var listed = List<Entry>()
  for at, attempt in student.attempts {
    listed.push(Entry {
      phone: student.phone,
      attempt: at + 1,
      record: Flat(attempt.record()),
      exercise_count: attempt.deck.sections.count(section => section.exercise is not none),
    })
  }

  listed
}

fn Entry.report(self) -> Text {
  record = @record.value
  progress = "{record.answers.size}/{@exercise_count} answered, {record.status()}"
  "{@phone} attempt {@attempt}: {progress}\n{record.answer_lines()}"
}

// Returns the exit code, which is 1 if a student had to be left out.
pub fn print_list(folder: DataFolder, title: Str, as_json: Bool) -> u8 {
  var entries = List<Entry>(), exit_code: u8 = 0
  for phone in folder.list_students(title) {
    // A file that's listed and yet missing is a broken link, and not a student with no attempts.
    found = decode_student(io.read(folder.student_file(title, phone)), title, phone) catch e {
      exit_code = match e {
        Refusal(refusal) => refusal.report()
        io.Error(cause) => io.report(1, "pager: {cause}")
      }

      continue
    }

    entries.append(entries_of(found))
  }

  io.write_stdout(
    if as_json {
      json.encode(entries) + "\n"
    } else {
      entries.map(entry => entry.report()).join("")
    }
  )

  exit_code
}
