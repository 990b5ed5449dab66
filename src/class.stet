// What a teacher sees of each attempt at a lesson.
import format { Flat }
import json { Json }
import ./phone { Phone }
import ./record { Record }
import ./student { Student }

pub data Entry { phone: Phone, attempt: Int, record: Flat<Record>, exercise_count: Int = 0 }
pub Entry is Json { skip exercise_count }

pub fn entries(student: Student) -> List<Entry> {
  var listed = List<Entry>()
  for at, attempt in student.attempts {
    listed.push(Entry {
      phone: student.phone,
      attempt: at + 1,
      record: Flat(attempt.record()),
      exercise_count: attempt.deck.sections.count(section => section.exercise is not none),
    })
  }

  listed
}

pub fn Entry.report(self) -> Text {
  record = @record.value
  progress = "{record.answers.size}/{@exercise_count} answered, {record.status()}"
  "{@phone} attempt {@attempt}: {progress}\n{record.answer_lines()}"
}
