import ./layout { Limit }
import ./lesson
import ./session { UnrelatedRequest }

const sums = "# Sums\n## stars\nWrite 6 times 7.\n## half\nWhat is 8 // 2?\n- 2\n- 4"

const welcome = "CON Welcome\nSums\n1: Start"
const stars = "CON Q1/2\nWrite 6 times 7.\nType answer\n00:Back"
const saved = "END Answers saved. Asante!"
const continued = "END Continued in a newer call."

fn ann() -> Phone { Phone.read("0712345678") else panic("that's a phone number") }
fn new_student() -> Student { Student(ann(), "Sums") }

fn call(id: Str, source: Str = sums, limit: Limit = 160) -> Call {
  Call { phone: ann(), id, deck: layout.lay_out(lesson.parse(source), limit) }
}

// Sends each request, and returns the last one's response.
fn Student.send(edit self, from: Call, requests: [Str]) -> Text {
  var response = ""
  for request in requests { response = @receive(from, request).response() }
  response
}

fn Student.answers(self, id: Str) -> List<Text>? {
  (try @attempt_of(call(id))).record().answers.map(answer => answer.text)
}

test "a student's first call begins an attempt at Welcome" {
  var student = new_student()
  expect student.send(call("a"), [""]) == welcome
  expect student.send(call("a"), ["1", "1", ""]) == stars
  expect student.receive(call("a"), "2") fails UnrelatedRequest {}
  expect student.attempts.size == 1
  expect student.answers("b") is none
}

test "a new call closes the earlier one, whatever that then sends" {
  var student = new_student()
  _ = student.send(call("a"), ["", "1", "1*42"])
  _ = student.send(call("b"), [""])

  before = copy student
  expect student.send(call("a"), [each("", "1", "1*42", "1*42*1", "1*42*00", "9")]) == continued
  expect student == before
  expect student.answers("a") == ["42"]
}

test "a call that finished the lesson is never closed" {
  var student = new_student()
  expect student.send(call("a"), ["", "1", "1*42", "1*42*2", "1*42*2*1"]) == saved
  expect student.send(call("b"), [""]) == welcome
  _ = student.send(call("c"), [""])

  before = copy student
  expect student.send(call("a"), [each("", "1*42*2*1", "1*42*2*1*00")]) == saved
  expect student.receive(call("a"), "9") fails UnrelatedRequest {}
  expect student == before
  expect student.answers("a") == ["42", "4"]
  expect student.answers("b") == []
}

test "a saved student is refused if their calls don't match their attempts" {
  var student = new_student()
  _ = student.send(call("a"), [""])
  _ = student.send(call("b", limit: 100), [""])
  file = json.encode(student)
  expect json.try_decode<Student>(file) == student

  (sound, unsound) = each(
    (`"is_closed":true`, `"is_closed":false`),
    (`"is_closed":false`, `"is_closed":true`),
    (`"attempt":0`, `"attempt":2`),
    (`"attempt":1`, `"attempt":0`),
  )

  expect file.contains(sound)
  expect json.try_decode<Student>(file.replace(sound, unsound)) is none
}
