import ./layout { Limit }
import ./lesson

const sums = "# Sums\n## stars\nWrite 6 times 7.\n## half\nWhat is 8 // 2?\n- 2\n- 4"
const edited = "# Sums\nNow shorter.\n## other\nWhy?"

const welcome = "CON Welcome\nSums\n1: Start"
const stars = "CON Q1/2\nWrite 6 times 7.\nType answer\n00:Back"
const half = "CON Q2/2\nWhat is 8 // 2?\n1: 2\n2: 4\n00:Back"
const resume = "CON Resume?\n1: Carry on\n2: Restart"
const saved = "END Answers saved. Asante!"
const continued = "END Continued in a newer call."

fn ann() -> Phone { Phone.read("0712345678") else panic("that's a phone number") }
fn new_student() -> Student { Student(ann(), "Sums") }

// Which build saved a call. The early ones left out its arrival and its first request.
type Build = today | early

// The calls are named a, b, c and so on, in the order in which they come. Each begins with no text.
fn Build.call(self, id: Str, source: Str = sums, limit: Limit = 160) -> Call {
  deck = layout.lay_out(lesson.parse(source), limit)
  earlier_calls = Int(id[0] - 'a')
  bare = Call { phone: ann(), id, deck, earlier_calls }
  match self {
    :today => Call { ..bare, arrival: Arrival { uptime: earlier_calls + 1 }, first_request: "" }
    :early => bare
  }
}

// The call as it's saved if it comes when only "a" has begun.
fn Call.straight_after_a(self) -> Call { Call { ..self, earlier_calls: 1 } }

// Sends each request, and returns the last one's response.
fn Student.send(edit self, from: Call, requests: [Str]) -> Text {
  var response = ""
  for request in requests { response = @receive(from, request).response() }
  response
}

fn Student.answers(self, id: Str) -> List<Text>? {
  (try @attempt_of(Build.today.call(id))).record().answers.map(answer => answer.text)
}

// Their first call dropped on the second exercise, just after an invalid reply.
fn dropped(build: Build) -> Student {
  var student = new_student()
  _ = student.send(build.call("a"), ["", "1", "1*42", "1*42*9"])
  student
}

test "a student's first call begins an attempt at Welcome" {
  build = each(Build.all)
  var student = new_student()
  expect student.send(build.call("a"), [""]) == welcome
  expect student.send(build.call("a"), ["1", "1", ""]) == stars
  expect student.receive(build.call("a"), "2") fails UnrelatedRequest {}
  expect student.attempts.size == 1
  expect student.answers("b") is none
}

test "a new call closes the earlier one, whatever that then sends" {
  build = each(Build.all)
  var student = new_student()
  _ = student.send(build.call("a"), ["", "1", "1*42"])
  _ = student.send(build.call("b"), [""])

  before = copy student
  expect student.send(build.call("a"), [each("", "1", "1*42", "1*42*1", "1*42*00", "9")])
    == continued
  expect student == before
  expect student.answers("a") == ["42"]
}

test "a call that finished the lesson is never closed" {
  build = each(Build.all)
  var student = new_student()
  expect student.send(build.call("a"), ["", "1", "1*42", "1*42*2", "1*42*2*1"]) == saved
  expect student.send(build.call("b"), [""]) == welcome
  _ = student.send(build.call("c"), [""])

  before = copy student
  expect student.send(build.call("a"), [each("", "1*42*2*1", "1*42*2*1*00")]) == saved
  expect student.receive(build.call("a"), "9") fails UnrelatedRequest {}
  expect student == before
  expect student.answers("a") == ["42", "4"]
  expect student.answers("b") == []
}

test "Carry on shows the student's screen under its own heading, though the lesson was edited" {
  build = each(Build.all)
  var student = dropped(build)
  expect student.send(build.call("b", edited), [""]) == resume
  expect student.send(build.call("b", edited), ["7"]) == resume.replace("Resume?", "Invalid")
  expect student.send(build.call("b", edited), ["7*1", "7*1", "7", ""]) == half
  expect student.attempts.map(attempt => attempt.history) == [dropped(build).attempts[0].history]
}

test "Carry on returns to the same page, and Back takes back an earlier call's answer" {
  build = each(Build.all)
  var student = new_student()
  second_page = student.send(build.call("a", limit: 40), ["", "1", "1*0"])
  expect second_page == "CON Q1/2\n.. times 7.\nType answer\n00:Back"
  expect student.send(build.call("b"), ["", "1"]) == second_page
  _ = student.send(build.call("b"), ["1*42"])

  expect student.send(build.call("c"), ["", "1", "1*00"])
    == second_page.replace("Q1/2", "Q1/2\nWas: 42")
  expect student.answers(each("a", "b", "c")) == []
  expect student.attempts[0].history.size == 2
}

test "Restart begins the next attempt on the call's own lesson, and keeps the earlier one" {
  build = each(Build.all)
  var student = dropped(build)
  expect student.send(build.call("b", edited, 200), ["", "2", "2"])
    == "CON Welcome\nSums\nNow shorter.\n1: Start"
  expect student.attempts.map(attempt => attempt.deck.limit) == [160, 200]
  expect student.attempts[0] == dropped(build).attempts[0]
  expect student.answers("a") == ["42"]
  expect student.answers("b") == []
}

test "an attempt is offered only to a call whose limit is at least its own" {
  build = each(Build.all)
  var student = dropped(build)
  (limit, opening) = each((159, welcome), (160, resume), (161, resume))
  expect student.send(build.call("b", limit: limit), [""]) == opening
}

test "only the latest attempt is offered" {
  build = each(Build.all)
  var student = dropped(build)
  expect student.send(build.call("b"), ["", "2", "2*1", "2*1*x", "2*1*x*1", "2*1*x*1*1"]) == saved
  expect student.send(build.call("c"), [""]) == welcome
  expect student.attempts.size == 3
}

test "a call that never left the Resume screen is closed, and has the attempt it was offered" {
  build = each(Build.all)
  var student = dropped(build)
  _ = student.send(build.call("b"), ["", "7"])
  expect student.send(build.call("c"), [""]) == resume
  expect student.send(build.call("b"), [each("7*1", "7*2")]) == continued
  expect student.send(build.call("c"), ["2"]) == welcome
  expect student.answers("b") == ["42"]
}

test "a closed call stays closed when a later one finishes its attempt" {
  build = each(Build.all)
  var student = dropped(build)
  expect student.send(build.call("b"), ["", "1", "1*2", "1*2*1"]) == saved
  expect student.send(build.call("a"), ["1*42*9"]) == continued
  expect student.answers("a") == ["42", "4"]
}

test "a call that was saved but never began is closed by one that has begun since" {
  build = each(Build.all)
  var student = dropped(build)
  _ = student.send(build.call("c").straight_after_a(), [""])

  before = copy student
  expect student.send(build.call("b"), [""]) == continued
  expect student == before
}

test "a call that an early build saved is older than one that has an arrival" {
  var student = dropped(:early)
  older = Build.early.call("b")
  newer = Build.today.call("c").straight_after_a()
  if each(false, true) { expect student.send(older, [""]) == resume }

  // One build saved a call's arrival, but not yet its first request.
  expect student.send(each(newer, Call { ..newer, first_request: none }), [""]) == resume
  expect student.send(older, [""]) == continued
}

test "a failed call's reply is refused, and not closed, after an older call has begun" {
  var student = dropped(each(Build.all))
  newer = Build.today.call("c").straight_after_a()
  expect student.send(Build.today.call("b"), [""]) == resume
  expect student.receive(newer, "1") fails MissingProgress {}
  expect student.send(newer, ["", "1"]) == half
}

test "a saved student is refused if their calls don't match their attempts" {
  build = each(Build.all)
  var student = new_student()
  _ = student.send(build.call("a"), [""])
  _ = student.send(build.call("b", limit: 100), [""])
  file = json.encode(student)
  expect json.try_decode<Student>(file) == student

  (sound, unsound) = each(
    (`"is_closed":true`, `"is_closed":false`),
    (`"is_closed":false`, `"is_closed":true`),
    (`"attempt":0`, `"attempt":2`),
    (`"attempt":1`, `"attempt":0`),
  )

  expect file.contains(sound)
  expect json.try_decode<Student>(file.replace(sound, unsound)) is none
}
