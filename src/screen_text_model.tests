// Compares sessions on generated lessons with a model. The model knows only the text of the
// screens, as a student does, and works out from that text what each reply should do.
import json
import ./gateway { UnrelatedRequest, next_request }
import ./layout
import ./lesson
import ./record { Answer, Event, WentBack }
import ./session { Session }

type Model {
  screens: List<Text>,
  limit: Int,
  trail: List<Int> = [0],  // the screens that led here, and then the current one
  was_reply_invalid: Bool = false,
  answers: List<Answer> = [],
  history: List<Event> = [],
  given: List<Given> = [],              // for each of the answers
  reminders: Map<Text, Given> = Map(),  // by exercise, until it's answered again
}

// The screen on which an answer was given, and what a reminder calls it.
type Given { at: Int, wording: Text, is_typed: Bool }

fn Model.at(self) -> Int { @trail[@trail.size - 1] }
fn Model.is_finished(self) -> Bool { @at() == @screens.size }
fn Model.heading(self, at: Int) -> Text { @screens[at].lines()[0] }
fn Model.shows(self, text: Str) -> Bool { @screens[@at()].contains(text) }

// The exercise under the heading "Q2/3" is named "e2".
fn Model.exercise(self) -> Text? { "e" + (try @heading(@at()).strip_prefix("Q")).cut('/').0 }

fn Model.choice(self, key: Str) -> Text? {
  (_, rest) = @screens[@at()].cut_text("\n{key}: ")
  (try rest).cut('\n').0 + ""
}

fn Model.response(self) -> Text {
  if @is_finished() { return "END Answers saved. Asante!" }
  heading: Text = if @was_reply_invalid { "Invalid" } else { @heading(@at()) }
  body = @screens[@at()].trim_prefix(@heading(@at()))
  screens = @reminder_lines().map(line => "{heading}\n{line}{body}")
  "CON " + (screens.first_where(screen => screen.size <= @limit) else heading + body)
}

// The lines that could remind the student on this screen, with the best first.
fn Model.reminder_lines(self) -> List<Text> {
  exercise = @exercise() else return []
  given = @reminders.get(exercise) else return []
  if given.at != @at() { return [] }

  var lines = List<Text>(), beginning = ""
  for character in given.wording.chars {
    if character == '\n' or not given.is_typed { break }
    beginning.push_char(character)
    lines.push("Was: {beginning}..")
  }

  if not given.wording.has('\n') { lines.push("Was: {given.wording}") }
  lines.reversed()
}

fn Model.send(edit self, reply: Str) {
  if @is_finished() { return }
  key = reply.trim()
  @was_reply_invalid = false
  if key == "0" and @shows("0:More") {
    @trail.push(@at() + 1)
  } else if key == "00" and @shows("00:Back") {
    @go_back()
  } else if @choice(key) is some(text) {
    @answer(key.to_int(), text)
  } else if @shows("Type answer") and not key.is_empty() {
    @answer(none, reply)
  } else {
    @was_reply_invalid = true
  }
}

fn Model.go_back(edit self) {
  left = @heading(@at())
  _ = @trail.pop()
  if @heading(@at()) != left and @exercise() is some(exercise) {
    _ = @answers.pop()
    @reminders[exercise] = @given.pop() else panic("the exercise was answered")
    @history.push(:went_back(WentBack { exercise }))
  }
}

fn Model.answer(edit self, choice: Int?, text: Str) {
  if @exercise() is some(exercise) {
    wording: Text = if choice is some(number) { "choice {number}" } else { text }
    @given.push(Given { at: @at(), wording, is_typed: choice is none })
    _ = @reminders.swap_remove(exercise)
    @answers.push(Answer { exercise, choice, text })
    @history.push(:answered(Answer { exercise, choice, text }))
  }

  var next = @at()
  while next < @screens.size and @heading(next) == @heading(@at()) { next += 1 }
  @trail.push(next)
}

// A reply that takes the student forward: More, or else a choice, or else a typed answer.
fn Model.onward_reply(self) -> Text {
  if @is_finished() or @shows("0:More") { return "0" }
  for number in 1..=max_choices {
    if @choice("{number}") is not none { return "{number}" }
  }

  "x * 2"
}

const max_choices = 12

type LineCount = Int where 0 <= it <= 5
type ChoiceCount = Int where 0 <= it <= max_choices
type ExerciseShape = typed(LineCount) | menu(LineCount, ChoiceCount)
type ExerciseShapes = List<ExerciseShape> where 1 <= it.size <= 4
type PhoneLimit = Int where 40 <= it <= 160
data LessonShape { introduction: LineCount, exercises: ExerciseShapes, limit: PhoneLimit }

fn code_lines(count: Int) -> Text {
  List.filled_by(count, at => "    total += price[{at}] * count\n").join("")
}

fn LessonShape.source(self) -> Text {
  var source = "# T\n" + code_lines(@introduction)
  for at, shape in @exercises {
    (line_count, choice_count) = match shape {
      :typed(lines) => (lines, 0)
      :menu(lines, choices) => (lines, choices)
    }

    source.add("## e{at + 1}\nWhy?\n" + code_lines(line_count))
    for choice in 0..choice_count { source.add("- e{at + 1} {choice}\n") }
  }

  source
}

// A gateway that sends each request to both the session and the model.
type Trial { session: Session, model: Model, requests: List<Text> = [""] }

fn Trial.new(shape: LessonShape) -> Trial {
  deck = layout.lay_out(lesson.parse(shape.source()), shape.limit)
  screens = deck.sections.flat_map(section => section.screens.map(screen => screen.text()))
  Trial { session: Session(deck, ""), model: Model { screens, limit: shape.limit } }
}

fn Trial.latest(self) -> Text { @requests[@requests.size - 1] }

fn Trial.reply(edit self, reply: Str) {
  request = next_request(@requests, reply)

  // A blank first reply looks like a repeat, and its asterisk then seems to be part of the next.
  if not request.is_empty() {
    @model.send(if @latest().is_empty() { request } else { reply + "" })
  }

  @requests.push(request)
  @deliver(request)
}

// Each request finds the session as the last one saved it.
fn Trial.deliver(edit self, request: Str) {
  @session = json.decode_saved<Session>(json.encode(@session))
  @session.receive(request)
  expect @session.response(@session.deck.limit) == @model.response()

  record = @session.record()
  expect record.finished == @model.is_finished()
  expect record.answers == @model.answers
  expect record.history == @model.history
}

table Reply | text: Str {
  more      | "0"
  back      | "00"
  spaced    | " 1 "
  indented  | "  pass"
  starred   | "1*1"
  star      | "*"
  blank     | ""
  long      | "print('Café, café, café', sep='é' * 2, end='')"
  two_lines | "x\n0:More"
}

type Step =
  | onward(LineCount)
  | back(LineCount)
  | pick(ChoiceCount)
  | send(Reply)
  | repeat(u8)
  | rewrite

type Steps = List<Step> where it.size <= 20

fn Trial.take_step(edit self, step: Step) {
  match step {
    :onward(times) => for _ in 0..=times { @reply(@model.onward_reply()) }
    :back(times) => for _ in 0..=times { @reply("00") }
    :pick(number) => @reply("{number}")
    :send(reply) => @reply(reply.text)
    :repeat(which) => @deliver(copy @requests[Int(which) % @requests.size])
    :rewrite => if not @latest().is_empty() {
      expect @session.receive("#" + @latest()) fails UnrelatedRequest {}
    }
  }
}

fn Trial.finish(edit self) {
  while not @model.is_finished() { @reply(@model.onward_reply()) }
}

test "a session on any lesson matches the model, and ends with every exercise answered" (
  shape: LessonShape,
  steps: Steps,
) {
  var trial = Trial(shape)
  for step in steps { trial.take_step(step) }
  trial.finish()
  expect trial.session.record().answers.map(answer => answer.exercise)
    == List.filled_by(shape.exercises.size, at => "e{at + 1}")
}

// Generated steps may never reach a given screen, so this tries each reply on every one.
test "each reply matches the model, on a lesson whose opening and exercises take several screens" {
  exercises: ExerciseShapes = [:typed(2), :menu(1, 5), :typed(0)]
  var trial = Trial(LessonShape { introduction: 2, exercises, limit: 56 })
  expect trial.session.deck.sections.map(section => section.screens.size) == [2, 4, 3, 1, 1]

  reply = each(Reply.all.map(reply => reply.text + "") + ["1", "2", "3", "4", "5", "6"])
  while not trial.model.is_finished() {
    var detour = copy trial
    detour.reply(reply)
    detour.reply("00")
    for request in copy detour.requests { detour.deliver(request) }
    detour.finish()
    trial.reply(trial.model.onward_reply())
  }
}
