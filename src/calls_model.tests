// Compares a student's calls with a model of the rules for them. The model keeps each attempt as a
// list of replies, and finds its screen by sending them all in one call that never drops.
import json
import ./arrival { Arrival }
import ./gateway { UnrelatedRequest, next_request }
import ./layout { Deck }
import ./lesson
import ./phone { Phone }
import ./session { Session }
import ./student { Call, Student }

table Edition | source: Str                                   | limit: Int {
  narrow      | "# T\n## a\nWhich is a loop?\n- for\n- while" | 46
  wide        | "# T\n## a\nWhich is a loop?\n- for\n- while" | 160
  edited      | "# T\n## b\nWhy?\n## a\nHow?"                 | 160
}

fn Edition.deck(self) -> Deck { layout.lay_out(lesson.parse(@source), @limit) }

type ModelAttempt { edition: Edition, replies: List<Text> = [] }

fn ModelAttempt.replay(self) -> Session {
  var session = Session(@edition.deck(), "#")
  for reply in @replies { session.receive("{session.latest_request}*{reply}") }
  session
}

type Place = asked | asked_again | working | finished | closed
type ModelCall { edition: Edition, attempt: Int, place: Place, requests: List<Text> }
type Model { attempts: List<ModelAttempt> = [], calls: List<ModelCall> = [] }

fn Model.dial(edit self, edition: Edition, request: Str) {
  for edit call in @calls {
    if call.place is not :finished { call.place = :closed }
  }

  is_offered = @attempts.last() is some(latest)
    and not latest.replay().is_finished()
    and latest.edition.limit <= edition.limit
  if not is_offered { @attempts.push(ModelAttempt { edition }) }
  place: Place = if is_offered { :asked } else { :working }
  @calls.push(ModelCall { edition, attempt: @attempts.size - 1, place, requests: [request] })
}

fn Model.reply(edit self, at: Int, reply: Str) {
  edit call = @calls[at]
  edit attempt = @attempts[call.attempt]
  match (call.place, reply) {
    (:finished | :closed, _) => {}
    (:working, _) => {
      attempt.replies.push(reply)
      if attempt.replay().is_finished() { call.place = :finished }
    }
    (_, "1") => {
      // Invalid replies move nobody, so without the last ones the screen has its own heading.
      while attempt.replay().response(call.edition.limit).starts_with("CON Invalid") {
        _ = attempt.replies.pop()
      }

      call.place = :working
    }
    (_, "2") => {
      @attempts.push(ModelAttempt { edition: call.edition })
      call.attempt = @attempts.size - 1
      call.place = :working
    }
    else => call.place = :asked_again
  }
}

fn Model.response(self, at: Int) -> Text {
  match @calls[at].place {
    :asked => "CON Resume?\n1: Carry on\n2: Restart"
    :asked_again => "CON Invalid\n1: Carry on\n2: Restart"
    :working | :finished =>
      @attempts[@calls[at].attempt].replay().response(@calls[at].edition.limit)
    :closed => "END Continued in a newer call."
  }
}

// A gateway that sends each request to both the student and the model.
type Trial { student: Student, calls: List<Call> = [], model: Model = Model {} }

fn Trial.dial(edit self, edition: Edition, request: Str) {
  at = @calls.size
  @calls.push(Call {
    phone: @student.phone,
    id: "{at}",
    deck: edition.deck(),
    earlier_calls: at,
    arrival: Arrival { uptime: at + 1 },
    first_request: request,
  })

  @model.dial(edition, request)
  @deliver(at, request)
}

fn Trial.reply(edit self, at: Int, reply: Str) {
  request = next_request(@model.calls[at].requests, reply)
  @model.calls[at].requests.push(request)
  @model.reply(at, reply)
  @deliver(at, request)
}

// Each request finds the student as the last one saved them.
fn Trial.deliver(edit self, at: Int, request: Str) {
  @student = json.decode_saved<Student>(json.encode(@student))
  response = @student.receive(@calls[at], request).response()
  expect response == @model.response(at)
  expect response.size - "CON ".size <= @model.calls[at].edition.limit

  records = @model.attempts.map(attempt => attempt.replay().record())
  expect @student.attempts.map(attempt => attempt.record()) == records
  expect @calls.map(call => @student.attempt_of(call)?.record())
    == @model.calls.map(call => some(records[call.attempt]))
}

fn Trial.rewrite(edit self, at: Int) {
  if @model.calls[at].place is :closed { return @deliver(at, "#") }
  if @model.calls[at].requests == [""] { return }
  expect @student.receive(@calls[at], "#") fails UnrelatedRequest {}
}

table Reply | text: Str {
  one       | "1"
  two       | "2"
  more      | "0"
  back      | "00"
  starred   | "1*1"
}

type Times = Int where 1 <= it <= 5

// A number picks one of the calls so far, or one of a call's requests.
type Step =
  | dial(Edition)
  | dial_with_digits(Edition)
  | onward(Times)
  | send(Reply)
  | send_late(u8, Reply)
  | repeat(u8, u8)
  | rewrite(u8)

type Steps = List<Step> where it.size <= 20

fn Trial.take_step(edit self, step: Step) {
  count = @calls.size
  match step {
    :dial(edition) => @dial(edition, "")
    :dial_with_digits(edition) => @dial(edition, "1*2")
    :onward(times) => for _ in 0..times { @reply(count - 1, "1") }
    :send(reply) => @reply(count - 1, reply.text)
    :send_late(call, reply) => @reply(Int(call) % count, reply.text)
    :repeat(call, which) => {
      requests = copy @model.calls[Int(call) % count].requests
      @deliver(Int(call) % count, requests[Int(which) % requests.size])
    }
    :rewrite(call) => @rewrite(Int(call) % count)
  }
}

test "a student's calls match the model, whichever of them sends a request" (
  first: Edition,
  steps: Steps,
) {
  phone = Phone.read("0712345678") else panic("that's a phone number")
  var trial = Trial { student: Student(phone, "T") }
  trial.dial(first, "")
  for step in steps { trial.take_step(step) }
}
