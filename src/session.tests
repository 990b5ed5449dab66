import ./gateway { next_request }
import ./lesson

// At this limit, "pick" takes two screens, with choice 1 on the first.
fn new_session(first_request: Str = "") -> Session {
  source = "# T\n## pick\nWhich is a loop?\n- for\n- while\n- until\n## type\nType it."
  Session(layout.lay_out(lesson.parse(source), 46), first_request)
}

// Sends each reply as the gateway would.
fn Session.send(edit self, replies: [Str]) {
  for reply in replies { @receive(next_request([@latest_request], reply)) }
}

// What the student's phone shows.
fn Session.screen_text(self) -> Text { @response(@deck.limit)["CON ".size..] }

fn after(replies: [Str]) -> Session {
  var session = new_session()
  session.send(replies)
  session
}

const pick_first_page = "Q1/2\nWhich is a loop?\n1: for\n0:More 00:Back"
const pick_second_page = "Q1/2\n2: while\n3: until\n00:Back"

fn picked(choice: Int, text: Str) -> Answer { Answer { exercise: "pick", choice, text } }
fn typed(text: Str) -> Answer { Answer { exercise: "type", text } }

test "a student works through the lesson" {
  session = after(["1", "0", "2", "*args", "1"])
  expect session.is_finished()
  expect session.screen_text() == "Answers saved. Asante!"
  expect session.history == [:answered(picked(2, "while")), :answered(typed("*args"))]
}

test "a choice from another page is invalid, and the next reply clears the notice" {
  var session = after(["1", "2"])
  expect session.screen_text() == pick_first_page.replace("Q1/2", "Invalid")
  session.send(["0"])
  expect session.screen_text() == pick_second_page
  session.send(["1"])
  expect session.screen_text() == pick_second_page.replace("Q1/2", "Invalid")
  expect session.history.is_empty()
}

test "0 is More on one screen and an answer on another" {
  expect after(["1", "0", "3", "0"]).history
    == [:answered(picked(3, "until")), :answered(typed("0"))]
}

test "Back retraces the student's screens, and takes back the answer" {
  var session = after(["1", "0", "3", "00"])
  expect session.screen_text() == pick_second_page.replace("Q1/2", "Q1/2\nWas: choice 3")
  expect record.standing_answers(session.history).is_empty()

  session.send(["00", "1", "a", "00", "b"])
  expect record.standing_answers(session.history) == [picked(1, "for"), typed("b")]
  expect session.history == [
    :answered(picked(3, "until")),
    :went_back(WentBack { exercise: "pick" }),
    :answered(picked(1, "for")),
    :answered(typed("a")),
    :went_back(WentBack { exercise: "type" }),
    :answered(typed("b")),
  ]
}

test "a reminder is only on the screen where the answer was given, however that's reached" {
  // The long line goes on a screen of its own, which leaves room on those before and after it.
  source = "# T\n## a\nWhy not?\n{"x".repeat(36)}\n" + each("How so?", "How so?\n- so")
  var session = Session(layout.lay_out(lesson.parse(source), 64), "")
  session.send(["1", "0", "0", "1", "00"])
  reminded = session.screen_text()
  expect reminded.lines()[1] == if source.ends_with("so") { "Was: choice 1" } else { "Was: 1" }

  session.send(["00", "00"])
  expect session.screen_text() == "Q1/1\nWhy not?\n0:More 00:Back"
  session.send(["00", "1", "0", "0"])
  expect session.screen_text() == reminded
}

test "a reminder that fits only under the shorter heading comes back after Invalid" {
  var session = after(["1", "0", "3", "00", "9"])
  expect session.screen_text() == pick_second_page.replace("Q1/2", "Invalid")
  session.send(["00", "0"])
  expect session.screen_text() == pick_second_page.replace("Q1/2", "Q1/2\nWas: choice 3")
}

test "Back stops at the first screen" {
  expect after(["1", "00"]).screen_text() == "Welcome\nT\n1: Start"
  expect after(["1", "00", "00"]).screen_text() == "Invalid\nT\n1: Start"
}

test "digits that were dialed before any screen aren't read" {
  var session = new_session("1*1")
  expect session.screen_text() == "Welcome\nT\n1: Start"
  session.receive("1*1*1")
  expect session.screen_text() == pick_first_page
}

test "a blank first reply looks like a repeat, and the reply after it has to be sent again" {
  var session = new_session()
  session.receive("")
  session.receive("*1")
  expect session.response(session.deck.limit) == "CON Invalid\nT\n1: Start"
  session.receive("*1*1")
  expect session.screen_text() == pick_first_page
}

test "an unrelated request is refused, and changes nothing" {
  var session = after(["1", "0"])
  expect session.receive("1*1") fails UnrelatedRequest {}
  expect session == after(["1", "0"])
}

test "nothing changes a finished session" {
  expect after(["1", "1", "x", "1", each("00", "1", "y")]) == after(["1", "1", "x", "1"])
}

// The first release saved this, after the replies 1, 1, 00, 1 and a blank one.
const first_release_session = embed "golden/first-release-session.json"

test "a session that the first release saved carries on" {
  var session = json.decode_saved<Session>(first_release_session)
  expect session.response(session.deck.limit) == "CON Invalid\nHow?\nType answer\n00:Back"
  session.send(["so", "1"])
  expect session.record().finished
  expect session.record().answers
    == [Answer { exercise: "a", choice: 1, text: "x" }, Answer { exercise: "b", text: "so" }]
}

test "a session that the first release saved has reminders" {
  var session = json.decode_saved<Session>(first_release_session)
  session.send(["00"])
  expect session.response(session.deck.limit) == "CON Q1/2\nWas: choice 1\nWhy?\n1: x\n00:Back"
}

test "a saved session is refused if its answers aren't those of the exercises behind it" {
  saved = json.encode(after(["1", "1"]))
  expect json.try_decode<Session>(saved) == after(["1", "1"])

  answer = `{"event":"answered","exercise":"pick","choice":1,"text":"for"}`
  damaged = saved.replace(answer, each("", "{answer},{answer}", answer.replace("pick", "type")))
  expect damaged != saved
  expect json.try_decode<Session>(damaged) is none
}

table Reply | text: Str {
  one       | "1"
  two       | "2"
  more      | "0"
  back      | "00"
  starred   | "1*1"
  star      | "*"
  empty     | ""
}

// One lesson as a map of its screens, written by hand. The model in screen_text_model.tests takes
// its screens from the real layout, so only this one would notice them being laid out wrongly.
type Place = welcome | pick_first | pick_second | typing | closing | finished
type Model { trail: List<Place> = [:welcome], pick: Text? = none, typed: Text? = none }

fn Model.send(edit self, reply: Reply) {
  match (@trail[@trail.size - 1], reply) {
    (:finished, _) | (:welcome, :back) | (_, :empty) => {}
    (place, :back) => {
      _ = @trail.pop()
      if place is :typing { @pick = none }
      if place is :closing { @typed = none }
    }
    (:welcome, :one) => @trail.push(:pick_first)
    (:pick_first, :more) => @trail.push(:pick_second)
    (:pick_first, :one) | (:pick_second, :two) => {
      @pick = if reply is :one { "for" } else { "while" }
      @trail.push(:typing)
    }
    (:typing, _) => {
      @typed = reply.text
      @trail.push(:closing)
    }
    (:closing, :one) => @trail.push(:finished)
    else => {}
  }
}

table landmark(place: Place) -> Str {
  :welcome     => "1: Start"
  :pick_first  => "1: for"
  :pick_second => "2: while"
  :typing      => "Type it."
  :closing     => "1: Finish"
  :finished    => "Asante"
}

test "follows the lesson's map, whichever requests the gateway repeats" (steps: List<(Reply, u8)>) {
  var session = after(["1"]), model = Model { trail: [:welcome, :pick_first] }
  var requests: List<Text> = ["", "1"]
  for (reply, repeated) in steps {
    requests.push(next_request(requests, reply.text))
    session.receive(requests[requests.size - 1])
    session.receive(requests[Int(repeated) % requests.size])
    model.send(reply)

    expect session.screen_text().contains(landmark(model.trail[model.trail.size - 1]))
    expect record.standing_answers(session.history).map(answer => answer.text)
      == [model.pick, model.typed].filter_map(text => text)
  }
}
