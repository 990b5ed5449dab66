// Reads lessons and saved files, and refuses those that it can't accept.
import io
import json
import system
import ./arrival { Arrival }
import ./data_folder { DataFolder }
import ./layout { Deck, Limit }
import ./lesson { Lesson }
import ./phone { Phone }
import ./session { Session }
import ./student { Call, Student }

// Input that the program has read, and can't accept.
pub data Refusal { message: Text }

pub fn Refusal.report(self) -> u8 { io.report(1, "pager: {system.unquoted_line(@message)}") }

pub fn load_lesson(path: Path) -> Lesson {
  lesson.parse(io.read_text(path)) catch lesson.Mistake(mistake) {
    fail Refusal { message: "line {mistake.line_number} of the lesson: {mistake.problem.message}" }
  }
}

pub fn load_deck(path: Path, limit: Limit) -> Deck {
  claim if succeeds { result.limit == limit }

  parsed = load_lesson(path)
  layout.lay_out(parsed, limit) catch no_room {
    fail Refusal { message: "a screen of {limit} bytes has no room for \"{no_room.text}\"" }
  }
}

// A call with no number is all in its session's file. A student's has only how it began there, and
// the rest in the student's file, so that one write both begins a call and closes the others.
type SessionFile = anonymous(Session) | named(Call)

// Neither form has a tag, since files of the first were saved before the second existed. So a file
// that's neither doesn't say which it was, and the first form's error stands for both. For a
// student's call, that error may not point to the damage.
fn decode_session_file(saved: [u8]) -> SessionFile {
  session = json.decode_saved<Session>(saved) catch e {
    return :named(json.decode_saved<Call>(saved) catch _ {
      fail Refusal { message: "the session's file is damaged: {e}" }
    })
  }

  :anonymous(session)
}

// A request that doesn't name the same student as its call's first did.
pub data WrongCaller {}

pub fn decode_session(saved: [u8]) -> Session {
  :anonymous(session) = decode_session_file(saved) else fail WrongCaller {}
  session
}

pub fn decode_call(saved: [u8], phone: Phone) -> Call {
  claim if succeeds { result.phone == phone }

  :named(call) = decode_session_file(saved) else fail WrongCaller {}
  if call.phone != phone { fail WrongCaller {} }
  call
}

pub fn decode_student(contents: [u8]?, title: Str, phone: Phone) -> Student {
  claim if succeeds { result.phone == phone and result.lesson == title }

  saved = contents else return Student(phone, title)
  damaged = "the file of {phone} for this lesson is damaged"
  found = json.decode_saved<Student>(saved) catch e { fail Refusal { message: "{damaged}: {e}" } }
  if found.phone != phone or found.lesson != title {
    fail Refusal { message: "{damaged}: it's another student's, or another lesson's" }
  }

  found
}

pub fn decode_arrival(contents: [u8]?, phone: Phone) -> Arrival {
  saved = contents else return Arrival {}
  json.decode_saved<Arrival>(saved) catch e {
    fail Refusal { message: "the file {phone}.arrival is damaged, so remove it: {e}" }
  }
}

fn read_if_present(path: Path) -> List<u8>? {
  io.read(path) catch io.Error { reason: :missing, .. } { none }
}

pub fn load_call(folder: DataFolder, id: Str, phone: Phone) -> Call? {
  decode_call(try read_if_present(folder.session_file(id)), phone)
}

pub fn load_student(folder: DataFolder, title: Str, phone: Phone) -> Student {
  decode_student(read_if_present(folder.student_file(title, phone)), title, phone)
}

pub fn load_attempt(folder: DataFolder, id: Str) -> Session {
  match decode_session_file(io.read(folder.session_file(id))) {
    :anonymous(session) => session
    :named(call) => {
      // As for a session that has no file, there's no record until the first request is saved.
      attempt = load_student(folder, call.deck.title, call.phone).attempt_of(call)
      attempt else fail io.error(folder.session_file(id), :missing)
    }
  }
}
