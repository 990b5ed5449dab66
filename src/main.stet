// The command line, and all of the program's reading and writing.
import cli
import io
import json
import system
import ./layout { Deck, Limit }
import ./lesson
import ./session { Session, UnrelatedRequest }

// Shows programming exercises as phone menu screens, and records the answers.
type Command =
  | screens(lesson: cli.File, Preview)  // print every screen of a lesson
  | reply(lesson: cli.File, Request)  // take a gateway's request, and print the next screen
  | record(Lookup)  // print a session's answers, and where the student went back

data Preview {
  limit: Limit = default_limit,  // the most bytes on one screen
}

data Request {
  session: cli.AnyText,          // the gateway's id for the session
  text: cli.AnyText,             // all of the replies so far, joined by asterisks
  limit: Limit = default_limit,  // the most bytes on one screen of a new session
  data: cli.File?,               // where sessions are kept (./sessions by default)
} where not session.text().is_empty(), "--session can't be empty"

data Lookup {
  session: cli.AnyText,  // the gateway's id for the session
  data: cli.File?,       // where sessions are kept (./sessions by default)
  json: Bool,            // print the record as JSON
} where not session.text().is_empty(), "--session can't be empty"

Command is cli.Cli
Preview is cli.Cli { limit as "--limit BYTES" }

Request is cli.Cli {
  session as "--session ID", text as "--text TEXT", limit as "--limit BYTES", data as "--data DIR"
}

Lookup is cli.Cli { session as "--session ID", data as "--data DIR" }

const default_limit = 160

// A student is shown a screen only once the session that it comes from has been saved.
claim before print_response(shown) { last save_request returned saved and saved == shown }
claim never uses Stdout except [print_response, print_screens, print_record, cli.read, cli.report]
claim never uses files except [files.read, save_request]

// Input that the program has read, and can't accept.
type Refusal { message: Text }

fn load_deck(path: Path, limit: Limit) -> Deck {
  claim if succeeds { result.limit == limit }

  parsed = lesson.parse(io.read_text(path)) catch lesson.Mistake(mistake) {
    fail Refusal { message: "line {mistake.line_number} of the lesson: {mistake.problem.message}" }
  }

  layout.lay_out(parsed, limit) catch no_room {
    fail Refusal { message: "a screen of {limit} bytes has no room for \"{no_room.text}\"" }
  }
}

fn print_screens(deck: Deck) {
  io.with_stdout(
    add => for section in deck.sections {
      label = if section.exercise is some(name) { "{name} " } else { "" }
      for at, screen in section.screens {
        text = screen.text()
        add("--- {label}{at + 1}/{section.screens.size}, {text.size} bytes\n{text}\n")
      }
    }
  )
}

fn sessions_folder(data: cli.File?) -> Path {
  if data is some(folder) { folder.path() } else { "sessions" }
}

// The id comes from the network, and encoding it makes any id one plain file name.
fn session_path(folder: Path, id: Str) -> Path { "{folder}/{id.percent_encode()}.json" }

fn decode_session(saved: [u8]) -> Session {
  json.decode_saved<Session>(saved) catch e {
    fail Refusal { message: "the session's file is damaged: {e}" }
  }
}

// Applies the request to the saved session, or starts one, and returns what it saved. Requests for
// one session take turns, so a repeat that overlaps its original is still seen as a repeat.
fn save_request(lesson_path: Path, request: Request) -> Session {
  claim if succeeds { io.update returned _ }
  claim before load_deck(_, limit) { limit == request.limit }

  folder = sessions_folder(request.data)
  io.make_private_folders(folder)

  var updated: Session? = none
  io.update(session_path(folder, request.session.text()), contents => {
    var current = if contents is some(saved) {
      decode_session(saved)
    } else {
      Session(load_deck(lesson_path, request.limit), request.text.text())
    }

    current.receive(request.text.text()) catch UnrelatedRequest {} {
      fail Refusal { message: "the text doesn't continue this session's earlier requests" }
    }

    encoded = json.encode(current).into_bytes()
    updated = current
    encoded
  })

  updated else panic("io.update calls its closure before it succeeds")
}

// The gateway gets no final newline, since that would add a byte to the screen.
fn print_response(current: Session) {
  claim if succeeds {
    io.printed() == current.response()
      or (io.printed() == current.response().bytes + ['\n']
        and Terminal.is_terminal(:output) returned true)
  }

  ending = if Terminal.is_terminal(:output) { "\n" } else { "" }
  io.write_stdout(current.response() + ending)
}

fn print_record(lookup: Lookup) {
  saved = io.read(session_path(sessions_folder(lookup.data), lookup.session.text()))
  record = decode_session(saved).record()
  io.write_stdout(if lookup.json { json.encode(record) + "\n" } else { record.report() })
}

fn run(command: Command) {
  match command {
    :screens(file, preview) => print_screens(load_deck(file.path(), preview.limit))
    :reply(file, request) => print_response(save_request(file.path(), request))
    :record(lookup) => print_record(lookup)
  }
}

fn main() -> u8 {
  command = cli.read<Command>("pager") catch e { return cli.report(e) }
  run(command) catch e {
    return match e {
      Refusal(refusal) => io.report(1, "pager: {system.unquoted_line(refusal.message)}")
      io.Error(cause) => io.report(2, "pager: {cause}")
    }
  }

  0
}
