// The command line, and all of the program's reading and writing.
import cli
import io
import json
import unix
import ./arrival { Arrival }
import ./class
import ./data_folder { DataFolder }
import ./gateway { UnrelatedRequest }
import ./layout { Deck, Limit }
import ./loading { Refusal, WrongCaller }
import ./phone { Phone }
import ./session { Session }
import ./student { Call, MissingProgress, Stage, Student }

// Shows programming exercises as phone menu screens, and records the answers.
type Command =
  | screens(lesson: cli.File, Preview)  // print every screen of a lesson
  | reply(lesson: cli.File, Request)  // take a gateway's request, and print the next screen
  | record(Lookup)  // print a session's answers, and where the student went back
  | class(lesson: cli.File, Listing)  // print every student's attempts at a lesson

data Preview {
  limit: Limit = default_limit,  // the most bytes on one screen
}

data Request {
  session: cli.AnyText,          // the gateway's id for the session
  text: cli.AnyText,             // all of the replies so far, joined by asterisks
  phone: Phone?,                 // the student's number, so that they can carry on in a later call
  limit: Limit = default_limit,  // the most bytes on one screen of a new session
  data: cli.File?,               // where sessions are kept (./sessions by default)
} where not session.text().is_empty(), "--session can't be empty"

data Lookup {
  session: cli.AnyText,  // the gateway's id for the session
  data: cli.File?,       // where sessions are kept (./sessions by default)
  json: Bool,            // print the record as JSON
} where not session.text().is_empty(), "--session can't be empty"

data Listing {
  data: cli.File?,  // where sessions are kept (./sessions by default)
  json: Bool,       // print the attempts as JSON
}

Command is cli.Cli
Preview is cli.Cli { limit as "--limit BYTES" }

Request is cli.Cli {
  session as "--session ID", text as "--text TEXT", phone as "--phone NUMBER"
  limit as "--limit BYTES", data as "--data DIR"
}

Lookup is cli.Cli { session as "--session ID", data as "--data DIR" }
Listing is cli.Cli { data as "--data DIR" }

const default_limit = 160

// A student is shown a screen only once the session that it comes from has been saved.
claim before print_response(shown) { last save_request returned saved and saved == shown }

claim never uses Stdout except [
  print_response,
  print_screens,
  print_record,
  print_class,
  cli.read,
  cli.report,
]

claim never uses files except [files.read, save_request]

fn print_screens(deck: Deck) {
  io.with_stdout(
    add => for section in deck.sections {
      label = if section.exercise is some(name) { "{name} " } else { "" }
      for at, screen in section.screens {
        text = screen.text()
        add("--- {label}{at + 1}/{section.screens.size}, {text.size} bytes\n{text}\n")
      }
    }
  )
}

fn chosen_folder(data: cli.File?) -> DataFolder {
  DataFolder { path: if data is some(folder) { folder.path() } else { "sessions" } }
}

fn uptime() -> Int { unix.Process.read_clock(:since_boot) }

// Applies the request to what's saved, and returns what its call then shows.
fn save_request(lesson_path: Path, request: Request) -> Stage {
  claim if succeeds { io.update returned _ }
  claim if succeeds and request.phone is not none {
    last save_student returned shown and shown == result
  }

  claim if succeeds and request.phone is none {
    result is :in_lesson(saved, _) and result.response().size - "CON ".size <= saved.deck.limit
  }

  claim before loading.load_deck(_, limit) { limit == request.limit }

  came = uptime()  // Any use of a file may wait, so this comes first.
  folder = chosen_folder(request.data)
  io.make_private_folders(folder.path)
  if request.phone is some(phone) {
    save_student_request(folder, lesson_path, request, phone, came)
  } else {
    saved = save_session(folder, lesson_path, request)
    :in_lesson(saved, saved.deck.limit)
  }
}

// Applies the request to the saved session, or starts one, and returns what it saved. Requests for
// one session take turns, so a repeat that overlaps its original is still seen as a repeat.
fn save_session(folder: DataFolder, lesson_path: Path, request: Request) -> Session {
  save_file(folder.session_file(request.session.text()), contents => {
    var current = if contents is some(saved) {
      loading.decode_session(saved)
    } else {
      Session(loading.load_deck(lesson_path, request.limit), request.text.text())
    }

    current.receive(request.text.text())
    (json.encode(current), current)
  })
}

// A first request saves its call, and only then waits for its turn at the student's file. So the
// call keeps its place among the others, even if that fails or a repeat gets there first.
fn save_student_request(
  folder: DataFolder,
  lesson_path: Path,
  request: Request,
  phone: Phone,
  came: Int,
) -> Stage {
  id = request.session.text()
  call = loading.load_call(folder, id, phone) else {
    deck = loading.load_deck(lesson_path, request.limit)
    caller = loading.load_student(folder, deck.title, phone)
    placed = save_arrival(folder, caller, came)
    earlier_calls = caller.visits.count(visit => visit.arrival <= placed)
    Call { phone, id, deck, earlier_calls, arrival: placed, first_request: request.text.text() }
  }

  save_student(folder, save_call(folder, call), request.text.text())
}

// Returns a new call's place among the student's. Their latest arrival has a file of its own, since
// a call that failed part of the way isn't in theirs.
fn save_arrival(folder: DataFolder, caller: Student, came: Int) -> Arrival {
  io.make_private_folders(folder.students_folder())
  save_file(folder.arrival_file(caller.phone), contents => {
    var latest = loading.decode_arrival(contents, caller.phone)

    // The file may have been lost, or replaced by an older copy.
    for visit in caller.visits { latest = max(latest, visit.arrival) }
    placed = arrival.place(latest, came, uptime())
    (json.encode(max(latest, placed)), placed)
  })
}

// Returns how the call began, which is as `proposed` unless another request has saved it first.
fn save_call(folder: DataFolder, proposed: Call) -> Call {
  save_file(folder.session_file(proposed.id), contents => {
    call = if contents is some(saved) {
      loading.decode_call(saved, proposed.phone)
    } else {
      proposed
    }

    (json.encode(call), call)
  })
}

fn save_student(folder: DataFolder, call: Call, text: Str) -> Stage {
  claim if succeeds { io.update returned _ }

  io.make_private_folders(folder.lesson_folder(call.deck.title))
  save_file(folder.student_file(call.deck.title, call.phone), contents => {
    var current = loading.decode_student(contents, call.deck.title, call.phone)
    stage = current.receive(call, text)
    (json.encode(current), stage)
  })
}

// Replaces a file while other requests wait their turn. `change` gets its contents, or none if it's
// missing, and returns the new ones along with a value, which this returns once they're saved.
fn save_file<T: Owned, E>(path: Path, change: readonly fn([u8]?) -> (Text, T) fails E) -> T {
  var outcome: T? = none
  io.update(path, contents => {
    (encoded, value) = change(contents)
    outcome = value
    encoded.into_bytes()
  })

  outcome else panic("io.update calls its closure before it succeeds")
}

// The gateway gets no final newline, since that would add a byte to the screen.
fn print_response(current: Stage) {
  claim if succeeds {
    io.printed() == current.response()
      or (io.printed() == current.response().bytes + ['\n']
        and Terminal.is_terminal(:output) returned true)
  }

  ending = if Terminal.is_terminal(:output) { "\n" } else { "" }
  io.write_stdout(current.response() + ending)
}

fn print_record(lookup: Lookup) {
  record = loading.load_attempt(chosen_folder(lookup.data), lookup.session.text()).record()
  io.write_stdout(if lookup.json { json.encode(record) + "\n" } else { record.report() })
}

// Returns the exit code, which is 1 if a student had to be left out.
fn print_class(lesson_path: Path, listing: Listing) -> u8 {
  folder = chosen_folder(listing.data)
  title = loading.load_lesson(lesson_path).title
  if listing.data is not none and not io.exists(folder.path) {
    fail io.error(folder.path, :missing)
  }

  var entries = List<class.Entry>(), exit_code: u8 = 0
  for phone in folder.list_students(title) {
    found = loading.decode_student(
      io.read(folder.student_file(title, phone)),
      title,
      phone,
    ) catch e {
      exit_code = match e {
        Refusal(refusal) => refusal.report()
        io.Error(cause) => io.report(1, "pager: {cause}")
      }

      continue
    }

    entries.append(class.entries(found))
  }

  io.write_stdout(
    if listing.json {
      json.encode(entries) + "\n"
    } else {
      entries.map(entry => entry.report()).join("")
    }
  )

  exit_code
}

fn run(command: Command) -> u8 {
  match command {
    :screens(file, preview) => print_screens(loading.load_deck(file.path(), preview.limit))
    :reply(file, request) => print_response(save_request(file.path(), request))
    :record(lookup) => print_record(lookup)
    :class(file, listing) => return print_class(file.path(), listing)
  }

  0
}

fn main() -> u8 {
  command = cli.read<Command>("pager") catch e { return cli.report(e) }
  run(command) catch e {
    match e {
      Refusal(refusal) => refusal.report()
      UnrelatedRequest(_) =>
        io.report(1, "pager: the text doesn't continue this session's earlier requests")
      MissingProgress(_) =>
        io.report(1, "pager: the saved progress of this call is missing, so dial again")
      WrongCaller(_) => io.report(1, "pager: --phone doesn't match this session's first request")
      io.Error(cause) => io.report(2, "pager: {cause}")
    }
  }
}
