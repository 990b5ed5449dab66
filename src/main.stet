// The command line: its options, what each command prints, and the exit codes.
import cli
import io
import json
import ./class
import ./data_folder { DataFolder }
import ./gateway { UnrelatedRequest }
import ./layout { Deck, Limit }
import ./loading { Refusal, WrongCaller }
import ./phone { Phone }
import ./saving
import ./student { MissingProgress, Stage }

// Shows programming exercises as phone menu screens, and records the answers.
type Command =
  | screens(lesson: cli.File, Preview)  // print every screen of a lesson
  | reply(lesson: cli.File, ReplyOptions)  // take a gateway's request, and print the next screen
  | record(Lookup)  // print a session's answers, and where the student went back
  | class(lesson: cli.File, Listing)  // print every student's attempts at a lesson

data Preview {
  limit: Limit = default_limit,  // the most bytes on one screen
}

data ReplyOptions {
  session: cli.AnyText,          // the gateway's id for the session
  text: cli.AnyText,             // all of the replies so far, joined by asterisks
  phone: Phone?,                 // the student's number, so that they can carry on in a later call
  limit: Limit = default_limit,  // the most bytes on one screen of a new session
  data: cli.File?,               // where sessions are kept (./sessions by default)
} where not session.text().is_empty(), "--session can't be empty"

data Lookup {
  session: cli.AnyText,  // the gateway's id for the session
  data: cli.File?,       // where sessions are kept (./sessions by default)
  json: Bool,            // print the record as JSON
} where not session.text().is_empty(), "--session can't be empty"

data Listing {
  data: cli.File?,  // where sessions are kept (./sessions by default)
  json: Bool,       // print the attempts as JSON
}

Command is cli.Cli
Preview is cli.Cli { limit as "--limit BYTES" }

ReplyOptions is cli.Cli {
  session as "--session ID", text as "--text TEXT", phone as "--phone NUMBER"
  limit as "--limit BYTES", data as "--data DIR"
}

Lookup is cli.Cli { session as "--session ID", data as "--data DIR" }
Listing is cli.Cli { data as "--data DIR" }

const default_limit = 160

// A student is shown a screen only once the session that it comes from has been saved.
claim before print_response(shown) { last saving.save_request returned saved and saved == shown }

claim never uses Stdout except [
  print_response,
  print_screens,
  print_record,
  print_class,
  cli.read,
  cli.report,
]

claim never uses files except [files.read, saving.save_request]

fn print_screens(deck: Deck) {
  io.with_stdout(
    add => for section in deck.sections {
      label = if section.exercise is some(name) { "{name} " } else { "" }
      for at, screen in section.screens {
        text = screen.text()
        add("--- {label}{at + 1}/{section.screens.size}, {text.size} bytes\n{text}\n")
      }
    }
  )
}

fn chosen_folder(data: cli.File?) -> DataFolder {
  DataFolder { path: if data is some(folder) { folder.path() } else { "sessions" } }
}

fn answer_request(lesson_path: Path, options: ReplyOptions) {
  claim before saving.save_request(_, request) {
    request.limit == options.limit and request.phone == options.phone
  }

  request = saving.Request {
    id: options.session.text(),
    text: options.text.text(),
    phone: options.phone,
    lesson_path,
    limit: options.limit,
  }

  print_response(saving.save_request(chosen_folder(options.data), request))
}

// The gateway gets no final newline, since that would add a byte to the screen.
fn print_response(current: Stage) {
  claim if succeeds {
    io.printed() == current.response()
      or (io.printed() == current.response().bytes + ['\n']
        and Terminal.is_terminal(:output) returned true)
  }

  ending = if Terminal.is_terminal(:output) { "\n" } else { "" }
  io.write_stdout(current.response() + ending)
}

fn print_record(lookup: Lookup) {
  record = loading.load_attempt(chosen_folder(lookup.data), lookup.session.text()).record()
  io.write_stdout(if lookup.json { json.encode(record) + "\n" } else { record.report() })
}

fn print_class(lesson_path: Path, listing: Listing) -> u8 {
  folder = chosen_folder(listing.data)
  title = loading.load_lesson(lesson_path).title
  if listing.data is not none and not io.exists(folder.path) {
    fail io.error(folder.path, :missing)
  }

  class.print_list(folder, title, listing.json)
}

fn run(command: Command) -> u8 {
  match command {
    :screens(file, preview) => print_screens(loading.load_deck(file.path(), preview.limit))
    :reply(file, options) => answer_request(file.path(), options)
    :record(lookup) => print_record(lookup)
    :class(file, listing) => return print_class(file.path(), listing)
  }

  0
}

fn main() -> u8 {
  command = cli.read<Command>("pager") catch e { return cli.report(e) }
  run(command) catch e {
    match e {
      Refusal(refusal) => refusal.report()
      UnrelatedRequest(_) =>
        io.report(1, "pager: the text doesn't continue this session's earlier requests")
      MissingProgress(_) =>
        io.report(1, "pager: the saved progress of this call is missing, so dial again")
      WrongCaller(_) => io.report(1, "pager: --phone doesn't match this session's first request")
      io.Error(cause) => io.report(2, "pager: {cause}")
    }
  }
}
