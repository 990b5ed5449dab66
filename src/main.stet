// The command line, and all of the program's reading and writing.
import cli
import io
import system
import ./layout { Deck, Limit }
import ./lesson

// Shows programming exercises as phone menu screens, and records the answers.
type Command =
  | screens(lesson: cli.File, Preview)  // print every screen of a lesson

data Preview {
  limit: Limit = default_limit,  // the most bytes on one screen
}

Command is cli.Cli
Preview is cli.Cli { limit as "--limit BYTES" }

const default_limit = 160

// Input that the program has read, and can't accept.
type Refusal { message: Text }

fn load_deck(path: Path, limit: Limit) -> Deck {
  parsed = lesson.parse(io.read_text(path)) catch lesson.Mistake(mistake) {
    fail Refusal { message: "line {mistake.line_number} of the lesson: {mistake.problem.message}" }
  }

  layout.lay_out(parsed, limit) catch no_room {
    fail Refusal { message: "a screen of {limit} bytes has no room for \"{no_room.text}\"" }
  }
}

fn print_screens(deck: Deck) {
  io.with_stdout(
    add => for section in deck.sections {
      label = if section.exercise is some(name) { "{name} " } else { "" }
      for at, screen in section.screens {
        text = screen.text()
        add("--- {label}{at + 1}/{section.screens.size}, {text.size} bytes\n{text}\n")
      }
    }
  )
}

fn run(command: Command) {
  match command {
    :screens(file, preview) => print_screens(load_deck(file.path(), preview.limit))
  }
}

fn main() -> u8 {
  command = cli.read<Command>("pager") catch e { return cli.report(e) }
  run(command) catch e {
    return match e {
      Refusal(refusal) => io.report(1, "pager: {system.unquoted_line(refusal.message)}")
      io.Error(cause) => io.report(2, "pager: {cause}")
    }
  }

  0
}
