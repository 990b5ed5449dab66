// Applies a gateway's request to the saved files. All of the program's saving is here.
import io
import json
import unix
import ./arrival { Arrival }
import ./data_folder { DataFolder }
import ./layout { Limit }
import ./loading
import ./phone { Phone }
import ./session { Session }
import ./student { Call, Stage, Student }

// The lesson and the limit are used only if the call is new.
pub data Request { id: Text, text: Text, phone: Phone?, lesson_path: Path, limit: Limit }

fn uptime() -> Int { unix.Process.read_clock(:since_boot) }

// Applies the request to what's saved, and returns what its call then shows.
pub fn save_request(folder: DataFolder, request: Request) -> Stage {
  claim if succeeds { io.update returned _ }
  claim if succeeds and request.phone is not none {
    last save_student returned shown and shown == result
  }

  claim if succeeds and request.phone is none {
    result is :in_lesson(saved, _) and result.response().size - "CON ".size <= saved.deck.limit
  }

  claim before loading.load_deck(_, limit) { limit == request.limit }

  came = uptime()  // Any use of a file may wait, so this comes first.
  io.make_private_folders(folder.path)
  if request.phone is some(phone) {
    save_student_request(folder, request, phone, came)
  } else {
    saved = save_session(folder, request)
    :in_lesson(saved, saved.deck.limit)
  }
}

// Applies the request to the saved session, or starts one, and returns what it saved. Requests for
// one session take turns, so a repeat that overlaps its original is still seen as a repeat.
fn save_session(folder: DataFolder, request: Request) -> Session {
  save_file(folder.session_file(request.id), contents => {
    var current = if contents is some(saved) {
      loading.decode_session(saved)
    } else {
      Session(loading.load_deck(request.lesson_path, request.limit), request.text)
    }

    current.receive(request.text)
    (json.encode(current), current)
  })
}

// A first request saves its arrival, then its call, and only then waits for its turn at the
// student's file. So the call keeps its place among the others, even if that last save fails or a
// repeat gets there first.
fn save_student_request(folder: DataFolder, request: Request, phone: Phone, came: Int) -> Stage {
  call = loading.load_call(folder, request.id, phone) else {
    deck = loading.load_deck(request.lesson_path, request.limit)
    caller = loading.load_student(folder, deck.title, phone)
    caller.new_call(request.id, deck, save_arrival(folder, caller, came), request.text)
  }

  save_student(folder, save_call(folder, call), request.text)
}

// Returns a new call's place among the student's. Their latest arrival has a file of its own, since
// a call that failed part of the way isn't in theirs.
fn save_arrival(folder: DataFolder, caller: Student, came: Int) -> Arrival {
  io.make_private_folders(folder.students_folder())
  save_file(folder.arrival_file(caller.phone), contents => {
    var latest = loading.decode_arrival(contents, caller.phone)

    // The file may have been lost, or replaced by an older copy.
    for visit in caller.visits {
      if visit.arrival is some(known) { latest = max(latest, known) }
    }

    placed = arrival.place(latest, came, uptime())
    (json.encode(max(latest, placed)), placed)
  })
}

// Returns how the call began, which is as `proposed` unless another request has saved it first.
fn save_call(folder: DataFolder, proposed: Call) -> Call {
  save_file(folder.session_file(proposed.id), contents => {
    call = if contents is some(saved) {
      loading.decode_call(saved, proposed.phone)
    } else {
      proposed
    }

    (json.encode(call), call)
  })
}

fn save_student(folder: DataFolder, call: Call, text: Str) -> Stage {
  claim if succeeds { io.update returned _ }

  io.make_private_folders(folder.lesson_folder(call.deck.title))
  save_file(folder.student_file(call.deck.title, call.phone), contents => {
    var current = loading.decode_student(contents, call.deck.title, call.phone)
    stage = current.receive(call, text)
    (json.encode(current), stage)
  })
}

// Replaces a file while other requests wait their turn. `change` gets its contents, or none if it's
// missing, and returns the new ones along with a value, which this returns once they're saved.
fn save_file<T: Owned, E>(path: Path, change: readonly fn([u8]?) -> (Text, T) fails E) -> T {
  var outcome: T? = none
  io.update(path, contents => {
    (encoded, value) = change(contents)
    outcome = value
    encoded.into_bytes()
  })

  outcome else panic("io.update calls its closure before it succeeds")
}
