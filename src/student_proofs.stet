// Rules that span several of a student's requests, or compare one with a session's. They're here to
// be proved, and nothing calls them.
//
// A claim can't make a call that edits, so each public function makes the calls, returns whether
// its rule held, and claims that it always does.
part of student

// Whatever the student's calls have sent since this one began, its screen fits its own limit.
pub fn fits_its_call(
  take student: Student,
  call: Call,
  between: [(Call, Text)],
  request: Str,
) -> Bool {
  require student.visits.all(visit => visit.id != call.id)
  require between.all(((from, _)) => from.id != call.id or from == call)
  claim result

  var current = student
  for (from, text) in between {
    invariant current.fits(call)

    _ = current.receive(from, text) catch _ { continue }
  }

  stage = current.receive(call, request) catch _ { return true }
  stage.response().size - "CON ".size <= call.deck.limit
}

// Once a newer call has begun, a request of an earlier one changes nothing, whatever came between.
pub fn earlier_call_is_harmless(
  take student: Student,
  earlier: Call,
  newer: Call,
  between: [(Call, Text)],
  request: Str,
) -> Bool {
  // The earlier call has begun, or at least came, before the newer one.
  require student.find_visit(earlier.id) is not none
    or if earlier.arrival is some(arrival) {
      newer.arrival is some(later) and arrival < later
    } else {
      earlier.earlier_calls <= student.visits.size
    }

  proved require not student.is_earlier(newer)
  require newer.id != earlier.id, student.visits.all(visit => visit.id != newer.id)
  require between.all(((from, _)) => from.id != earlier.id or from == earlier)
  require not between.is_empty(), between[0].0 == newer
  proved require newer.may_begin_with(between[0].1)
  claim result

  var current = student
  for at, (from, text) in between {
    invariant if at == 0 { current == old student } else { current.is_earlier(earlier) }

    _ = current.receive(from, text) catch _ { continue }
  }

  before = copy current
  _ = current.receive(earlier, request) catch _ { return current == before }
  current == before
}

// The call that came last is never closed, whichever of the others' requests get in before its own.
pub fn newest_call_stays_open(
  take student: Student,
  newest: Call,
  between: [(Call, Text)],
  request: Str,
) -> Bool {
  require newest.arrival is not none
  proved require every visit in student.visits {
    visit.id != newest.id and (visit.arrival is none or is_before(visit.arrival, newest.arrival))
  }

  proved require between.all(((from, _)) => {
    from == newest or (from.id != newest.id and is_before(from.arrival, newest.arrival))
  })

  claim result

  var current = student
  for (from, text) in between {
    invariant not current.is_earlier(newest)
    invariant not current.has_call(newest)
      or current.visits[current.visits.size - 1].arrival == newest.arrival

    _ = current.receive(from, text) catch _ { continue }
  }

  stage = current.receive(newest, request) catch _ { return true }
  stage is not :closed
}

spec fn is_before(one: Arrival?, other: Arrival?) -> Bool {
  one is some(first) and other is some(second) and first < second
}

// Past the Resume screen, the newest call treats a request just as a call with no number does. So
// what's proved of a session holds for it too.
pub fn newest_call_is_a_session(take student: Student, call: Call, request: Str) -> Bool {
  require student.visits.find_where(visit => visit.id == call.id) == student.visits.size - 1
  require student.offer is none
  claim succeeds and result

  var current = student
  var plain = copy current.attempts[current.attempts.size - 1]
  var is_refused = false
  plain.receive(request) catch UnrelatedRequest {} { is_refused = true }
  stage = current.receive(call, request) catch UnrelatedRequest {} { return is_refused }
  not is_refused
    and stage == :in_lesson(plain, call.deck.limit)
    and current.attempts.last() == plain
}
