// The terms that the claims about a student are written in. None of them is ever run.
part of student

spec fn Call.may_begin_with(self, request: [u8]) -> Bool {
  first = @first_request else return true
  first == request
}

spec fn Student.has_call(self, call: Call) -> Bool {
  any visit in @visits { visit.id == call.id }
}

// A call that came after this one has begun.
spec fn Student.is_earlier(self, call: Call) -> Bool {
  if @has_call(call) {
    any at in 0..@visits.size - 1 { @visits[at].id == call.id }
  } else if call.arrival is some(arrival) {
    any visit in @visits { visit.arrival is some(other) and other > arrival }
  } else {
    @visits.size > call.earlier_calls
  }
}

spec fn Student.is_new(self, call: Call) -> Bool { not @has_call(call) and not @is_earlier(call) }
spec fn Student.is_newest(self, call: Call) -> Bool { @has_call(call) and not @is_earlier(call) }

spec fn Stage.is_over(self) -> Bool {
  self is :closed or (self is :in_lesson(attempt, _) and attempt.is_finished())
}

// The call isn't on an attempt that has a higher limit than its own, nor offered one.
spec fn Student.fits(self, call: Call) -> Bool {
  every visit in @visits {
    visit.id != call.id or @attempts[visit.attempt].deck.limit <= call.deck.limit
  }
}

// Every attempt keeps its number, its screens and its history, and only the latest can change.
spec fn keeps_attempts(before: [Session], after: [Session]) -> Bool {
  before.size <= after.size and every at, attempt in before {
    after[at].deck == attempt.deck
      and attempt.history.is_prefix_of(after[at].history)
      and (at + 1 == before.size or after[at] == attempt)
  }
}

// Every call keeps its place among the others.
spec fn keeps_visits(before: [Visit], after: [Visit]) -> Bool {
  before.size <= after.size and every at, visit in before {
    after[at].id == visit.id and after[at].arrival == visit.arrival
  }
}

spec fn has_same_histories(before: [Session], after: [Session]) -> Bool {
  before.size <= after.size and every at, attempt in before { after[at].history == attempt.history }
}

// The call is added after all the others, which makes each of them an earlier one for good.
spec fn becomes_newest(call: Call, before: [Visit], after: [Visit]) -> Bool {
  after.size == before.size + 1
    and after[before.size].id == call.id
    and after[before.size].arrival == call.arrival
}

// The call opens on the Resume screen exactly when it should, and otherwise begins an attempt.
spec fn opens_on(
  shown: Stage,
  call: Call,
  request: Str,
  before: [Session],
  after: [Session],
) -> Bool {
  if before.last() is some(latest)
      and not latest.is_finished()
      and latest.deck.limit <= call.deck.limit {
    shown is :resuming(_) and after == before
  } else {
    shown is :in_lesson(_, _) and after == before + [Session(call.deck, request)]
  }
}

// 1 carries on with the latest attempt, 2 begins the next, and any other reply does neither.
spec fn follows_offer(
  reply: Str,
  shown: Stage,
  call: Call,
  request: Str,
  before: [Session],
  after: [Session],
) -> Bool {
  match shown {
    :in_lesson(attempt, _) if reply.trim() == "1" => after.size == before.size
      and attempt.latest_request == request
      and before.last() is some(latest)
      and carries_on(latest, attempt)
    :in_lesson(attempt, _) =>
      reply.trim() == "2" and after == before + [attempt] and attempt == Session(call.deck, request)
    :resuming(_) => reply.trim() != "1" and reply.trim() != "2" and after == before
    :closed => false
  }
}
