// One student's attempts at one lesson, and the calls in which they made them.
import json { Json }
import ./layout { Deck }
import ./phone { Phone }
import ./screen { Screen }
import ./session { Session }

// What a call began with, which never changes. The deck is the lesson at the call's limit.
pub data Call { phone: Phone, id: Text, deck: Deck }
pub Call is Json { is_saved = true }

// Where a call stands among the student's. `attempt` is a position in their attempts.
pub data Visit { id: Text, attempt: Size, is_closed: Bool = false }

pub type Student {
  pub readonly phone: Phone,
  pub readonly lesson: Text,
  pub readonly attempts: List<Session>,
  pub readonly visits: List<Visit>,  // one for each call, oldest first
}
  claim @attempts.is_empty() == @visits.is_empty()
  // The newest call is open, on the latest attempt. Every other is closed, or finished its attempt.
  claim every at, visit in @visits {
    visit.attempt < @attempts.size
      and if at + 1 == @visits.size {
        visit.attempt + 1 == @attempts.size and not visit.is_closed
      } else {
        visit.is_closed or @attempts[visit.attempt].is_finished()
      }
  }

pub Student is Json { is_saved = true }

// What a call is showing.
pub type Stage = in_lesson(Session) | closed

pub fn Stage.response(self) -> Text {
  match self {
    :in_lesson(attempt) => attempt.response()
    :closed => "END Continued in a newer call."
  }
}

pub fn Student.new(take phone: Phone, lesson: Str) -> Student {
  Student { phone, lesson, attempts: [], visits: [] }
}

fn Student.find_visit(self, id: Str) -> Int? { @visits.find_where(visit => visit.id == id) }

// Returns the attempt that a call is on, or was on when it ended.
pub fn Student.attempt_of(self, call: Call) -> Session? {
  @attempts[@visits[try @find_visit(call.id)].attempt]
}

// Takes in a request of one of this student's calls, and returns what that call then shows.
pub fn Student.receive(edit self, call: Call, request: Str) -> Stage {
  at = @find_visit(call.id) else return @begin_call(call, request)
  visit = @visits[at]
  if visit.is_closed { return :closed }

  @attempts[visit.attempt].receive(request)
  :in_lesson(@attempts[visit.attempt])
}

fn Student.begin_call(edit self, call: Call, request: Str) -> Stage {
  if edit @visits.last() is some(previous) {
    previous.is_closed = not @attempts[previous.attempt].is_finished()
  }

  @attempts.push(Session(call.deck, request))
  @visits.push(Visit { id: call.id, attempt: @attempts.size - 1 })
  :in_lesson(@attempts[@attempts.size - 1])
}
