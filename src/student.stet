// One student's attempts at one lesson, and the calls in which they made them.
import json { Json }
import ./layout { Deck }
import ./offer { Offer }
import ./phone { Phone }
import ./session { Session }

// What a call began with, which never changes.
pub data Call {
  phone: Phone,
  id: Text,
  deck: Deck,           // the lesson, at the call's limit
  earlier_calls: Size,  // how many visits the student had when its first request came
}

pub Call is Json { is_saved = true }

// Where a call stands among the student's. `attempt` is a position in their attempts.
pub data Visit { id: Text, attempt: Size, is_closed: Bool = false }

pub type Student {
  pub readonly phone: Phone,
  pub readonly lesson: Text,
  pub readonly attempts: List<Session>,
  pub readonly visits: List<Visit>,   // one for each call, oldest first
  pub readonly offer: Offer? = none,  // while the newest call is on the Resume screen
}
  claim @attempts.is_empty() == @visits.is_empty()
  // The newest call is open, on the latest attempt. Every other is closed, or finished its attempt.
  claim every at, visit in @visits {
    visit.attempt < @attempts.size
      and if at + 1 == @visits.size {
        visit.attempt + 1 == @attempts.size and not visit.is_closed
      } else {
        visit.is_closed or @attempts[visit.attempt].is_finished()
      }
  }
  claim @offer is none or (@attempts.last() is some(latest) and not latest.is_finished())

pub Student is Json { is_saved = true }

// What a call is showing.
pub type Stage = in_lesson(Session) | resuming(Offer) | closed

pub fn Stage.response(self) -> Text {
  match self {
    :in_lesson(attempt) => attempt.response()
    :resuming(offer) => offer.response()
    :closed => "END Continued in a newer call."
  }
}

pub fn Student.new(take phone: Phone, lesson: Str) -> Student {
  Student { phone, lesson, attempts: [], visits: [] }
}

fn Student.find_visit(self, id: Str) -> Int? { @visits.find_where(visit => visit.id == id) }

// Returns the attempt that a call is on or is offered, or else was when it ended.
pub fn Student.attempt_of(self, call: Call) -> Session? {
  @attempts[@visits[try @find_visit(call.id)].attempt]
}

// Takes in a request of one of this student's calls, and returns what that call then shows.
pub fn Student.receive(edit self, call: Call, request: Str) -> Stage {
  at = @find_visit(call.id) else {
    // If its first request was cut short, a newer call may have begun before the repeat came.
    return if @visits.size > call.earlier_calls { :closed } else { @begin_call(call, request) }
  }

  visit = @visits[at]
  if visit.is_closed { return :closed }

  if at + 1 == @visits.size and @offer is not none { return @answer_offer(call, request) }

  @attempts[visit.attempt].receive(request)
  :in_lesson(@attempts[visit.attempt])
}

// An attempt keeps its own screens, which may not fit a lower limit.
fn Student.can_resume(self, call: Call) -> Bool {
  @attempts.last() is some(latest)
    and not latest.is_finished()
    and latest.deck.limit <= call.deck.limit
}

fn Student.begin_call(edit self, call: Call, request: Str) -> Stage {
  @offer = if @can_resume(call) { Offer { latest_request: request } } else { none }
  if edit @visits.last() is some(previous) {
    previous.is_closed = not @attempts[previous.attempt].is_finished()
  }

  if @offer is none { @attempts.push(Session(call.deck, request)) }
  @visits.push(Visit { id: call.id, attempt: @attempts.size - 1 })
  @newest_stage()
}

fn Student.answer_offer(edit self, call: Call, request: Str) -> Stage {
  edit offer = @offer else panic("the newest call is on the Resume screen")
  if offer.receive(request) is some(decision) {
    @offer = none
    match decision {
      :carry_on => @attempts[@attempts.size - 1].carry_on(request)
      :restart => {
        @attempts.push(Session(call.deck, request))
        @visits[@visits.size - 1].attempt = @attempts.size - 1
      }
    }
  }

  @newest_stage()
}

fn Student.newest_stage(self) -> Stage {
  if @offer is some(offer) { :resuming(offer) } else { :in_lesson(@attempts[@attempts.size - 1]) }
}
