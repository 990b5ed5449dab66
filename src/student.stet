// One student's attempts at one lesson, and the calls in which they made them.
part student_proofs, student_terms

import json { Json }
import ./arrival { Arrival }
import ./gateway { UnrelatedRequest }
import ./layout { Deck, Limit }
import ./offer { Offer }
import ./phone { Phone }
import ./session { Session, carries_on }
import ./visit { Visit }

// What a call began with, which never changes.
pub data Call {
  phone: Phone,
  id: Text,
  deck: Deck,  // the lesson, at the call's limit

  // How many earlier calls the student's file had when this one came. That shows whether the file
  // has lost calls since, and it's all that can put a call with no arrival in order.
  earlier_calls: Size,

  // Calls that early builds saved don't have these. Only `admission` has to allow for that.
  arrival: Arrival? = none,
  first_request: Text? = none,
}

pub Call is Json { is_saved = true }

// The student's file doesn't know a call that has gone past its first request.
pub data MissingProgress {}

pub type Student {
  pub readonly phone: Phone,
  pub readonly lesson: Text,
  pub readonly attempts: List<Session>,
  pub readonly visits: List<Visit>,   // one for each call, oldest first
  pub readonly offer: Offer? = none,  // while the newest call is on the Resume screen
}
  claim @attempts.is_empty() == @visits.is_empty()
  // The newest call is open, on the latest attempt. Every other is closed, or finished its attempt.
  claim every at, visit in @visits {
    visit.attempt < @attempts.size
      and if at + 1 == @visits.size {
        visit.attempt + 1 == @attempts.size and not visit.is_closed
      } else {
        visit.is_closed or @attempts[visit.attempt].is_finished()
      }
  }
  claim @offer is none or (@attempts.last() is some(latest) and not latest.is_finished())

pub Student is Json { is_saved = true }

// What a call is showing. The limit is the call's own.
pub type Stage = in_lesson(Session, Limit) | resuming(Offer) | closed

pub fn Stage.response(self) -> Text {
  claim if self is :in_lesson(attempt, limit) { result == attempt.response(limit) }
  claim if self is :resuming(offer) { result == offer.response() }
  claim if self is :closed { result == "END Continued in a newer call." }

  match self {
    :in_lesson(attempt, limit) => attempt.response(limit)
    :resuming(offer) => offer.response()
    :closed => "END Continued in a newer call."
  }
}

pub fn Student.new(take phone: Phone, lesson: Str) -> Student {
  Student { phone, lesson, attempts: [], visits: [] }
}

// Returns a call whose first request has just come. It hasn't begun until that's received.
pub fn Student.new_call(self, id: Str, take deck: Deck, arrival: Arrival, request: Str) -> Call {
  earlier_calls = @visits.count(visit => not visit.came_after(arrival))
  Call { phone: @phone, id, deck, earlier_calls, arrival, first_request: request }
}

fn Student.find_visit(self, id: Str) -> Int? { @visits.find_where(visit => visit.id == id) }

// Returns the attempt that a call is on or is offered, or else was when it ended.
pub fn Student.attempt_of(self, call: Call) -> Session? {
  @attempts[@visits[try @find_visit(call.id)].attempt]
}

// Takes in a request of one of this student's calls, and returns what that call then shows.
pub fn Student.receive(edit self, call: Call, request: Str) -> Stage {
  claim if fails { self == old self }
  claim keeps_attempts(old @attempts, @attempts), keeps_visits(old @visits, @visits)

  // A call that the file doesn't know is begun by its first request, and never by a reply. It's
  // told that it's closed only if a later call has overtaken it.
  claim if (old self).is_new(call) and call.may_begin_with(request) {
    succeeds
      and becomes_newest(call, old @visits, @visits)
      and opens_on(result, call, request, old @attempts, @attempts)
  }

  claim if not (old self).has_call(call) and not call.may_begin_with(request) {
    self == old self
      and if (old self).is_earlier(call) and old @visits.size > call.earlier_calls {
        succeeds and result is :closed
      } else {
        fails MissingProgress
      }
  } else {
    never fails MissingProgress
  }

  // An earlier call is either closed, or has finished the lesson.
  claim if (old self).is_earlier(call) { self == old self and (fails or result.is_over()) }

  // The Resume screen's keys do what it says. Neither they nor beginning a call change any record.
  claim if (old self).is_newest(call)
      and old @offer is some(offer)
      and gateway.compare(offer.latest_request, request) is :reply(reply) {
    succeeds and follows_offer(reply, result, call, request, old @attempts, @attempts)
  }

  claim if not (old self).has_call(call) or old @offer is not none {
    has_same_histories(old @attempts, @attempts)
  }

  // The student is shown the attempt that's kept, and not a copy that has gone further.
  claim if succeeds and result is :in_lesson(attempt, limit) {
    @attempts.has(attempt) and limit == call.deck.limit
  }

  // A call's screens go on fitting its limit, whichever call this request is from.
  claim if (old self).fits(call) {
    @fits(call) and (fails or result.response().size - "CON ".size <= call.deck.limit)
  }

  claim every other: Call {
    if other.id != call.id and (old self).fits(other) { @fits(other) }
  }

  if @find_visit(call.id) is some(at) {
    @continue_call(at, call, request)
  } else {
    match @admission(call, request) {
      :begins => @begin_call(call, request)
      :overtaken => :closed
      :lost => fail MissingProgress {}
    }
  }
}

// What becomes of a call that the student's file doesn't know.
type Admission = begins | overtaken | lost

fn Student.admission(self, call: Call, request: Str) -> Admission {
  has_gained_calls = @visits.size > call.earlier_calls

  // If an early build saved the call, any request may be its first, and any call that has begun
  // since counts as a later one.
  is_first = call.first_request is none or call.first_request == request
  has_later_call = if call.arrival is some(arrival) {
    @visits.any(visit => visit.came_after(arrival))
  } else {
    has_gained_calls
  }

  if is_first {
    // A later call may have begun while this request was waiting, or before it was repeated.
    if has_later_call { :overtaken } else { :begins }
  } else {
    // A file with no more calls than when this one came has lost some, whatever has begun since.
    if has_later_call and has_gained_calls { :overtaken } else { :lost }
  }
}

// An attempt keeps its own screens, which may not fit a lower limit.
fn Student.can_resume(self, call: Call) -> Bool {
  @attempts.last() is some(latest)
    and not latest.is_finished()
    and latest.deck.limit <= call.deck.limit
}

fn Student.begin_call(edit self, call: Call, request: Str) -> Stage {
  @offer = if @can_resume(call) { Offer { latest_request: request } } else { none }
  if edit @visits.last() is some(previous) {
    previous.is_closed = not @attempts[previous.attempt].is_finished()
  }

  if @offer is none { @attempts.push(Session(call.deck, request)) }
  @visits.push(Visit { id: call.id, attempt: @attempts.size - 1, arrival: call.arrival })
  @newest_stage(call)
}

// `at` is the position of the call's visit.
fn Student.continue_call(edit self, at: Int, call: Call, request: Str) -> Stage {
  visit = @visits[at]
  if visit.is_closed { return :closed }
  if at + 1 == @visits.size and @offer is not none { return @answer_offer(call, request) }

  @attempts[visit.attempt].receive(request)
  :in_lesson(@attempts[visit.attempt], call.deck.limit)
}

fn Student.answer_offer(edit self, call: Call, request: Str) -> Stage {
  edit offer = @offer else panic("the newest call is on the Resume screen")
  if offer.receive(request) is some(decision) {
    @offer = none
    match decision {
      :carry_on => @attempts[@attempts.size - 1].carry_on(request)
      :restart => {
        @attempts.push(Session(call.deck, request))
        @visits[@visits.size - 1].attempt = @attempts.size - 1
      }
    }
  }

  @newest_stage(call)
}

fn Student.newest_stage(self, call: Call) -> Stage {
  if @offer is some(offer) {
    :resuming(offer)
  } else {
    :in_lesson(@attempts[@attempts.size - 1], call.deck.limit)
  }
}
