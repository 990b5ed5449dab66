// One student's way through a lesson.
part session_proofs

import json { Json }
import ./gateway { UnrelatedRequest, leads_to }
import ./layout { Deck, Limit, Section, are_named_apart }
import ./record { Answer, Event, Record, WentBack, standing, standing_after }
import ./reminder
import ./screen { Meaning, Navigation, Screen }

pub type Session {
  // The session keeps its own screens, so that editing the lesson can't change what a key means.
  pub readonly deck: Deck,
  pub readonly latest_request: Text,
  // For each section that's behind the student, the page on which they left it.
  exit_pages: List<Size> = [],
  page: Size = 0,
  was_reply_invalid: Bool = false,
  pub readonly history: List<Event> = [],
}
  // The student is on a screen that exists, and so is each one that Back leads to.
  claim @exit_pages.size <= @deck.sections.size
  claim every at, page in @exit_pages {
    at < @deck.sections.size and page < @deck.sections[at].screens.size
  }
  claim if @exit_pages.size < @deck.sections.size {
    @page < @deck.sections[@exit_pages.size].screens.size
  }
  // Each exercise that's behind the student has one answer, in order, and no other has any.
  claim answered_exercises(record.standing_answers(@history))
    == exercise_names(@deck.sections[..@exit_pages.size])
  claim every method { @deck == old @deck and (old @history).is_prefix_of(@history) }

spec fn answered_exercises(answers: [Answer]) -> [Text] { answers.map(answer => answer.exercise) }

spec fn exercise_names(sections: [Section]) -> [Text] {
  sections.filter_map(section => section.exercise)
}

pub Session is Json { is_saved = true }

// The first request may have text in it, if the student dialed a longer code. That answers no
// screen, so it isn't read.
pub fn Session.new(take deck: Deck, first_request: Str) -> Session {
  claim result.deck == old deck, result.latest_request == first_request
  claim result.exit_pages.is_empty() and result.page == 0 and not result.was_reply_invalid
  claim result.history.is_empty()

  Session { deck, latest_request: first_request }
}

pub fn Session.is_finished(self) -> Bool { @exit_pages.size == @deck.sections.size }

fn Session.screen(self) -> Screen {
  claim if @deck.sections.get(@exit_pages.size) is some(section) {
    result == section.screens[@page]
  } else {
    result.rows.is_empty() and result.navigation == Navigation {}
  }

  if @is_finished() { return Screen { heading: "Answers saved. Asante!" } }
  @deck.sections[@exit_pages.size].screens[@page]
}

// It's the student's latest answer to the exercise that they're on, and this screen takes it.
spec fn Session.should_recall(self, answer: Answer) -> Bool {
  @exercise() == answer.exercise
    and record.is_latest(answer, @history)
    and reminder.takes(@screen(), answer)
}

// The exercise on the screen isn't behind the student, so any answer to it has been taken back.
fn Session.answer_taken_back(self) -> Answer? {
  claim if result is some(answer) {
    @should_recall(answer) and every kept in standing(@history) { kept.exercise != answer.exercise }
  }

  claim every answer: Answer {
    if @should_recall(answer) { result == answer }
  }

  answer = try record.latest_answer(@history, try @exercise())
  if reminder.belongs_on(answer, @screen()) { answer } else { none }
}

// A reminder gets only the room that the screen leaves, so that it never moves a line or a choice.
fn Session.shown_screen(self, limit: Limit) -> Screen {
  spec plain = @screen()
  spec spare = limit - plain.text(@was_reply_invalid).size - 1

  // A reminder is one line under the heading, and the screen is otherwise as it was.
  claim result.heading == plain.heading and result.navigation == plain.navigation
  claim result.rows == plain.rows or any answer: Answer {
    @should_recall(answer)
      and result.rows.first() is some(:line(line))
      and reminder.is_reminder(line, answer, spare)
      and result.rows[1..] == plain.rows
  }

  claim every answer: Answer {
    if @should_recall(answer) and reminder.fits_in_full(answer, spare) { result.rows != plain.rows }
  }

  // Replies are read against the plain screen, and would mean the same on this one.
  claim every reply: Text { result.interpret(reply) == plain.interpret(reply) }

  screen = @screen()
  answer = @answer_taken_back() else return screen
  room = limit - screen.text(@was_reply_invalid).size - "\n".size
  line = reminder.line(answer, room) else return screen
  screen.with_top_line(line)
}

// The gateway strips the first word, which tells it whether to wait for a reply. `limit` is the
// call's, which is higher than the deck's if the student carried on in a call with more room.
pub fn Session.response(self, limit: Limit) -> Text {
  claim result.size - "CON ".size <= max(limit, @deck.limit)
  claim result.bytes["CON ".size..] == @shown_screen(limit).text(@was_reply_invalid)

  // The gateway hangs up exactly when the student has left every section, the closing included.
  claim result.starts_with("END ") == (@exit_pages.size == @deck.sections.size)
  claim result.starts_with("CON ") == (@exit_pages.size < @deck.sections.size)

  (if @is_finished() { "END " } else { "CON " }) + @shown_screen(limit).text(@was_reply_invalid)
}

pub fn Session.record(self) -> Record {
  claim result.lesson == @deck.title and result.history == @history
  claim result.answers == standing(@history)
  claim result.finished == @response(@deck.limit).starts_with("END ")
  claim if result.finished {
    answered_exercises(result.answers) == exercise_names(@deck.sections)
  }

  Record {
    lesson: @deck.title,
    finished: @is_finished(),
    answers: record.standing_answers(@history),
    history: @history,
  }
}

// Returns the name of the exercise that's on the screen, if there is one.
fn Session.exercise(self) -> Text? { @deck.sections.get(@exit_pages.size)?.exercise }

// Takes in a request from the gateway. Whatever it was, the response is the current screen, since
// that's the one that the next reply will be read against.
pub fn Session.receive(edit self, request: Str) {
  claim if fails or request.size <= old @latest_request.size or (old self).is_finished() {
    self == old self
  }

  // Only a text that rewrites the past is refused, so a repeat never is.
  claim succeeds
    == (leads_to(request, old @latest_request) or leads_to(old @latest_request, request))
  claim leads_to(old @latest_request, @latest_request)
  claim if succeeds and not (old self).is_finished() { leads_to(request, @latest_request) }

  claim if gateway.compare(old @latest_request, request) is :reply(reply)
      and not (old self).is_finished() {
    succeeds
      and @latest_request == request
      and follows(old self, (old self).screen().interpret(reply), self)
  }

  // Whatever the request, no answer but the last is taken back or changed.
  claim all_but_last(standing(old @history)).is_prefix_of(standing(@history))

  match gateway.compare(@latest_request, request) {
    :unrelated => fail UnrelatedRequest {}
    :repeat => {}
    :reply(reply) => if not @is_finished() {
      @follow(@screen().interpret(reply))
      @latest_request = request
    }
  }
}

// Moves the session to a new call, whose requests so far are `request`. The student is on the same
// screen, but has sent no reply to it in this call, so there's no notice.
pub fn Session.carry_on(edit self, request: Str) {
  claim carries_on(old self, self), @latest_request == request

  @latest_request = request
  @was_reply_invalid = false
}

// The student sees the same screen under its own heading, with the same way back and answers.
pub spec fn carries_on(before: Session, after: Session) -> Bool {
  after.deck == before.deck
    and after.exit_pages == before.exit_pages
    and after.page == before.page
    and after.history == before.history
    and not after.was_reply_invalid
}

spec fn all_but_last(answers: [Answer]) -> [Answer] { answers[..max(answers.size - 1, 0)] }

// Where each kind of reply leaves the student, and what it adds to their history. Only an invalid
// one brings up the notice.
spec fn follows(before: Session, meaning: Meaning, after: Session) -> Bool {
  same_section = after.exit_pages == before.exit_pages and after.history == before.history
  after.was_reply_invalid == (meaning is :invalid) and match meaning {
    :invalid => same_section and after.page == before.page
    :more => same_section and after.page == before.page + 1
    :back if before.page > 0 => same_section and after.page == before.page - 1
    :back => after.exit_pages + [after.page] == before.exit_pages and takes_back(before, after)
    :chosen(choice) =>
      moves_on(before, after) and records(before, choice.number, choice.text, after)
    :typed(text) => moves_on(before, after) and records(before, none, text, after)
  }
}

spec fn moves_on(before: Session, after: Session) -> Bool {
  after.exit_pages == before.exit_pages + [before.page] and after.page == 0
}

spec fn records(before: Session, choice: Int?, text: Text, after: Session) -> Bool {
  exercise = before.exercise() else return after.history == before.history
  after.history == before.history + [:answered(Answer { exercise, choice, text })]
}

spec fn takes_back(before: Session, after: Session) -> Bool {
  exercise = after.exercise() else return after.history == before.history
  after.history == before.history + [:went_back(WentBack { exercise })]
}

fn Session.follow(edit self, meaning: Meaning) {
  proved require not @is_finished()
  proved require if meaning is :more { @screen().navigation.has_more }
  proved require if meaning is :back { @screen().navigation.has_back }
  claim follows(old self, meaning, self), @latest_request == old @latest_request
  claim all_but_last(standing(old @history)).is_prefix_of(standing(@history))

  @was_reply_invalid = meaning is :invalid
  match meaning {
    :more => @page += 1
    :back => @go_back()
    :chosen(choice) => @leave_section(choice.number, choice.text)
    :typed(text) => @leave_section(none, text)
    :invalid => {}
  }
}

fn Session.leave_section(edit self, choice: Int?, text: Str) {
  proved require not @is_finished()

  if @exercise() is some(exercise) {
    proof standing_after(@history, :answered(Answer { exercise, choice, text }))
    @history.push(:answered(Answer { exercise, choice, text }))
  }

  @exit_pages.push(@page)
  @page = 0
}

fn Session.go_back(edit self) {
  if @page > 0 {
    @page -= 1
    return
  }

  @page = @exit_pages.pop() else panic("the first screen doesn't offer Back")
  if @deck.sections[@exit_pages.size].exercise is some(exercise) {
    proof takes_back_last(@history, @deck.sections, @exit_pages.size, exercise)
    @history.push(:went_back(WentBack { exercise }))
  }
}

// No earlier exercise has this one's name, so going back to it takes back just its own answer.
proof fn takes_back_last(history: [Event], sections: [Section], at: Int, exercise: Text) {
  require 0 <= at < sections.size, sections[at].exercise == exercise, are_named_apart(sections)
  require answered_exercises(standing(history)) == exercise_names(sections[..at + 1])
  claim standing(history + [:went_back(WentBack { exercise })]) == all_but_last(standing(history))
  claim answered_exercises(all_but_last(standing(history))) == exercise_names(sections[..at])

  spec answers = standing(history)
  spec kept = all_but_last(answers)
  prove every answer in kept { answer.exercise != exercise }
  standing_after(history, :went_back(WentBack { exercise }))
}
