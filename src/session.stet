// One student's way through a lesson.
import json { Json }
import ./gateway
import ./layout { Deck }
import ./record { Answer, Event, Record, WentBack }
import ./screen { Meaning, Screen }

pub type Session {
  // The session keeps its own screens, so that editing the lesson can't change what a key means.
  pub readonly deck: Deck,
  pub readonly latest_request: Text,
  // For each section that's behind the student, the page on which they left it.
  exit_pages: List<Size> = [],
  page: Size = 0,
  was_reply_invalid: Bool = false,
  pub readonly history: List<Event> = [],
}

pub Session is Json { is_saved = true }

pub data UnrelatedRequest {}

// The first request may have text in it, if the student dialed a longer code. That answers no
// screen, so it isn't read.
pub fn Session.new(take deck: Deck, first_request: Str) -> Session {
  Session { deck, latest_request: first_request }
}

pub fn Session.is_finished(self) -> Bool { @exit_pages.size == @deck.sections.size }

fn Session.screen(self) -> Screen {
  if @is_finished() { return Screen { heading: "Answers saved. Asante!" } }
  @deck.sections[@exit_pages.size].screens[@page]
}

// What the student's phone shows.
fn Session.screen_text(self) -> Text { @screen().text(@was_reply_invalid) }

// The gateway strips the first word, which tells it whether to wait for a reply.
pub fn Session.response(self) -> Text {
  claim result.size - "CON ".size <= @deck.limit

  (if @is_finished() { "END " } else { "CON " }) + @screen_text()
}

pub fn Session.record(self) -> Record {
  Record {
    lesson: @deck.title,
    finished: @is_finished(),
    answers: record.standing_answers(@history),
    history: @history,
  }
}

// Returns the name of the exercise that's on the screen, if there is one.
fn Session.exercise(self) -> Text? { @deck.sections.get(@exit_pages.size)?.exercise }

// Takes in a request from the gateway. Whatever it was, the response is the current screen, since
// that's the one that the next reply will be read against.
pub fn Session.receive(edit self, request: Str) {
  match gateway.compare(@latest_request, request) {
    :unrelated => fail UnrelatedRequest {}
    :repeat => {}
    :reply(reply) => if not @is_finished() {
      @follow(@screen().interpret(reply))
      @latest_request = request
    }
  }
}

fn Session.follow(edit self, meaning: Meaning) {
  @was_reply_invalid = meaning is :invalid
  match meaning {
    :more => @page += 1
    :back => @go_back()
    :chosen(choice) => @leave_section(choice.number, choice.text)
    :typed(text) => @leave_section(none, text)
    :invalid => {}
  }
}

fn Session.leave_section(edit self, choice: Int?, text: Str) {
  if @exercise() is some(exercise) { @history.push(:answered(Answer { exercise, choice, text })) }
  @exit_pages.push(@page)
  @page = 0
}

fn Session.go_back(edit self) {
  if @page > 0 {
    @page -= 1
    return
  }

  @page = @exit_pages.pop() else panic("the first screen doesn't offer Back")
  if @exercise() is some(exercise) { @history.push(:went_back(WentBack { exercise })) }
}
