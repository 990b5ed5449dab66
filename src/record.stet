// What a student answered, and where they went back. Paging, repeats and invalid replies aren't
// part of it.
import json { Json }
import printf

// `choice` is the number of the choice, or none if the answer was typed.
pub data Answer { exercise: Text, choice: Int? = none, text: Text }
pub data WentBack { exercise: Text }

// Going back to an exercise takes back its answer.
pub type Event = answered(Answer) | went_back(WentBack)
pub Event is Json { tag = :member("event") }

spec fn is_taken_back(answer: Answer, later: [Event]) -> Bool {
  later.has(:went_back(WentBack { exercise: answer.exercise }))
}

// Each answer that no later event takes back, once, in the order in which they were given.
pub spec fn standing(history: [Event]) -> [Answer] {
  event = history.first() else return []
  later = history[1..]
  if event is :answered(answer) and not is_taken_back(answer, later) {
    [answer] + standing(later)
  } else {
    standing(later)
  }
}

pub proof fn standing_after(history: [Event], event: Event) {
  claim standing(history + [event]) == match event {
    :answered(answer) => standing(history) + [answer]
    :went_back(back) => standing(history).filter(answer => answer.exercise != back.exercise)
  }
}

// Returns the answers that haven't been taken back.
pub fn standing_answers(history: [Event]) -> List<Answer> {
  claim result == standing(history)
  claim every at, event in history {
    if event is :answered(answer) and not is_taken_back(answer, history[at + 1..]) {
      result.has(answer)
    }
  }

  claim every answer in result {
    any at in 0..history.size {
      history[at] == :answered(answer) and not is_taken_back(answer, history[at + 1..])
    }
  }

  var answers = List<Answer>()
  for at, event in history {
    invariant answers == standing(history[..at])

    proof standing_after(history[..at], event)
    match event {
      :answered(answer) => answers.push(answer)
      :went_back(back) => answers.retain(answer => answer.exercise != back.exercise)
    }
  }

  answers
}

pub spec fn has_answer_to(history: [Event], exercise: [u8]) -> Bool {
  any event in history { event is :answered(answer) and answer.exercise == exercise }
}

// The answer was given, and its exercise hasn't been answered since.
pub spec fn is_latest(answer: Answer, history: [Event]) -> Bool {
  any at in 0..history.size {
    history[at] == :answered(answer) and not has_answer_to(history[at + 1..], answer.exercise)
  }
}

// Returns the last answer that was given to the exercise, even if it has been taken back.
pub fn latest_answer(history: [Event], exercise: Str) -> Answer? {
  claim (result is not none) == has_answer_to(history, exercise)
  claim if result is some(answer) { answer.exercise == exercise and is_latest(answer, history) }

  for event in reverse history {
    if event is :answered(answer) and answer.exercise == exercise { return answer }
  }

  none
}

// What's printed for a teacher, or as JSON for another program.
pub data Record { lesson: Text, finished: Bool, answers: List<Answer>, history: List<Event> }
pub Record is Json

// The quotes show an answer's spaces, and keep it from passing for another line of the record.
fn Answer.describe(self) -> Text {
  given = if @choice is some(number) { "chose {number}" } else { "typed" }
  "{@exercise}: {given} {printf.replace_control_chars(json.quote(@text))}"
}

fn Event.describe(self) -> Text {
  match self {
    :answered(answer) => answer.describe()
    :went_back(back) => "{back.exercise}: went back"
  }
}

pub fn Record.status(self) -> Str {
  if @finished { "finished" } else { "not finished" }
}

pub fn Record.answer_lines(self) -> Text {
  @answers.map(answer => "  {answer.describe()}\n").join("")
}

pub fn Record.report(self) -> Text {
  var report = "{@lesson} ({@status()})\nAnswers:\n{@answer_lines()}History:\n"
  for event in @history { report.add("  {event.describe()}\n") }
  report
}
