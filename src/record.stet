// What a student answered, and where they went back. Paging, repeats and invalid replies aren't
// part of it.
import json { Json }

// `choice` is the number of the choice, or none if the answer was typed.
pub data Answer { exercise: Text, choice: Int? = none, text: Text }
pub data WentBack { exercise: Text }

// Going back to an exercise takes back its answer.
pub type Event = answered(Answer) | went_back(WentBack)
pub Event is Json { tag = :member("event") }

// Returns the answers that haven't been taken back.
pub fn standing_answers(history: [Event]) -> List<Answer> {
  var answers = List<Answer>()
  for event in history {
    match event {
      :answered(answer) => answers.push(answer)
      :went_back(back) => answers.retain(answer => answer.exercise != back.exercise)
    }
  }

  answers
}
