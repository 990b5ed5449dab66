fn typed(exercise: Str, text: Str) -> Answer { Answer { exercise, text } }

test "the standing answers are listed once each, in the order in which they were given" {
  history: List<Event> = [
    :answered(typed("b", "1")),
    :answered(typed("a", "2")),
    :went_back(WentBack { exercise: "a" }),
    :answered(typed("a", "2")),
    :answered(typed("c", "3")),
  ]

  expect standing_answers(history) == [typed("b", "1"), typed("a", "2"), typed("c", "3")]
}

test "the report of a finished session says so" {
  answer = typed("a", "x")
  record = Record { lesson: "T", finished: true, answers: [answer], history: [:answered(answer)] }
  expect record.report() == "T (finished)\nAnswers:\n  a: typed \"x\"\nHistory:\n  a: typed \"x\"\n"
}
