// An exam of three options whose first version is fixed, and whose second is `second`.
fn exam_with(second: Str) -> Exam {
  first = `{"name":"A","questions":[{"correct":"A"},{"correct":"BC","points":2.5}]}`
  json.decode<ExamForm>(`{"name":"Quiz","options":3,"versions":[` + first + "," + second + "]}")
    .to_exam()
}

// Returns the field that's refused, and why.
fn refusal(second: Str) -> Text {
  _ = exam_with(second) catch error.Error(e) { return "{error.field_of(e)} {e.reason}" }
  "accepted"
}

test "a question is worth one point unless it says otherwise" {
  made = exam_with(`{"name":"B","questions":[{"correct":"CA","points":2.5},{"correct":"B"}]}`)
  expect made.question_count == 2 and made.maximum == 3.5
  expect version_form(made.versions[1]).questions[0] == QuestionForm { correct: "AC", points: 2.5 }
}

test "a question needs a correct option that's on the sheet" {
  letters = each("", "D", "a", "AA")
  second = `{"name":"B","questions":[{"correct":"B"},{"correct":"?"}]}`.replace("?", letters)
  expect refusal(second).starts_with("versions[1].questions[1].correct must be")
}

test "points are positive, in whole hundredths" {
  points = each("0", "-1", "0.001", "1000.01")
  second = `{"name":"B","questions":[{"correct":"B","points":?}]}`.replace("?", points)
  expect exam_with(second) fails json.Error { path: "versions[1].questions[0].points", .. }
}

test "versions have to be alike in size and worth, and differ in name and answers" {
  expect refusal(`{"name":"B","questions":[{"correct":"B","points":3.5}]}`)
    .contains("as many questions")
  expect refusal(`{"name":"B","questions":[{"correct":"B"},{"correct":"C"}]}`)
    .contains("as many points")
  expect refusal(`{"name":"A","questions":[{"correct":"B"},{"correct":"C","points":2.5}]}`)
    .contains("same name")
  expect refusal(`{"name":"B","questions":[{"correct":"A","points":2.5},{"correct":"CB"}]}`)
    .contains("same answers")
}
