// An exam of three options whose first version is fixed, and whose second is `second`.
fn exam_with(second: Str) -> Exam {
  first = `{"name":"A","questions":[{"correct":"A"},{"correct":"BC","points":2.5}]}`
  json.decode<ExamForm>(`{"name":"Quiz","options":3,"versions":[` + first + "," + second + "]}")
    .to_exam()
}

// Returns the field that's refused, and why.
fn refusal(second: Str) -> Text {
  _ = exam_with(second) catch error.Error(e) { return "{error.field_of(e)} {e.reason}" }
  "accepted"
}

test "a question is worth one point unless it says otherwise" {
  made = exam_with(`{"name":"B","questions":[{"correct":"CA","points":2.5},{"correct":"B"}]}`)
  expect made.question_count == 2 and made.maximum == 3.5
  expect version_form(made.versions[1]).questions[0] == QuestionForm { correct: "AC", points: 2.5 }
}

test "a question needs a correct option that's on the sheet" {
  letters = each("", "D", "a", "AA")
  second = `{"name":"B","questions":[{"correct":"B"},{"correct":"?"}]}`.replace("?", letters)
  expect refusal(second).starts_with("versions[1].questions[1].correct must be")
}

// A second version, whose first question has the answer AB and these others.
fn version_with_also(also: Str) -> Text {
  `{"name":"B","questions":[{"correct":"AB","points":2.5,"also":?},{"correct":"A"}]}`.replace(
    "?",
    also,
  )
}

test "a question can have up to three other answers, which are shown only if it has some" {
  shown = version_form(exam_with(version_with_also(`["CB","A","ABC"]`)).versions[1])
  expect json.encode(shown.questions)
    == `[{"correct":"AB","points":2.50,"also":["BC","A","ABC"]},{"correct":"A","points":1.00}]`
  expect version_form(exam_with(version_with_also("[]")).versions[1]).questions[0].also is none
  expect exam_with(version_with_also(`["A","B","C","AC"]`)) fails json.Error {
    path: "versions[1].questions[0].also",
    ..,
  }
}

test "each other answer is written like the correct one, and has letters of its own" {
  also = json.encode(["AC", each("", "D", "a", "AA", "BA", "CA")])
  expect refusal(version_with_also(also)).starts_with("versions[1].questions[0].also[1] ")
}

test "an exam is refused if other answers would tie a sheet with one version's correct ones" {
  second = `
    {"name":"B","questions":[{"correct":"B","also":["A"]},{"correct":"A","points":2.5,"also":?}]}
    `

  expect refusal(second.replace("?", `["BC"]`)).starts_with("versions[0] can't be detected")
  expect refusal(second.replace("?", `["B","C"]`)) == "accepted"
}

test "a dropped question's points leave the maximum, and it's shown as dropped" {
  second = `
    {"name":"B","questions":[
      {"correct":"B","points":7,"dropped":true},{"correct":"A","points":3.5,"dropped":false}]}
    `

  made = exam_with(second)
  expect made.question_count == 2 and made.maximum == 3.5
  expect json.encode(version_form(made.versions[1]).questions)
    == `[{"correct":"B","points":7.00,"dropped":true},{"correct":"A","points":3.50}]`
}

test "versions are worth the same once questions are dropped, and have one left" {
  second = `
    {"name":"B","questions":[{"correct":"B","dropped":true},{"correct":"A","points":2.5,"dropped":?}]}
    `

  expect refusal(second.replace("?", "false")).starts_with("versions[1] must be worth as many")
  expect refusal(second.replace("?", "true")) == "versions[1].questions can't all be dropped"
}

test "points are positive, in whole hundredths" {
  points = each("0", "-1", "0.001", "1000.01")
  second = `{"name":"B","questions":[{"correct":"B","points":?}]}`.replace("?", points)
  expect exam_with(second) fails json.Error { path: "versions[1].questions[0].points", .. }
}

test "versions have to be alike in size and worth, and differ in name and answers" {
  expect refusal(`{"name":"B","questions":[{"correct":"B","points":3.5}]}`)
    .contains("as many questions")
  expect refusal(`{"name":"B","questions":[{"correct":"B"},{"correct":"C"}]}`)
    .contains("as many points")
  expect refusal(`{"name":"A","questions":[{"correct":"B"},{"correct":"C","points":2.5}]}`)
    .contains("same name")
  expect refusal(`{"name":"B","questions":[{"correct":"A","points":2.5},{"correct":"CB"}]}`)
    .starts_with("versions[1] can't be detected")
}

// Each version has its own name and answers, as long as there are enough options or two questions.
fn is_accepted(options: Int, version_count: Int, question_count: Int, name: Str = "Quiz") -> Bool {
  versions = List.filled_by(version_count, version => {
    questions = List.filled_by(question_count, at => {
      answer = if at == 0 { version % options } else { version / options }
      json.object().put("correct", bubbles.to_letters(u32(1) << answer)).finish()
    })

    "\{\"name\":\"v{version}\",\"questions\":[{questions.join(",")}]}"
  })

  text = "\{\"name\":\"{name}\",\"options\":{options},\"versions\":[{versions.join(",")}]}"
  _ = json.decode<ExamForm>(text).to_exam() catch _ { return false }
  true
}

test "an exam has 2 to 26 options, 2 to 26 versions, 1 to 500 questions and a short name" {
  expect is_accepted(2, 2, 1) and is_accepted(26, 26, 1) and is_accepted(2, 2, 500)
  expect not is_accepted(each(1, 27), 2, 1)
  expect not is_accepted(26, each(1, 27), 2)
  expect not is_accepted(2, 2, each(0, 501))
  expect is_accepted(2, 2, 1, "n".repeat(200)) and not is_accepted(2, 2, 1, "n".repeat(201))
}

// The second version is the first one backward, with one more question whose answer differs.
test "an exam has the keys and points that its teacher sent" (drawn: List<(u32, QuestionPoints)>) {
  common = drawn.first_items(max_questions - 1).map(((bits, points)) => QuestionForm {
    correct: bubbles.to_letters(max(bits & bubbles.all_filled(26), 1)),
    points,
  })

  versions: VersionForms = [
    VersionForm { name: "red", questions: common + [QuestionForm { correct: "A" }] },
    VersionForm { name: "blue", questions: common.reversed() + [QuestionForm { correct: "Z" }] },
  ]

  made = ExamForm { name: "Quiz", options: 26, versions }.to_exam()
  expect made.versions.map(version => version_form(version)) == versions
  expect made.maximum == drawn.first_items(max_questions - 1).sum(((_, points)) => points) + 1
}

// With so few bubbles, one key often has all of another's.
type SmallAnswer = u32 where 1 <= it < 8
type Keys = List<[SmallAnswer; 2]> where 2 <= it.size <= 4

test "an exam is accepted just if each key has a bubble that each other one lacks" (keys: Keys) {
  var versions = List<VersionForm>(), filled = List<List<Text>>()
  for at, key in keys {
    questions = key.map(answer => QuestionForm { correct: bubbles.to_letters(answer) })
    versions.push(VersionForm { name: "v{at}", questions })
    filled.push([0, 1].flat_map(i => questions[i].correct.char_list().map(char => "{i}{char}")))
  }

  // Each key is within itself.
  are_distinct = filled.all(own => filled.count(other => own.all(it => other.has(it))) == 1)
  _ = ExamForm { name: "Quiz", options: 3, versions }.to_exam() catch _ {
    expect not are_distinct
    return
  }

  expect are_distinct
}

// Returns the field that's refused, if an exam of the versions A and B is given these.
fn field_refused_in(versions: [(Str, Str)]) -> Text? {
  was = exam_with(`{"name":"B","questions":[{"correct":"B","points":2.5},{"correct":"A"}]}`)
  forms = versions.map(((name, key)) => VersionForm {
    name,
    questions: key.words().map(correct => QuestionForm { correct }),
  })

  made = corrected(was, forms, none) catch error.Error(e) { return error.field_of(e) }
  expect made.name == "Quiz" and made.options == 3 and made.maximum == 2
  expect made.versions.map(version => version_form(version)) == forms
  none
}

test "a correction may change answers and points, and not the versions' names, order or size" {
  expect field_refused_in([("A", "C A"), ("B", "A C")]) is none
  expect field_refused_in([("A", "C A"), ("b", "A C")]) == "versions[1].name"
  expect field_refused_in([("B", "A C"), ("A", "C A")]) == "versions[0].name"
  expect field_refused_in([("A", "C A"), ("B", "A C"), ("C", "B B")]) == "versions"
  expect field_refused_in([("A", "C"), ("B", "A")]) == "versions[0].questions"
  expect field_refused_in([("A", "C A"), ("B", "A C B")]) == "versions[1].questions"
}

test "a correction is refused for what a new exam would be" {
  expect field_refused_in([("A", "C A"), ("B", "A D")]) == "versions[1].questions[1].correct"
  expect field_refused_in([("A", "C A"), ("B", "C AB")]) == "versions[0]"
}
