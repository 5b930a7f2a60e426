import json
import ./exam_form { ExamForm }
import ./helpers { quiz_json }

fn quiz() -> Exam { json.decode<ExamForm>(quiz_json("Quiz")).to_exam() }

test "a sheet with one best key is graded against it" {
  outcome = assess(quiz(), "student: s1\n0100\n0010\n1000\n")
  expect outcome.status() == :graded and outcome.grade() == Grade { version: 1, total: 3 }
}

test "a tied sheet has no grade" {
  outcome = assess(quiz(), "student: s1\n1000\n0001\n0000\n")
  expect outcome is :ambiguous(_, [0, 2]) and outcome.grade() is none
}

test "an unreadable sheet has no grade, and says whose it is and what's wrong" {
  outcome = assess(quiz(), "student: s1\n1000\n001\n0000\n")
  expect outcome.grade() is none and outcome.student() == "s1"
  expect outcome.problem() == "line 3: the row doesn't have one 0 or 1 for each option"
}

test "an outcome that doesn't follow from the marks isn't right" {
  (clear, tied) =
    (Scan { student: "s1", marks: [1, 2, 12] }, Scan { student: "s1", marks: [1, 8, 0] })
  expect Outcome.graded(clear, Grade { version: 0, total: 4 }).is_right_for(quiz())
  expect Outcome.settled(clear, Grade { version: 0, total: 4 }).is_right_for(quiz())

  wrong: Outcome = each(
    :graded(clear, Grade { version: 0, total: 3 }),
    :graded(clear, Grade { version: 1, total: 0 }),
    :graded(tied, Grade { version: 0, total: 1 }),
    :graded(Scan { student: "s1", marks: [1] }, Grade { version: 0, total: 1 }),
    :ambiguous(clear, [0, 1]),
    :settled(clear, Grade { version: 1, total: 4 }),
    :settled(tied, Grade { version: 0, total: 2 }),
    :settled(tied, Grade { version: 4, total: 0 }),
  )

  expect not wrong.is_right_for(quiz())
}

// Red's second answer has become D, as blue's is, and its last two questions have swapped points.
fn corrected_quiz() -> Exam {
  red = `{"correct":"B"},{"correct":"CD","points":2}`
  text = quiz_json("Quiz").replace(red, `{"correct":"D","points":2},{"correct":"CD"}`)
  json.decode<ExamForm>(text).to_exam()
}

type Row = u32 where it < 16
type VersionIndex = Int where 0 <= it < 4

test "a regraded sheet is as it would be under the new keys from the start" (
  rows: [Row; 3],
  is_torn: Bool,
  choice: VersionIndex?,
) {
  lines = rows[..if is_torn { 2 } else { 3 }].map(row => row.to_radix(2, 4))
  file = "student: s1\n{lines.join("\n")}"
  [before, afresh] = [quiz(), corrected_quiz()].map(exam => {
    assessed = assess(exam, file)
    assessed.settled_as(exam, choice else return assessed) else assessed
  }) else panic("there are two")

  expect before.regraded(corrected_quiz()) == afresh
  expect afresh.regraded(quiz()) == before
}
