import json
import ./exam_form { ExamForm }
import ./helpers { quiz_json }

fn quiz() -> Exam { json.decode<ExamForm>(quiz_json("Quiz")).to_exam() }

test "a sheet with one best key is graded against it" {
  outcome = assess(quiz(), "student: s1\n0100\n0010\n1000\n")
  expect outcome.status() == :graded and outcome.grade() == Grade { version: 1, total: 3 }
}

test "a tied sheet has no grade" {
  outcome = assess(quiz(), "student: s1\n1000\n0001\n0000\n")
  expect outcome is :ambiguous(_, [0, 2]) and outcome.grade() is none
}

test "an unreadable sheet has no grade, and says whose it is and what's wrong" {
  outcome = assess(quiz(), "student: s1\n1000\n001\n0000\n")
  expect outcome.grade() is none and outcome.student() == "s1"
  expect outcome.problem() == "line 3: the row doesn't have one 0 or 1 for each option"
}

test "an outcome that doesn't follow from the marks isn't right" {
  (clear, tied) =
    (Scan { student: "s1", marks: [1, 2, 12] }, Scan { student: "s1", marks: [1, 8, 0] })
  expect Outcome.graded(clear, Grade { version: 0, total: 4 }).is_right_for(quiz())
  expect Outcome.settled(clear, Grade { version: 0, total: 4 }).is_right_for(quiz())

  wrong: Outcome = each(
    :graded(clear, Grade { version: 0, total: 3 }),
    :graded(clear, Grade { version: 1, total: 0 }),
    :graded(tied, Grade { version: 0, total: 1 }),
    :graded(Scan { student: "s1", marks: [1] }, Grade { version: 0, total: 1 }),
    :ambiguous(clear, [0, 1]),
    :settled(clear, Grade { version: 1, total: 4 }),
    :settled(tied, Grade { version: 0, total: 2 }),
    :settled(tied, Grade { version: 4, total: 0 }),
  )

  expect not wrong.is_right_for(quiz())
}
