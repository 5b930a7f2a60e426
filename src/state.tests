// These tests break each rule in `State.rules` on purpose. The routes never do, so nothing else
// would notice if a rule were weakened or removed.

import ./exam { Version }
import ./outcome { Grade }
import ./question { Points, Question }
import ./scan { Scan }

fn course_of(teacher: Str) -> Course { Course { name: "Biology", teacher } }

// One question, whose answer is A in the first version and B in the second.
fn exam_in(course: Str, name: Name) -> Private<Exam> {
  versions = [u32(1), 2].map(correct => Version {
    name: "{correct}",
    questions: [Question { correct, points: 1 }],
  })

  Private(course, Exam { name, options: 2, question_count: 1, maximum: 1, versions })
}

fn sheet_in(course: Str, take outcome: Outcome) -> Private<Sheet> {
  Private(course, Sheet {
    file_name: "a.txt",
    file: attachments.fake_file(),
    uploaded_at: Moment.epoch(),
    outcome,
  })
}

// The outcome of marking A, which is right if `total` is 1.
fn graded(total: Points) -> Outcome {
  :graded(Scan { student: "s1", marks: [1] }, Grade { version: 0, total })
}

// Ann teaches the course "bio", and Tom assists. It has the exams "quiz" and "final", and the final
// has one sheet.
fn sample_state() -> State {
  var state = State {}
  state.courses.insert("bio", Course { ..course_of("ann"), assistants: ["tom"] })
  state.exams.insert(("bio", "quiz"), exam_in("bio", "Quiz"))
  state.exams.insert(("bio", "final"), exam_in("bio", "Final"))
  state.sheets.insert(("bio", "final", "s1"), sheet_in("bio", graded(1)))
  state
}

// Returns whether the rules let `user_id` make this edit to the sample state.
fn is_allowed(user_id: Str, make_edit: fn(edit State)) -> Bool {
  before = sample_state()
  var after = copy before, tx = saved_state.fake_tx(user_id, Moment.epoch())
  make_edit(edit after)
  saved_state.run_rules(before, after, edit tx)
  tx.broken_rule is none
}

test "only its teacher can change a course" {
  expect is_allowed("bo", state => state.courses.insert("art", course_of("bo")))
  expect not is_allowed("bo", state => state.courses.insert("art", course_of("ann")))
  expect not is_allowed("bo", state => state.courses.put("bio", course_of("bo")))
  expect not is_allowed("bo", state => state.courses.remove("bio"))
}

test "a teacher has at most 200 courses" {
  expect is_allowed(
    "ann",
    state => for i in 1..200 { state.courses.insert("{i}", course_of("ann")) },
  )
  expect not is_allowed(
    "ann",
    state => for i in 0..200 { state.courses.insert("{i}", course_of("ann")) },
  )
}

test "only a course's teacher can add or remove its exams" {
  user = each("ann", "tom", "bo")
  may_add = is_allowed(user, state => state.exams.insert(("bio", "new"), exam_in("bio", "New")))
  expect may_add == (user == "ann")
  expect is_allowed(user, state => state.exams.remove(("bio", "quiz"))) == (user == "ann")
  expect not is_allowed(user, state => state.exams.insert(("bio", "new"), exam_in("art", "New")))
}

test "an exam never changes" {
  expect not is_allowed("ann", state => state.exams.put(("bio", "quiz"), exam_in("bio", "New")))
}

test "a course has at most 200 exams" {
  added = each(198, 199)
  is_within = is_allowed("ann", state => {
    for i in 0..added { state.exams.insert(("bio", "{i}"), exam_in("bio", "{i}")) }
  })

  expect is_within == (added == 198)
}

test "a course's uploaders can add sheets, and only its teacher can change one" {
  user = each("ann", "tom", "bo", "key:unknown")
  added = sheet_in("bio", graded(1))
  expect is_allowed(user, state => state.sheets.insert(("bio", "quiz", "s2"), added))
    == (user is "ann" | "tom")
  expect is_allowed(user, state => state.sheets.remove(("bio", "final", "s1"))) == (user == "ann")
}

test "a sheet's outcome follows from its marks and its exam's keys" {
  (exam_id, owner, total) =
    each(("quiz", "bio", Points(2)), ("gone", "bio", Points(1)), ("quiz", "art", Points(1)))
  expect not is_allowed(
    "ann",
    state => state.sheets.insert(("bio", exam_id, "s2"), sheet_in(owner, graded(total))),
  )
}

test "an exam's sheets are deleted with it" {
  expect not is_allowed("ann", state => state.exams.remove(("bio", "final")))
}

test "an exam has at most 10,000 sheets" {
  added = each(10_000, 10_001)
  is_within = is_allowed("ann", state => {
    for i in 0..added {
      state.sheets.insert(("bio", "quiz", "{i}"), sheet_in("bio", graded(1)))
    }
  })

  expect is_within == (added == 10_000)
}

test "a course has at most 100 assistants" {
  count = each(100, 101)
  course = Course { ..course_of("ann"), assistants: List.filled_by(count, i => "m{i}") }
  expect is_allowed("ann", state => state.courses.put("bio", course)) == (count == 100)
}
