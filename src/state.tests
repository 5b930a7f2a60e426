// These tests break each rule in `State.rules` on purpose. The routes never do, so nothing else
// would notice if a rule were weakened or removed.

import ./exam { Version }
import ./question { Question }

fn course_of(teacher: Str) -> Course { Course { name: "Biology", teacher } }

// One question, whose answer is A in the first version and B in the second.
fn exam_in(course: Str, name: Name) -> Private<Exam> {
  versions = [u32(1), 2].map(correct => Version {
    name: "{correct}",
    questions: [Question { correct, points: 1 }],
  })

  Private(course, Exam { name, options: 2, question_count: 1, maximum: 1, versions })
}

// Ann teaches the course "bio", which has the exam "quiz".
fn sample_state() -> State {
  var state = State {}
  state.courses.insert("bio", course_of("ann"))
  state.exams.insert(("bio", "quiz"), exam_in("bio", "Quiz"))
  state
}

// Returns whether the rules let `user_id` make this edit to the sample state.
fn is_allowed(user_id: Str, make_edit: fn(edit State)) -> Bool {
  before = sample_state()
  var after = copy before, tx = saved_state.fake_tx(user_id, Moment.epoch())
  make_edit(edit after)
  saved_state.run_rules(before, after, edit tx)
  tx.broken_rule is none
}

test "only its teacher can change a course" {
  expect is_allowed("bo", state => state.courses.insert("art", course_of("bo")))
  expect not is_allowed("bo", state => state.courses.insert("art", course_of("ann")))
  expect not is_allowed("bo", state => state.courses.put("bio", course_of("bo")))
  expect not is_allowed("bo", state => state.courses.remove("bio"))
}

test "a teacher has at most 200 courses" {
  expect is_allowed(
    "ann",
    state => for i in 1..200 { state.courses.insert("{i}", course_of("ann")) },
  )
  expect not is_allowed(
    "ann",
    state => for i in 0..200 { state.courses.insert("{i}", course_of("ann")) },
  )
}

test "only a course's teacher can add or remove its exams" {
  user = each("ann", "bo")
  may_add = is_allowed(user, state => state.exams.insert(("bio", "new"), exam_in("bio", "New")))
  expect may_add == (user == "ann")
  expect is_allowed(user, state => state.exams.remove(("bio", "quiz"))) == (user == "ann")
  expect not is_allowed(user, state => state.exams.insert(("bio", "new"), exam_in("art", "New")))
}

test "an exam never changes" {
  expect not is_allowed("ann", state => state.exams.put(("bio", "quiz"), exam_in("bio", "New")))
}

test "a course has at most 200 exams" {
  added = each(199, 200)
  is_within = is_allowed("ann", state => {
    for i in 0..added { state.exams.insert(("bio", "{i}"), exam_in("bio", "{i}")) }
  })

  expect is_within == (added == 199)
}
