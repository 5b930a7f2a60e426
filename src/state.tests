// These tests break each rule in `State.rules` on purpose. The routes never do, so nothing else
// would notice if a rule were weakened or removed.

import ./exam { Version }
import ./outcome { Grade }
import ./question { Points, Question, QuestionPoints }
import ./scan { Scan, Student, Unreadable }

fn course_of(teacher: Str) -> Course { Course { name: "Biology", teacher } }

// One question, whose answer is A in the first version and B in the second.
fn exam_of(name: Name, points: QuestionPoints = 1) -> Exam {
  versions = [u32(1), 2].map(correct => Version {
    name: "{correct}",
    questions: [Question { correct, points }],
  })

  Exam { name, options: 2, question_count: 1, maximum: points, versions }
}

fn exam_in(course: Str, name: Name) -> Private<Exam> { Private(course, exam_of(name)) }

fn sheet_of(take outcome: Outcome) -> Sheet {
  Sheet { file_name: "a.txt", file: attachments.fake_file(), uploaded_at: Moment.epoch(), outcome }
}

fn sheet_in(course: Str, take outcome: Outcome) -> Private<Sheet> {
  Private(course, sheet_of(outcome))
}

// The key under which `sheet_of`'s file, or one like it with another name, is added to an exam.
fn key_in(exam_id: Str, file_name: Str = "a.txt") -> (Text, Text, Text) {
  ("bio", exam_id, sheet_id(exam_id, file_name, sha256.sha256("")))
}

// The outcome of marking A, which is right if `total` is 1.
fn graded(total: Points) -> Outcome {
  :graded(Scan { student: "s1", marks: [1] }, Grade { version: 0, total })
}

// The outcomes of marking nothing, before and after the teacher names a version.
fn tied() -> Outcome { :ambiguous(Scan { student: "s1", marks: [0] }, [0, 1]) }

fn settled(version: Size) -> Outcome {
  :settled(Scan { student: "s1", marks: [0] }, Grade { version, total: 0 })
}

fn unreadable(student: Student) -> Outcome {
  :unreadable(Unreadable { problem: :too_few_rows, student })
}

// Ann teaches the course "bio", and Tom assists. It has the exams "quiz" and "final", and the final
// has one sheet.
fn sample_state() -> State {
  var state = State {}
  state.courses.insert("bio", Course { ..course_of("ann"), assistants: ["tom"] })
  state.exams.insert(("bio", "quiz"), exam_in("bio", "Quiz"))
  state.exams.insert(("bio", "final"), exam_in("bio", "Final"))
  state.sheets.insert(key_in("final"), sheet_in("bio", graded(1)))
  state
}

// Returns whether the rules let `user_id` make this edit to the sample state.
fn is_allowed(user_id: Str, make_edit: fn(edit State)) -> Bool {
  is_allowed_from(sample_state(), user_id, make_edit)
}

// The same, for replacing one saved sheet with another.
fn may_replace(user_id: Str, was: Sheet, new: Sheet) -> Bool {
  var before = sample_state()
  before.sheets.insert(key_in("quiz"), Private("bio", was))
  is_allowed_from(before, user_id, state => state.sheets.put(key_in("quiz"), Private("bio", new)))
}

fn is_allowed_from(before: State, user_id: Str, make_edit: fn(edit State)) -> Bool {
  var after = copy before, tx = saved_state.fake_tx(user_id, Moment.epoch())
  make_edit(edit after)
  saved_state.run_rules(before, after, edit tx)
  tx.broken_rule is none
}

test "only its teacher can change a course" {
  expect is_allowed("bo", state => state.courses.insert("art", course_of("bo")))
  expect not is_allowed("bo", state => state.courses.insert("art", course_of("ann")))
  expect not is_allowed("bo", state => state.courses.put("bio", course_of("bo")))
  expect not is_allowed("bo", state => state.courses.remove("bio"))
}

test "a teacher has at most 200 courses" {
  expect is_allowed(
    "ann",
    state => for i in 1..200 { state.courses.insert("{i}", course_of("ann")) },
  )
  expect not is_allowed(
    "ann",
    state => for i in 0..200 { state.courses.insert("{i}", course_of("ann")) },
  )
}

test "only a course's teacher can add or remove its exams" {
  user = each("ann", "tom", "bo")
  may_add = is_allowed(user, state => state.exams.insert(("bio", "new"), exam_in("bio", "New")))
  expect may_add == (user == "ann")
  expect is_allowed(user, state => state.exams.remove(("bio", "quiz"))) == (user == "ann")
  expect not is_allowed(user, state => state.exams.insert(("bio", "new"), exam_in("art", "New")))
}

test "only a course's teacher can correct its exams" {
  user = each("ann", "tom", "bo")
  corrected = Private("bio", exam_of("Quiz", points: 2))
  expect is_allowed(user, state => state.exams.put(("bio", "quiz"), corrected)) == (user == "ann")
}

test "only an exam's answers, points and bonus can change" {
  was = exam_of("Quiz")
  (first, second) = (was.versions[0], was.versions[1])
  longer = was.versions.map(it => Version { ..it, questions: it.questions + it.questions })
  new = each(
    Exam { ..was, name: "New" },
    Exam { ..was, options: 3 },
    Exam { ..was, question_count: 2, maximum: 2, versions: longer },
    Exam { ..was, versions: [first, Version { ..second, name: "3" }] },
    Exam { ..was, versions: [second, first] },
    Exam { ..was, versions: [first, second, Version { ..second, name: "3" }] },
  )

  expect not is_allowed("ann", state => state.exams.put(("bio", "quiz"), Private("bio", new)))
}

// Whether Ann may make the quiz's question worth 2, in a change that takes its one sheet from `was`
// to `new`, or else deletes it.
fn may_correct(was: Outcome, new: Outcome?) -> Bool {
  var before = sample_state()
  saved = sheet_of(was)
  before.sheets.insert(key_in("quiz"), Private("bio", saved))
  is_allowed_from(before, "ann", state => {
    state.exams.put(("bio", "quiz"), Private("bio", exam_of("Quiz", points: 2)))
    outcome = new else return state.sheets.remove(key_in("quiz"))
    state.sheets.put(key_in("quiz"), Private("bio", Sheet { ..saved, outcome }))
  })
}

test "a correction keeps and regrades every sheet, and settles none differently" {
  expect may_correct(graded(1), graded(2)) and may_correct(settled(1), settled(1))
  expect not may_correct(graded(1), each(graded(1), graded(0)))
  expect not may_correct(each(graded(1), unreadable("s1")), none)
  expect not may_correct(settled(1), each(settled(0), tied()))
  expect not may_correct(tied(), settled(0))
}

test "a course has at most 200 exams" {
  added = each(198, 199)
  is_within = is_allowed("ann", state => {
    for i in 0..added { state.exams.insert(("bio", "{i}"), exam_in("bio", "{i}")) }
  })

  expect is_within == (added == 198)
}

test "a course's uploaders can add sheets, and only its teacher can delete one" {
  user = each("ann", "tom", "bo", "key:unknown")
  added = sheet_in("bio", graded(1))
  expect is_allowed(user, state => state.sheets.insert(key_in("quiz"), added))
    == (user is "ann" | "tom")
  expect is_allowed(user, state => state.sheets.remove(key_in("final"))) == (user == "ann")
}

test "a sheet's outcome follows from its marks and its exam's keys" {
  (exam_id, owner, total) =
    each(("quiz", "bio", Points(2)), ("gone", "bio", Points(1)), ("quiz", "art", Points(1)))
  expect not is_allowed(
    "ann",
    state => state.sheets.insert(key_in(exam_id), sheet_in(owner, graded(total))),
  )
}

test "a saved sheet's file never changes" {
  was = sheet_of(tied())
  new = each(
    Sheet { ..was, file_name: "b.txt" },
    Sheet { ..was, file: attachments.fake_file("other") },
    Sheet { ..was, uploaded_at: Moment.epoch() + 1s },
  )

  expect not may_replace("ann", was, new)
}

// Each new outcome follows from its own marks, so no other rule refuses it.
test "a saved sheet's student and marks never change" {
  (was, new): (Outcome, Outcome) = each(
    (graded(1), :graded(Scan { student: "s2", marks: [1] }, Grade { version: 0, total: 1 })),
    (graded(1), :graded(Scan { student: "s1", marks: [2] }, Grade { version: 1, total: 1 })),
    (graded(1), unreadable("s1")),
    (tied(), graded(1)),
    (tied(), :settled(Scan { student: "s2", marks: [0] }, Grade { version: 0, total: 0 })),
    (tied(), :settled(Scan { student: "s1", marks: [3] }, Grade { version: 0, total: 0 })),
    (unreadable("s1"), graded(1)),
    (unreadable("s1"), unreadable("s2")),
  )

  saved = sheet_of(was)
  expect not may_replace("ann", saved, Sheet { ..saved, outcome: new })
}

test "only the teacher can settle a sheet, and only once it's saved" {
  user = each("ann", "tom", "bo")
  was = sheet_of(each(tied(), settled(1)))
  expect may_replace(user, was, Sheet { ..was, outcome: settled(0) }) == (user == "ann")

  added = sheet_in("bio", settled(0))
  expect not is_allowed(user, state => state.sheets.insert(key_in("quiz"), added))
}

test "a sheet's id comes from its file" {
  right = sheet_of(graded(1))
  (key, sheet) = each(
    (("bio", "final", "another id"), right),
    (key_in("quiz"), Sheet { ..right, file_name: "b.txt" }),
    (key_in("quiz"), Sheet { ..right, file: attachments.fake_file("other") }),
  )

  expect not is_allowed("ann", state => state.sheets.insert(key, Private("bio", sheet)))
}

// If ids changed, a batch that's sent again after an upgrade would be saved twice.
expect sheet_id("quiz", "a.txt", sha256.sha256("abc")) == "d248099d188f01460601a4d9ae080582"

test "an exam's sheets are deleted with it" {
  expect not is_allowed("ann", state => state.exams.remove(("bio", "final")))
}

test "an exam has at most 10,000 sheets" {
  added = each(10_000, 10_001)
  is_within = is_allowed("ann", state => {
    for i in 0..added {
      sheet = Sheet { ..sheet_of(graded(1)), file_name: "{i}" }
      state.sheets.insert(key_in("quiz", "{i}"), Private("bio", sheet))
    }
  })

  expect is_within == (added == 10_000)
}

test "a course has at most 100 assistants" {
  count = each(100, 101)
  course = Course { ..course_of("ann"), assistants: List.filled_by(count, i => "m{i}") }
  expect is_allowed("ann", state => state.courses.put("bio", course)) == (count == 100)
}
