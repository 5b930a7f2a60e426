// What becomes of an uploaded file. There's no case for dropping one: it's graded, or it's held for
// review.
import ./exam { Exam }
import ./question { Points }
import ./scan { Scan, Unreadable }

// `version` is a position in the exam's versions.
pub data Grade { version: Size, total: Points }

// A settled sheet is one that was ambiguous until its teacher named its version.
pub type Outcome =
  | graded(Scan, Grade)
  | ambiguous(Scan, tied: List<Size>)
  | settled(Scan, Grade)
  | unreadable(Unreadable)

pub fn assess(exam: Exam, file: [u8]) -> Outcome {
  claim succeeds and result.is_right_for(exam) and result is not :settled(_, _)
  claim (result is :unreadable(_)) == (scan.parse never returned _)

  sheet = scan.parse(file, exam.options, exam.question_count) catch why { return :unreadable(why) }
  match exam.detect(sheet.marks) {
    :version(version) => :graded(sheet, Grade { version, total: exam.total(version, sheet.marks) })
    :tie(tied) => :ambiguous(sheet, tied)
  }
}

// Grades a tied sheet against the version that its teacher names. That needn't be one of those that
// tie, and they can name another later. Returns none for any other sheet.
pub fn Outcome.settled_as(take self, exam: Exam, version: Size) -> Outcome? {
  require version < exam.versions.size, @is_right_for(exam)
  claim if result is some(settled) {
    settled.is_right_for(exam) and settled.grade()?.version == version
  }

  match take self {
    :ambiguous(sheet, _) | :settled(sheet, _) =>
      :settled(sheet, Grade { version, total: exam.total(version, sheet.marks) })
    :graded(_, _) | :unreadable(_) => none
  }
}

// Whether this follows from the sheet's marks and the exam's keys. The store saves no other.
pub fn Outcome.is_right_for(self, exam: Exam) -> Bool {
  claim if result and @grade() is some(grade) { 0 <= grade.total <= exam.maximum }

  match self {
    :graded(sheet, grade) => sheet.marks.size == exam.question_count
      and exam.detect(sheet.marks) == :version(grade.version)
      and grade.total == exam.total(grade.version, sheet.marks)
    :ambiguous(sheet, tied) =>
      sheet.marks.size == exam.question_count and exam.detect(sheet.marks) == :tie(tied)
    :settled(sheet, grade) => sheet.marks.size == exam.question_count
      and exam.detect(sheet.marks) is :tie(_)
      and grade.version < exam.versions.size
      and grade.total == exam.total(grade.version, sheet.marks)
    :unreadable(_) => true
  }
}

// Returns none if the sheet is held for review.
pub fn Outcome.grade(self) -> Grade? {
  match self {
    :graded(_, grade) | :settled(_, grade) => grade
    :ambiguous(_, _) | :unreadable(_) => none
  }
}

pub fn Outcome.scan(self) -> Scan? {
  match self {
    :graded(sheet, _) | :ambiguous(sheet, _) | :settled(sheet, _) => sheet
    :unreadable(_) => none
  }
}

pub fn Outcome.student(self) -> Text? {
  match self {
    :graded(sheet, _) | :ambiguous(sheet, _) | :settled(sheet, _) => sheet.student
    :unreadable(why) => why.student
  }
}

pub type Status = graded | ambiguous | settled | unreadable

pub fn Outcome.status(self) -> Status {
  match self {
    :graded(_, _) => :graded
    :ambiguous(_, _) => :ambiguous
    :settled(_, _) => :settled
    :unreadable(_) => :unreadable
  }
}

// What's wrong with the file, if it couldn't be read.
pub fn Outcome.problem(self) -> Text? {
  if self is :unreadable(why) { why.description() } else { none }
}
