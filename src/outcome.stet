// What becomes of an uploaded file. There's no case for dropping one: it's graded, or it's held for
// review.
import ./exam { Bonus, Exam }
import ./question { Points }
import ./scan { Scan, Unreadable }

// `version` is a position in the exam's versions.
pub data Grade { version: Size, total: Points }

// A settled sheet is one whose teacher has named its version.
pub type Outcome =
  | graded(Scan, Grade)
  | ambiguous(Scan, tied: List<Size>)
  | settled(Scan, Grade)
  | unreadable(Unreadable)

pub fn assess(exam: Exam, file: [u8]) -> Outcome {
  claim succeeds and result.is_right_for(exam) and result is not :settled(_, _)
  claim (result is :unreadable(_)) == (scan.parse never returned _)
  claim result.is_read_from(file, exam)

  sheet = scan.parse(file, exam.options, exam.question_count) catch why { return :unreadable(why) }
  detect_and_grade(exam, sheet)
}

fn detect_and_grade(exam: Exam, take sheet: Scan) -> Outcome {
  match exam.detect(sheet.marks) {
    :version(version) => :graded(sheet, Grade { version, total: exam.total(version, sheet.marks) })
    :tie(tied) => :ambiguous(sheet, tied)
  }
}

// Whether this has the student and the marks that are in the file, or else the file's own problem.
pub spec fn Outcome.is_read_from(self, file: [u8], exam: Exam) -> Bool {
  match self {
    :graded(sheet, _) | :ambiguous(sheet, _) | :settled(sheet, _) =>
      scan.parse(file, exam.options, exam.question_count) returns read and read == sheet
    :unreadable(why) =>
      scan.parse(file, exam.options, exam.question_count) fails problem and problem == why
  }
}

// Grades a sheet against the version that its teacher names, whichever its marks agree with. They
// can name another later. Returns none if the sheet is unreadable.
pub fn Outcome.settled_as(take self, exam: Exam, version: Size) -> Outcome? {
  require version < exam.versions.size, @is_right_for(exam)
  claim if result is some(settled) { settled.is_right_for(exam) }
  claim match self {
    :graded(sheet, _) | :ambiguous(sheet, _) | :settled(sheet, _) =>
      result is some(:settled(kept, grade)) and kept == sheet and grade.version == version
    :unreadable(_) => result is none
  }

  match take self {
    :graded(sheet, _) | :ambiguous(sheet, _) | :settled(sheet, _) =>
      :settled(sheet, Grade { version, total: exam.total(version, sheet.marks) })
    :unreadable(_) => none
  }
}

// The outcome under an exam's corrected keys and bonus.
pub fn Outcome.regraded(take self, exam: Exam) -> Outcome {
  claim result.is_right_for(exam)
  claim result.scan() == @scan() and result.settled_version() == @settled_version()
  claim if self is :unreadable(_) { result == self }

  match take self {
    :graded(sheet, _) | :ambiguous(sheet, _) => detect_and_grade(exam, sheet)
    :settled(sheet, Grade { version, .. }) =>
      :settled(sheet, Grade { version, total: exam.total(version, sheet.marks) })
    :unreadable(why) => :unreadable(why)
  }
}

// A sheet's outcome has no memory of earlier keys. However it came by one that's right for an exam,
// it's the same as if its file had been uploaded to that exam, and settled alike.
pub proof fn earlier_keys_leave_no_trace(exam: Exam, file: [u8], a: Outcome, b: Outcome) {
  require a.is_read_from(file, exam), a.is_right_for(exam)
  require b.is_read_from(file, exam), b.is_right_for(exam)
  claim if a.settled_version() == b.settled_version() { a == b }
}

// Under another bonus, a sheet has the same status, marks and version, or else the same tie. Its
// credits come from just those marks and that version's key.
pub proof fn a_bonus_changes_only_a_total(exam: Exam, bonus: Bonus, was: Outcome, new: Outcome) {
  require was.is_right_for(exam), new.is_right_for(Exam { ..exam, bonus })
  require new.scan() == was.scan(), new.settled_version() == was.settled_version()
  claim new.status() == was.status() and new.grade()?.version == was.grade()?.version
  claim if was is :ambiguous(_, _) { new == was }
}

// Taking a bonus back undoes it, even for a sheet whose total had stopped at the maximum.
pub proof fn a_bonus_leaves_no_trace(exam: Exam, bonus: Bonus, was: Outcome) {
  require was.is_right_for(exam)
  claim was.regraded(Exam { ..exam, bonus }).regraded(exam) == was
}

// Whether this follows from the sheet's marks and the exam's keys. The store saves no other.
pub fn Outcome.is_right_for(self, exam: Exam) -> Bool {
  claim never panics
  claim terminates
  claim if result and @grade() is some(grade) { 0 <= grade.total <= exam.maximum }

  // Nobody is graded by the service against a key that another equals or beats.
  claim if result and self is :graded(sheet, grade) {
    every at, other in exam.versions {
      at == grade.version
        or other.agreement(sheet.marks) < exam.versions[grade.version].agreement(sheet.marks)
    }
  }

  // A sheet that has one best key is never held.
  claim if result and self is :ambiguous(sheet, _) { exam.detect(sheet.marks) is :tie(_) }

  match self {
    :graded(sheet, grade) => sheet.marks.size == exam.question_count
      and exam.detect(sheet.marks) == :version(grade.version)
      and grade.total == exam.total(grade.version, sheet.marks)
    :ambiguous(sheet, tied) =>
      sheet.marks.size == exam.question_count and exam.detect(sheet.marks) == :tie(tied)
    :settled(sheet, grade) => sheet.marks.size == exam.question_count
      and grade.version < exam.versions.size
      and grade.total == exam.total(grade.version, sheet.marks)
    :unreadable(_) => true
  }
}

// Returns none if the sheet is held for review.
pub fn Outcome.grade(self) -> Grade? {
  claim (result is none) == (self is :ambiguous(_, _) | :unreadable(_))

  match self {
    :graded(_, grade) | :settled(_, grade) => grade
    :ambiguous(_, _) | :unreadable(_) => none
  }
}

pub fn Outcome.settled_version(self) -> Size? {
  if self is :settled(_, grade) { grade.version } else { none }
}

pub fn Outcome.scan(self) -> Scan? {
  match self {
    :graded(sheet, _) | :ambiguous(sheet, _) | :settled(sheet, _) => sheet
    :unreadable(_) => none
  }
}

pub fn Outcome.student(self) -> Text? {
  match self {
    :graded(sheet, _) | :ambiguous(sheet, _) | :settled(sheet, _) => sheet.student
    :unreadable(why) => why.student
  }
}

pub type Status = graded | ambiguous | settled | unreadable

pub fn Outcome.status(self) -> Status {
  match self {
    :graded(_, _) => :graded
    :ambiguous(_, _) => :ambiguous
    :settled(_, _) => :settled
    :unreadable(_) => :unreadable
  }
}

// What's wrong with the file, if it couldn't be read.
pub fn Outcome.problem(self) -> Text? {
  if self is :unreadable(why) { why.description() } else { none }
}
