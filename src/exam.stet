// An exam's key versions: which one a sheet belongs to, and what it scores against that one.
import ./bubbles { Bubbles, OptionCount }
import ./question { Points, Question }

pub type Name = Text
  where not it.is_blank() and it.size <= 200, "must have 1 to 200 bytes, and not be blank"

pub const max_versions = 26
pub const max_questions = 500

// One shuffled form of an exam, with its questions in the order that they're printed.
pub data Version { name: Name, questions: List<Question> }
  where 1 <= questions.size <= max_questions

pub fn Version.maximum(self) -> Points { @questions.sum(question => question.worth()) }

// What each question earns. `marks` has a row for each question.
pub fn Version.credits(self, marks: [Bubbles]) -> List<Points> {
  require marks.size == @questions.size
  claim result.size == marks.size
  claim every i, question in @questions { result[i] == question.credit(marks[i]) }
  claim 0 <= result.sum() <= @maximum()

  var credits = List<Points>()
  for i, question in @questions { credits.push(question.credit(marks[i])) }
  credits
}

// How many of the filled bubbles this key has as correct. Empty bubbles don't count, or a blank
// sheet would agree most with whichever key has the fewest correct options.
pub fn Version.agreement(self, marks: [Bubbles]) -> Int {
  require marks.size == @questions.size
  claim result == range_list(0, marks.size).sum(i => @questions[i].agreement(marks[i]))

  var agreed = 0
  for i, question in @questions { agreed += question.agreement(marks[i]) }
  agreed
}

pub type Bonus = Points where 0 <= it <= 1_000, "must be 0 to 1000"

// Every version has the same number of questions and the same maximum, which leaves out the bonus.
pub data Exam {
  name: Name,
  options: OptionCount,
  question_count: Size,
  maximum: Points,
  versions: List<Version>,
  bonus: Bonus = 0,
}
  where 2 <= versions.size <= max_versions
    and versions.all(
      version => version.questions.size == question_count and version.maximum() == maximum
    )

// Whether the two differ at most in what a correction may change, so that they take the same
// sheets.
pub fn Exam.has_layout_of(self, other: Exam) -> Bool {
  @name == other.name
    and @options == other.options
    and @question_count == other.question_count
    and @versions.size == other.versions.size
    and every at, version in @versions { version.name == other.versions[at].name }
}

// Versions are named by their positions in `Exam.versions`.
pub type Detection = version(Size) | tie(List<Size>)

// Whether the version is the one that's detected, or one of those that tie.
spec fn Detection.names(self, at: Int) -> Bool {
  match self {
    :version(found) => found == at
    :tie(tied) => any leader in tied { leader == at }
  }
}

pub fn Exam.detect(self, marks: [Bubbles]) -> Detection {
  require marks.size == @question_count
  claim if result is :version(found) {
    found < @versions.size and every other in 0..@versions.size {
      other == found or @versions[other].agreement(marks) < @versions[found].agreement(marks)
    }
  }

  claim if result is :tie(tied) {
    tied.size >= 2 and every at in tied { at < @versions.size }
  }

  // A tie lists just the versions that agree most, each once and in the exam's order.
  claim if result is :tie(tied) {
    every at, version in @versions {
      tied.has(at)
        == every other in @versions { other.agreement(marks) <= version.agreement(marks) }
    }
  }

  claim if result is :tie(tied) {
    every i in 1..tied.size { tied[i - 1] < tied[i] }
  }

  agreements = @versions.map(version => version.agreement(marks))
  best = agreements.max() else panic("an exam has versions")
  var leaders = List<Size>()
  for at, agreement in agreements {
    invariant every leader in leaders { leader < at and agreements[leader] == best }
    invariant every i in 0..at {
      if agreements[i] == best { leaders.has(i) }
    }

    if agreement == best { leaders.push(at) }
  }

  if leaders is [only] { :version(only) } else { :tie(leaders) }
}

// The sheet's credits and the bonus, as far as the exam's maximum has room for it.
pub fn Exam.total(self, version: Size, marks: [Bubbles]) -> Points {
  require version < @versions.size, marks.size == @question_count
  spec earned = range_list(0, marks.size).sum(i => @versions[version].questions[i].credit(marks[i]))
  claim result == if earned + @bonus <= @maximum { earned + @bonus } else { @maximum }
  claim 0 <= earned <= result <= @maximum

  min(@versions[version].credits(marks).sum() + @bonus, @maximum)
}

// A student who marked nothing, or whose pencil the scanner didn't see, isn't silently given zero.
pub proof fn a_blank_sheet_ties(exam: Exam, marks: [Bubbles]) {
  require marks.size == exam.question_count, every row in marks { row == 0 }
  claim exam.detect(marks) is :tie(_)
}

// A student who got everything right is never graded against another version's key.
pub proof fn a_perfect_sheet_gets_no_other_key(exam: Exam, own: Size, marks: [Bubbles]) {
  require own < exam.versions.size, marks.size == exam.question_count
  require every i, row in marks { exam.versions[own].questions[i].answers().has(row) }
  claim if exam.detect(marks) is :version(found) { found == own }

  prove every version in exam.versions {
    every i, row in marks {
      version.questions[i].agreement(row) <= exam.versions[own].questions[i].agreement(row)
    }
  }
}

// A student who got everything right always earns the maximum, whatever they marked on a dropped
// question. Anyone else needs a bonus to reach it.
pub proof fn just_a_perfect_sheet_earns_the_maximum(exam: Exam, own: Size, marks: [Bubbles]) {
  require own < exam.versions.size, marks.size == exam.question_count

  spec is_perfect = every i, question in exam.versions[own].questions {
    question.is_dropped or question.answers().has(marks[i])
  }

  claim if is_perfect or exam.bonus == 0 { (exam.total(own, marks) == exam.maximum) == is_perfect }
}

// A bonus never puts a student behind one who earned no more than they did, on any version.
pub proof fn a_bonus_lets_nobody_overtake(exam: Exam, a: (Size, [Bubbles]), b: (Size, [Bubbles])) {
  require a.0 < exam.versions.size, a.1.size == exam.question_count
  require b.0 < exam.versions.size, b.1.size == exam.question_count
  claim if exam.versions[a.0].credits(a.1).sum() <= exam.versions[b.0].credits(b.1).sum() {
    exam.total(a.0, a.1) <= exam.total(b.0, b.1)
  }
}

// Dropping questions, or changing their points, never moves a sheet to another version.
pub proof fn only_answers_count_for_detection(a: Exam, b: Exam, marks: [Bubbles]) {
  require a.versions.size == b.versions.size
  require a.question_count == marks.size, b.question_count == marks.size
  require every at, version in a.versions {
    every i, question in version.questions {
      question.answers() == b.versions[at].questions[i].answers()
    }
  }

  claim every at in 0..a.versions.size { a.detect(marks).names(at) == b.detect(marks).names(at) }

  prove every at in 0..a.versions.size {
    a.versions[at].agreement(marks) == b.versions[at].agreement(marks)
  }
}
