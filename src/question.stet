// What one question is worth, and the credit that a student's marks earn on it.
import ./bubbles { Bubbles, OptionCount, has }

pub type Points = Decimal(2)
pub type QuestionPoints = Points where 0 < it <= 1_000, "must be 0.01 to 1000"

// The options that a right answer fills. A multi-select question's answer has several.
pub type Answer = Bubbles where it != 0

pub const max_other_answers = 3
pub type OtherAnswers = List<Answer> where it.size <= max_other_answers

// `also` has the answers that are accepted besides `correct`. A dropped question earns nothing, but
// still counts for detection.
pub data Question {
  correct: Bubbles,
  points: QuestionPoints,
  also: OtherAnswers = [],
  is_dropped: Bool = false,
} where correct != 0

pub spec fn Question.answers(self) -> [Bubbles] { [@correct] + @also }

fn right_marks(answer: Bubbles, marks: Bubbles) -> Int {
  claim result == options_where(option => has(marks, option) and has(answer, option))

  (marks & answer).count_ones()
}

fn wrong_marks(answer: Bubbles, marks: Bubbles) -> Int {
  claim result == options_where(option => has(marks, option) and not has(answer, option))

  (marks & ~answer).count_ones()
}

fn correct_options(answer: Bubbles) -> Int {
  claim result == options_where(option => has(answer, option))

  answer.count_ones()
}

// The claims count one bubble at a time, so that they can't share a slip in a mask with the code.
spec fn options_where(test: fn(Int) -> Bool) -> Int { range_list(0, 32).count(test) }

// How many of the filled bubbles are in whichever one answer has the most of them.
pub fn Question.agreement(self, marks: Bubbles) -> Int {
  claim never panics
  claim 0 <= result <= 32
  claim every answer in @answers() { right_marks(answer, marks) <= result }
  claim any answer in @answers() { right_marks(answer, marks) == result }

  var most = right_marks(@correct, marks)
  for answer in @also { most = max(most, right_marks(answer, marks)) }
  most
}

// What the question adds to its version's maximum.
pub fn Question.worth(self) -> Points {
  if @is_dropped { 0 } else { @points }
}

// The most that any one of the question's answers gives, unless it's dropped.
pub fn Question.credit(self, marks: Bubbles) -> Points {
  claim never panics
  claim 0 <= result <= @worth() <= @points
  claim (result == @points) == (not @is_dropped and @answers().has(marks))
  claim if @is_dropped or @answers().all(answer => (marks & answer) == 0) { result == 0 }
  claim if not @is_dropped {
    (every answer in @answers() { credit_by(answer, @points, marks) <= result })
      and any answer in @answers() { credit_by(answer, @points, marks) == result }
  }

  if @is_dropped { return 0 }
  var most = credit_by(@correct, @points, marks)
  for answer in @also { most = max(most, credit_by(answer, @points, marks)) }
  most
}

// Each wrong mark cancels a right one, and each right mark that's left earns an equal share of the
// points. So an answer with one option is all or nothing.
fn credit_by(answer: Answer, points: QuestionPoints, marks: Bubbles) -> Points {
  claim 0 <= result <= points
  claim (result == points) == (marks == answer)
  claim if (marks & answer) == 0 { result == 0 }

  // It's less than a hundredth below the exact share, and never above it.
  spec exact = points.units * max(right_marks(answer, marks) - wrong_marks(answer, marks), 0)
  spec shares = correct_options(answer)
  claim result.units * shares <= exact < (result.units + 1) * shares

  earned = max(right_marks(answer, marks) - wrong_marks(answer, marks), 0)
  share_of(points, earned, correct_options(answer))
}

// This rounds down, or a nearly right answer to a cheap question could earn all of its points.
fn share_of(points: QuestionPoints, earned: Size, shares: Size) -> Points {
  require earned <= shares, 1 <= shares <= 32
  claim result.units * shares <= points.units * earned < (result.units + 1) * shares
  claim 0 <= result <= points and (result == points) == (earned == shares)

  Points.units(points.units * earned / shares)
}

pub proof fn marking_every_option_is_not_full_credit(question: Question, options: OptionCount) {
  spec every_option = bubbles.all_filled(options)
  claim if not question.answers().has(every_option) {
    question.credit(every_option) < question.points
  }
}

pub proof fn a_wrong_mark_never_helps(question: Question, marks: Bubbles, more: Bubbles) {
  require every answer in question.answers() { (more & answer) == 0 }
  claim question.credit(marks | more) <= question.credit(marks)

  prove every answer in question.answers() {
    credit_by(answer, question.points, marks | more) <= credit_by(answer, question.points, marks)
  } by {
    a_wrong_mark_never_helps_an_answer(answer, question.points, marks, more)
  }
}

pub proof fn a_right_mark_never_hurts(question: Question, marks: Bubbles, more: Bubbles) {
  require every answer in question.answers() { (more & answer) == more }
  claim question.credit(marks | more) >= question.credit(marks)

  prove every answer in question.answers() {
    credit_by(answer, question.points, marks | more) >= credit_by(answer, question.points, marks)
  } by {
    a_right_mark_never_hurts_an_answer(answer, question.points, marks, more)
  }
}

proof fn a_wrong_mark_never_helps_an_answer(
  answer: Answer,
  points: QuestionPoints,
  marks: Bubbles,
  more: Bubbles,
) {
  require (more & answer) == 0
  claim credit_by(answer, points, marks | more) <= credit_by(answer, points, marks)
}

proof fn a_right_mark_never_hurts_an_answer(
  answer: Answer,
  points: QuestionPoints,
  marks: Bubbles,
  more: Bubbles,
) {
  require (more & answer) == more
  claim credit_by(answer, points, marks | more) >= credit_by(answer, points, marks)
}
