// What one question is worth, and the credit that a student's marks earn on it.
import ./bubbles { Bubbles, OptionCount, has }

pub type Points = Decimal(2)
pub type QuestionPoints = Points where 0 < it <= 1_000, "must be 0.01 to 1000"

// A question with several correct options is a multi-select one.
pub data Question { correct: Bubbles, points: QuestionPoints } where correct != 0

pub fn Question.right_marks(self, marks: Bubbles) -> Int {
  claim result == options_where(option => has(marks, option) and has(@correct, option))

  (marks & @correct).count_ones()
}

fn Question.wrong_marks(self, marks: Bubbles) -> Int {
  claim result == options_where(option => has(marks, option) and not has(@correct, option))

  (marks & ~@correct).count_ones()
}

fn Question.correct_options(self) -> Int {
  claim result == options_where(option => has(@correct, option))

  @correct.count_ones()
}

// The claims count one bubble at a time, so that they can't share a slip in a mask with the code.
spec fn options_where(test: fn(Int) -> Bool) -> Int { range_list(0, 32).count(test) }

// Each wrong mark cancels a right one, and each right mark that's left earns an equal share of the
// points. So a question with one correct option is all or nothing.
pub fn Question.credit(self, marks: Bubbles) -> Points {
  claim 0 <= result <= @points
  claim (result == @points) == (marks == @correct)
  claim if (marks & @correct) == 0 { result == 0 }

  // It's less than a hundredth below the exact share, and never above it.
  spec exact = @points.units * max(@right_marks(marks) - @wrong_marks(marks), 0)
  claim result.units * @correct_options() <= exact < (result.units + 1) * @correct_options()

  earned = max(@right_marks(marks) - @wrong_marks(marks), 0)
  share_of(@points, earned, @correct_options())
}

// This rounds down, or a nearly right answer to a cheap question could earn all of its points.
fn share_of(points: QuestionPoints, earned: Size, shares: Size) -> Points {
  require earned <= shares, 1 <= shares <= 32
  claim result.units * shares <= points.units * earned < (result.units + 1) * shares
  claim 0 <= result <= points and (result == points) == (earned == shares)

  Points.units(points.units * earned / shares)
}

pub proof fn marking_every_option_is_not_full_credit(question: Question, options: OptionCount) {
  spec every_option = bubbles.all_filled(options)
  claim if question.correct != every_option { question.credit(every_option) < question.points }
}

pub proof fn a_wrong_mark_never_helps(question: Question, marks: Bubbles, more: Bubbles) {
  require (more & question.correct) == 0
  claim question.credit(marks | more) <= question.credit(marks)
}

pub proof fn a_right_mark_never_hurts(question: Question, marks: Bubbles, more: Bubbles) {
  require (more & question.correct) == more
  claim question.credit(marks | more) >= question.credit(marks)
}
