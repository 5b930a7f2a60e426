// What one question is worth, and the credit that a student's marks earn on it.
import ./bubbles { Bubbles, OptionCount }

pub type Points = Decimal(2)
pub type QuestionPoints = Points where 0 < it <= 1_000, "must be 0.01 to 1000"

// A question with several correct options is a multi-select one.
pub data Question { correct: Bubbles, points: QuestionPoints } where correct != 0

pub fn Question.right_marks(self, marks: Bubbles) -> Int { (marks & @correct).count_ones() }

fn Question.wrong_marks(self, marks: Bubbles) -> Int { (marks & ~@correct).count_ones() }

// Each wrong mark cancels a right one, and each right mark that's left earns an equal share of the
// points. So a question with one correct option is all or nothing.
pub fn Question.credit(self, marks: Bubbles) -> Points {
  claim 0 <= result <= @points
  claim (result == @points) == (marks == @correct)
  claim if (marks & @correct) == 0 { result == 0 }

  shares = @correct.count_ones()
  earned = max(@right_marks(marks) - @wrong_marks(marks), 0)

  // This rounds down, or a nearly right answer to a cheap question could earn all of its points.
  Points.units(@points.units * earned / shares)
}

pub proof fn marking_every_option_is_not_full_credit(question: Question, options: OptionCount) {
  spec every_option = bubbles.all_filled(options)
  claim if question.correct != every_option { question.credit(every_option) < question.points }
}
