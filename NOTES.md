# Notes

## Open questions about the spec

- **What happens to a tied sheet after review?** The spec says that it isn't graded against either
  key, and that it's held for review, but not how a review ends. The service never breaks a tie
  itself. The teacher may name the version of a tied sheet, and it's then graded and shown as
  `settled`, never as `graded`. If a tie must stay ungraded for good, remove that route.
- **What does "agree with most" count?** Here it's the filled bubbles that a key has as correct.
  Points and empty bubbles don't count, so a blank sheet ties. A lead of one bubble is enough, so
  a student who mostly guesses can be given the wrong version, and the teacher can't overrule that.
- **How is partial credit worked out?** The spec only gives its bounds. Here each wrong mark cancels
  a right one, and what's left earns its share of the points, rounded down to a hundredth. So
  marking all four options earns two thirds of a question that has three correct ones.

## What must always hold

1. A sheet is graded against the key that its marks agree with most. If keys tie, it's held as
   ambiguous, and the service grades it against none of them.
2. A question never earns less than zero or more than its points, and marking every option doesn't
   earn full credit unless every option is correct.
3. Nobody's total is above the exam's maximum.
4. No sheet goes missing. Every file of an accepted batch is graded or held for review, and is kept
   until the teacher deletes it.
5. Sending a batch again doesn't record its sheets twice.
6. Only a course's teacher sees its answer keys and grades, and only the teacher, their assistants
   and their scanner can add sheets.
