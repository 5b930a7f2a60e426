# Notes

## Open questions about the spec

- **What happens to a tied sheet after review?** The spec says that it isn't graded against either
  key, and that it's held for review, but not how a review ends. The service never breaks a tie
  itself. The teacher may name the version of a tied sheet, and it's then graded and shown as
  `settled`, never as `graded`. If a tie must stay ungraded for good, remove that route.
- **What does "agree with most" count?** Here it's the filled bubbles that a key has as correct.
  Points and empty bubbles don't count, so a blank sheet ties. A lead of one bubble is enough, so a
  weak student can be given the wrong version, with no warning, and the teacher can't overrule that.
  On 20 questions and four versions, it happens to about 2% of students who get 60% right, and 22%
  of those who get 40%. Holding close calls for review would help, but the spec only holds ties.
- **How is partial credit worked out?** The spec only gives its bounds. Here each wrong mark cancels
  a right one, and what's left earns its share of the points, rounded down to a hundredth. So
  marking all four options earns two thirds of a question that has three correct ones.
- **How far are uploaders trusted?** An assistant's receipt says whether each sheet tied, so about
  2,000 made-up sheets reveal nearly all of four 50-question keys, even before the exam is sat. An
  assistant or a scanner can also test 999 guesses at a student's file in one batch, by `is_repeat`.
  The teacher sees each made-up sheet, but not who sent it, and once an exam is full a guess leaves
  none. If that's too much trust, leave those two fields out of their receipts.
- **Who may sign up?** Anyone, and one account may save about 8 GB of exams, which are all kept in
  memory. Once that's full, every teacher's batches get 507. If strangers can reach the server,
  sign-up should be by invitation, since a smaller quota would only make them use more accounts.
- **Are two identical files two sheets?** Not if their names are the same too, so that a batch can
  be sent again. If a scanner gives every file one name, two jams that each leave an empty file are
  held as one sheet.
- **Can a student's id look like a date?** A spreadsheet may turn one such as `MAR12` into a date.
  Writing that column as `:codes` would stop it, but Excel would then show `s1024` as `'s1024`.

## What must always hold

1. A sheet is graded against the key that its marks agree with most. If keys tie, it's held as
   ambiguous, and the service grades it against none of them.
2. A question never earns less than zero or more than its points, and marking every option doesn't
   earn full credit unless every option is correct.
3. Nobody's total is above the exam's maximum.
4. No sheet goes missing. Every file of an accepted batch is graded or held for review, and is kept
   until the teacher deletes it.
5. Sending a batch again doesn't record its sheets twice.
6. Only a course's teacher is shown its answer keys and grades, and only the teacher, their
   assistants and their scanner can add sheets.
7. A saved sheet's file, student and marks never change, and only the teacher can settle it.

## Other rules

- An exam has 2 to 26 versions, 2 to 26 options and 1 to 500 questions, each worth 0.01 to 1,000
  points. Every question has the exam's number of options, and at least one that's correct.
- Versions must have the same number of questions, the same maximum and different names. An exam is
  refused if one key has all of another's correct bubbles, since that other could never be detected.
- An exam can't be edited. To correct a key, delete the exam, save it again and upload its sheets.
- An exam's name is unique in its course, and a batch has to spell it exactly. Names and students'
  ids have at most 200 bytes.
- A batch is saved whole or not at all. It's refused if it has no files, over 999 files or 16 MiB, a
  file name over 255 bytes, or any text field but `exam`, since that may be a sheet without a name.
- Large batches that arrive together take turns to be saved. One that has waited a minute gets 503,
  and can be sent again.
- A file with the same name and contents as one that the exam has is the same sheet. Its receipt
  says `is_repeat`, and nothing changes.
- Two different files for one student are both kept and assessed, and the spreadsheet notes that.
- A teacher can settle a tied sheet as any version, and change that later. An unreadable sheet
  stays in the review list until they delete it.
- A receipt never has a version or a score. A scanner's has no status either, since which sheets tie
  says something about the keys. Assistants are trusted with the status.
- In the spreadsheet, a cell that would be run as a formula or lose its zeros has a `'` before it.
- Someone outside a course gets 404 from its routes, and an assistant gets 403 from the teacher's. A
  request that's malformed or has a wrong password may be refused for that first.
- A teacher can have 200 courses, and 100,000 files or 1 GiB of them. A course can have 200 exams,
  100 assistants and 100 scanner keys, and an exam can have 10,000 sheets.
- Courses and accounts can't be deleted.
