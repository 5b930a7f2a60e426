# Notes

## Open questions about the spec

- **Does rule 17 cover a client that pauses?** While a stranger keeps opening new connections to a
  full server, the HTTP library also closes other addresses' connections that haven't begun their
  request, or that stall in the middle of one. That batch isn't saved, and has to be sent again.
  Batches that are sent without a pause get through, and so do paused ones if the stranger only holds
  connections open. The library has no setting for it, so it would take a proxy or a firewall that
  limits each address.

## What must always hold

1. Unless the teacher has settled it, a sheet is graded against the key that its marks agree with
   most. If keys tie, it's held as ambiguous, and the service grades it against none of them.
2. A question never earns less than zero or more than its points, and marking every option doesn't
   earn full credit unless one of its answers is every option. That's about a question's credit, so
   a bonus may still lift such a sheet's total to the maximum.
3. Nobody's total is above the exam's maximum, even with a bonus.
4. No sheet goes missing. Every file of an accepted batch is graded or held for review, and is kept
   until the teacher deletes it.
5. Sending a batch again doesn't record its sheets twice.
6. Only a course's teacher is shown its answer keys and grades, and only the teacher, their
   assistants and their scanner can add sheets.
7. A saved sheet's file, student and marks never change, and only the teacher can settle it.
8. Nothing that an assistant or a scanner is sent depends on an exam's correct answers, or on any
   sheet's version, tie or grade.
9. While a join code is set, nobody gets an account without it.
10. The join code never appears in a reply, the log or the saved data.
11. Every grade, tie and maximum is just what it would be if the exam had been saved with its
    current keys and bonus from the start, and the teacher had settled the same sheets.
12. A correction is saved whole or not at all. It never loses a sheet, or changes its file, student,
    marks or settled version.
13. A request that asks for a preview, in its body or its address, never changes anything. Nor does
    a refused correction.
14. Dropping a question never moves a sheet to another version.
15. A bonus never changes a sheet's version, tie or credits.
16. Removing a bonus leaves just the grades that there would be if it had never been given.
17. Connections that send nothing never cost another address its batch.
18. A damaged file is never taken for a repeat of a file with another name.

## Other rules

- An exam has 2 to 26 versions, 2 to 26 options and 1 to 500 questions, each worth 0.01 to 1,000
  points. Every question has the exam's number of options, and at least one that's correct.
- A question has up to three other answers, and no two of its answers have the same letters.
- Versions must have the same number of questions, the same maximum and different names, and each
  needs a question that isn't dropped. An exam is refused if a sheet with just one version's
  `correct` answers wouldn't be detected as that version.
- Only the teacher can correct an exam's keys or bonus. Keys that a new exam would be refused for
  are refused then too. The exam keeps its id, name and options, and its versions keep their names,
  order and number of questions.
- A bonus may be more than the exam's maximum. Like `points`, it may be a number in quotes.
- A `bonus` or `versions` that's null gets 400, and isn't taken as left out. A correction with
  neither gets a 400 that names `versions`.
- A `?` with nothing after it isn't a query. A write that isn't a correction, a settling or a
  deletion ignores a query that doesn't mention `preview`.
- A request that saves or corrects an exam can have 8 MiB.
- A batch that arrives during a correction isn't refused because of it, and ends up graded by the
  new keys and bonus.
- An exam's name is unique in its course, and a batch has to spell it exactly. Names and students'
  ids have at most 200 bytes.
- A batch is saved whole or not at all. It's refused if it has no files, over 999 files or 16 MiB, a
  file name over 255 bytes, or any text field but `exam`, since that may be a sheet without a name.
- A form can spell one file name in two ways, as with `%22` or `\"` for a quote, and `\\` or `\` for
  a backslash. Those count as the same name.
- Batches that arrive together take turns to be saved. One that has waited a minute gets 503, and
  can be sent again. Any other request may wait or run for a minute too.
- Two different files for one student are both kept and assessed, and the spreadsheet notes that.
- A teacher can settle any readable sheet as any version, and name another later. It then stays
  settled through every correction. An unreadable sheet can't be settled, and stays in the review
  list until they delete it.
- In the spreadsheet, a cell that would be run as a formula or lose its zeros has a `'` before it.
- Someone outside a course gets 404 from its routes, and an assistant gets 403 from the teacher's. A
  request that's malformed or has a wrong password may be refused for that first.
- A teacher can have 200 courses, and 100,000 files or 1 GiB of them. A course can have 200 exams,
  100 assistants and 100 scanner keys, and an exam can have 10,000 sheets.
- A sign-up without the right join code gets the same reply whether or not its name is taken. One
  that's malformed may get 400 first. If no code is set, a `code` field is ignored.
- One address gets 600 missing or wrong join codes, and then one every 6 seconds, which is the rate
  of its sign-ups. Past that, its sign-ups get 429 whatever their code, so a guesser can hold up
  staff who share the address. Logging in isn't affected.
- Courses and accounts can't be deleted.
