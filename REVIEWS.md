# Reviews

## 2027-01-07, of 26244c9

One small bug. No wrong grade, leak or panic was found.

### Bug: two damaged files whose names aren't UTF-8 can be held as one sheet

**Input.** With an exam named Quiz, send two empty files, as two jams would leave, whose names are
`Möller.txt` and `Müller.txt` in Latin-1:

```bash
curl -s $course/batches -H "$teacher" -F exam=Quiz \
  -F $'sheet=@/dev/null;filename=M\xf6ller.txt' -F $'sheet=@/dev/null;filename=M\xfcller.txt'
```

**Right answer.** Two unreadable sheets in the review list, or else a refused batch. SPEC.md says
that every uploaded sheet is graded or held, as does rule 4 in NOTES.md. README.md makes two files
one sheet only if their names are the same, and these differ.

**What it did.** The reply is 200. Both receipts have the same `id` and the name `M�ller.txt`, and
the second says `is_repeat`. The review list and the spreadsheet have one row, so the teacher isn't
shown that a second sheet is missing. `Иванов.txt` and `Петров.txt` in Windows-1251 do the same, and
in UTF-8 they give two rows. It needs equal contents, so two students' readable sheets are safe.

### For the owner to decide

- **A bonus can give full marks to a sheet that marks every option.** In the bonus ticket's Quiz,
  give red's last question `"also": ["ABD"]`. A sheet with every bubble filled is then red with
  2.66, where it would otherwise tie, and a bonus of 9 takes it to 10.00 of 10.00. Its credits stay
  the same, so this breaks SPEC.md only if "full credit" there means the total too. A sheet with
  8.00 also ends up level with a perfect one, which is the open question in NOTES.md.
- **A dropped question can still cost a student points.** Red is `A, B, C` and blue is `A, BC, D`,
  at a point each, with the third dropped in both. A red student who marks `A, B, D` has every
  question that counts right, but is graded as blue with 1.50 of 2.00, with no warning. `A, B, -`
  ties. That follows the rule that dropped questions count for detection.
- **`PUT …/keys?preview=true` saves the correction,** and its reply looks just like a preview's.
  README.md does put `preview` in the body, where a misspelling gets 400.
- **Settling can't be undone,** except by deleting the sheet and uploading it again, as README.md
  says. A sheet that's settled by mistake is left out of detection in every later correction.

These are known limits in README.md or NOTES.md, and are still so:

- Of 900 simulated students who get 40% right, on 20 questions and four versions, 191 were graded
  against the wrong version.
- An assistant confirmed a guess at a student's marks by `is_repeat`. The wrong guesses stayed as
  that student's sheets, and nothing shows who sent them.
- The id `MAR12` is written unmarked in the spreadsheet.
- After 600 wrong join codes, the right one gets 429 from that address. Logging in still works.

### Tried on the built server, with no fault found

- 3,520 random uploads, settlings, deletions, previews and corrections, with `also`, `dropped`,
  bonuses and kills. The lists, credits, `changes`, spreadsheets and files matched a separate model.
- Some 30 spellings of a bonus, odd corrections, retries with an idempotency key, and odd names,
  ids, line endings and encodings. A part with no file name and no contents gets no receipt, which
  is how a browser sends a file input that's left empty.
- Reading, changing and deleting as an assistant, a stranger, a scanner and another course's
  scanner, uploading after losing access, and wrong join codes.
- Eight callers who upload, delete and change the bonus at once, through ten kills. All 1,422 sheets
  that got a receipt kept their files, and had the last bonus.
- The largest exam with 10,000 sheets, where a correction took up to 2 s and a restart under 1 s.
  Also 16 MB files, 199 of the largest exams in a course, and filling and freeing the 1 GiB quota.
- A second server on the same data, and a log that's cut short or damaged: each refuses to start.
  Downloading a stored file that's cut short gets 503.
- Timing an assistant's batches of sheets that tie, and of sheets that don't. Noise hid any
  difference, over up to 50 batches of each.
