# Reviews

## 2027-01-07, of 17ad662

This second review of the same code looked where the one below didn't. It found one small bug, and
no wrong grade, lost sheet or leak. That review's bug, with file names, isn't fixed.

### Bug: open connections, even a stranger's, get large batches refused

**Input.** Start the server with `ulimit -n 4096`, which README.md says is enough, and run
README.md's example in bash. Then open 2,200 connections that send nothing, and upload a full batch:

```bash
for i in $(seq 999); do printf 'student: s%d\n0100\n1000\n' $i > s$i.txt; done
for i in $(seq 2200); do exec {fd}<>/dev/tcp/127.0.0.1/8080; done
curl -s $course/batches -H "Authorization: Bearer $key" -F exam=Midterm \
  $(printf -- '-F sheet=@%s ' s*.txt)
```

**Right answer.** 200, with 999 receipts. The batch is within every limit, and no other is being
saved. NOTES.md gives a batch 503 only once it has waited a minute for its turn.

**What it did.** 503 `unavailable`, "it can't be done now", in under two seconds. Every retry got the
same until the connections closed, which the server hadn't done after 80 s. They need no account, so
`JOIN_CODE` doesn't help. Nothing is lost or half saved, and small batches still work.

| Open files allowed | Idle connections opened | Batch |
|-|-|-|
| 4,096 | 1,700 | 999 files are saved |
| 4,096 | 1,900 | 999 get 503 |
| 4,096 | 3,100 | 400 get 503, and 300 are saved |
| 8,192 | 6,500 | 999 get 503, and 600 are saved |
| 20,000 | 16,000 | 999 are saved |

It can happen with no stranger, too. At 4,096, six teachers each sent 300 batches of 30 files at
once. In one run of three, 20 batches got that 503, though the whole run took 17 s. README.md calls
it tested that many batches at once don't use up the open files.

### For the owner to decide

- **Once memory is full, a large exam can't be deleted to free it.** With `STET_MEMORY=200M`, 41,500
  sheets of 500 questions filled it. Batches then got 500 `unsure`, and a spreadsheet got 503 until a
  restart. Deleting an exam of 10,000 sheets got 503 or 507 even after restarts, and worked with
  400M. No saved sheet was lost. README.md warns only that uploads would stop.
- **Forcing an older release to open the data leaves a hidden bonus in the totals.** Give the
  ticket's Quiz a bonus of 1.5, and start 8bd7f9a. It refuses, as README.md says, but its message
  offers a `go-back` line that drops the field. After using that and upgrading again, the exam shows
  no bonus, al still has 7.50, and a new sheet with the same marks gets 6.00. Settling al panics,
  with 500. The correction `{"bonus": 0}` put the totals right. README.md doesn't warn of this.
- **A deleted sheet comes back if its batch is sent again,** with `is_repeat` false. So a bad scan
  that the teacher cleared returns whenever the scanner resends its folder.
- **An invisible character makes another student.** The ids `al` and `al` with a no-break space
  after it are both graded, look alike in the spreadsheet, and get no note of two sheets.

### Tried on the built server, with no fault found

- Data saved by 302db7b, f19a58a, 41ca744 and 8bd7f9a, opened by this release directly and through
  each in turn. Sheets, settled versions, files, sessions and scanner keys were the same. Going back
  worked until a bonus was given, and was refused from then on, even with the bonus removed.
- The 100,000-file quota, where a new file gets 507, and a repeat and another teacher's batch are
  accepted. Uploading just after deleting 50,000 sheets took under 3 s.
- Writes that fail partway, by a limit on file size, and SIGTERM during ten full batches. After a
  restart, just the batches that got receipts were there.
- Some 20 shapes of multipart form, such as .NET's, nested, chunked, cut short and two in one body.
  Each was read whole or refused. Also two batches under one idempotency key.
- Odd exam names and file names in downloads, 40 ids that a spreadsheet might change, bad cursors,
  repeated JSON fields, and logging out across a restart. No password, token or key is saved as text.
- The largest exam with 9,990 tied sheets and the longest names, under eight downloads, six previews
  or twelve corrections at once. A full batch among other teachers' constant uploads took 2 s.

Not tried: a disk that's really full, backups, and timing an assistant's uploads again.

## 2027-01-07, of 26244c9

One small bug. No wrong grade, leak or panic was found.

### Bug: two damaged files whose names aren't UTF-8 can be held as one sheet

**Input.** With an exam named Quiz, send two empty files, as two jams would leave, whose names are
`Möller.txt` and `Müller.txt` in Latin-1:

```bash
curl -s $course/batches -H "$teacher" -F exam=Quiz \
  -F $'sheet=@/dev/null;filename=M\xf6ller.txt' -F $'sheet=@/dev/null;filename=M\xfcller.txt'
```

**Right answer.** Two unreadable sheets in the review list, or else a refused batch. SPEC.md says
that every uploaded sheet is graded or held, as does rule 4 in NOTES.md. README.md makes two files
one sheet only if their names are the same, and these differ.

**What it did.** The reply is 200. Both receipts have the same `id` and the name `M�ller.txt`, and
the second says `is_repeat`. The review list and the spreadsheet have one row, so the teacher isn't
shown that a second sheet is missing. `Иванов.txt` and `Петров.txt` in Windows-1251 do the same, and
in UTF-8 they give two rows. It needs equal contents, so two students' readable sheets are safe.

### For the owner to decide

- **A bonus can give full marks to a sheet that marks every option.** In the bonus ticket's Quiz,
  give red's last question `"also": ["ABD"]`. A sheet with every bubble filled is then red with
  2.66, where it would otherwise tie, and a bonus of 9 takes it to 10.00 of 10.00. Its credits stay
  the same, so this breaks SPEC.md only if "full credit" there means the total too. A sheet with
  8.00 also ends up level with a perfect one, which is the open question in NOTES.md.
- **A dropped question can still cost a student points.** Red is `A, B, C` and blue is `A, BC, D`,
  at a point each, with the third dropped in both. A red student who marks `A, B, D` has every
  question that counts right, but is graded as blue with 1.50 of 2.00, with no warning. `A, B, -`
  ties. That follows the rule that dropped questions count for detection.
- **`PUT …/keys?preview=true` saves the correction,** and its reply looks just like a preview's.
  README.md does put `preview` in the body, where a misspelling gets 400.
- **Settling can't be undone,** except by deleting the sheet and uploading it again, as README.md
  says. A sheet that's settled by mistake is left out of detection in every later correction.

These are known limits in README.md or NOTES.md, and are still so:

- Of 900 simulated students who get 40% right, on 20 questions and four versions, 191 were graded
  against the wrong version.
- An assistant confirmed a guess at a student's marks by `is_repeat`. The wrong guesses stayed as
  that student's sheets, and nothing shows who sent them.
- The id `MAR12` is written unmarked in the spreadsheet.
- After 600 wrong join codes, the right one gets 429 from that address. Logging in still works.

### Tried on the built server, with no fault found

- 3,520 random uploads, settlings, deletions, previews and corrections, with `also`, `dropped`,
  bonuses and kills. The lists, credits, `changes`, spreadsheets and files matched a separate model.
- Some 30 spellings of a bonus, odd corrections, retries with an idempotency key, and odd names,
  ids, line endings and encodings. A part with no file name and no contents gets no receipt, which
  is how a browser sends a file input that's left empty.
- Reading, changing and deleting as an assistant, a stranger, a scanner and another course's
  scanner, uploading after losing access, and wrong join codes.
- Eight callers who upload, delete and change the bonus at once, through ten kills. All 1,422 sheets
  that got a receipt kept their files, and had the last bonus.
- The largest exam with 10,000 sheets, where a correction took up to 2 s and a restart under 1 s.
  Also 16 MB files, 199 of the largest exams in a course, and filling and freeing the 1 GiB quota.
- A second server on the same data, and a log that's cut short or damaged: each refuses to start.
  Downloading a stored file that's cut short gets 503.
- Timing an assistant's batches of sheets that tie, and of sheets that don't. Noise hid any
  difference, over up to 50 batches of each.
