# Bubble Sheet Grader

An HTTP service that grades scanned answer sheets. A teacher saves an exam's shuffled key versions,
and an assistant or the scanner station uploads batches of sheets. The service works out each
sheet's version from its marks, and grades it, with partial credit on multi-select questions. A
sheet on which versions tie, or that can't be read, is held for review. The teacher can correct the
keys afterward or give bonus points, and is told whose grades changed.

## Running it

    stet build && tmp/main

It listens on 127.0.0.1:8080 and keeps its data in data/. Set `HOST`, `PORT` or `DATA` to change
those, and `HOSTS` to the names that it's reached by. It needs to be allowed at least 4,096 open
files (`ulimit -Hn`), and more let it take more requests at once (see Limits).

**Set `JOIN_CODE` wherever strangers, such as students, can reach the server,** and give it only to
staff. Without it anyone can sign up. Members are trusted not to fill the server's memory, which
would stop every teacher's uploads.

The code needs at least 12 bytes. If it's shorter or empty, the server says so and exits before it
opens its data. It's only needed to sign up, so accounts, sessions and scanner keys go on working
when you set, change or remove it at a restart. That includes any that a stranger made earlier.

With no code set, this grades two sheets from another shell:

```sh
url=http://127.0.0.1:8080
field() { sed -E "s/.*\"$1\":\"([^\"]*)\".*/\1/"; }

token=$(curl -s $url/join --json '{"name":"ann","password":"a long password"}' | field token)
teacher="Authorization: Bearer $token"
course=$url/courses/$(curl -s $url/courses -H "$teacher" --json '{"name":"Biology"}' | field id)

exam=$course/exams/$(curl -s $course/exams -H "$teacher" --json '{
  "name": "Midterm", "options": 4, "versions": [
    {"name": "red",   "questions": [{"correct": "A"}, {"correct": "CD", "points": 2}]},
    {"name": "green", "questions": [{"correct": "B"}, {"correct": "AD", "points": 2}]},
    {"name": "blue",  "questions": [{"correct": "AB", "points": 2}, {"correct": "C"}]},
    {"name": "gold",  "questions": [{"correct": "CD", "points": 2}, {"correct": "B"}]}]}' | field id)

key=$(curl -s $course/scanner-keys -H "$teacher" \
  --json '{"label":"Room 12","password":"a long password"}' | field key)

printf 'student: al\n0100\n1000\n' > al.txt
printf 'student: bo\n1000\n0010\n' > bo.txt
curl -s $course/batches -H "Authorization: Bearer $key" -F exam=Midterm -F sheet=@al.txt -F sheet=@bo.txt

curl -s $exam/grades.csv -H "$teacher"
```

The spreadsheet is:

    student,status,version,total,maximum,file,note
    al,graded,green,2.00,3.00,al.txt,
    bo,ambiguous,,,3.00,bo.txt,tie between red and blue

## Sheets and grades

A sheet file's first line that isn't blank is `student:` and an id. Then it has a row for each
question, with a `1` for each filled bubble and a `0` for each empty one, from option A on. Blank
lines, and spaces or commas between cells, are ignored. A problem's line number counts every line.

White space of any kind is dropped from both ends of an id, including no-break and zero-width spaces,
and an id with nothing else names no student. Otherwise **ids are compared exactly**, so `Al` and
`al` are two students.

A sheet's version is the key that has the most of its filled bubbles as correct, and a lead of one
is enough. On each question, a wrong mark cancels a right one, and each right mark that's left earns
an equal share of the points, rounded down to a hundredth.

A question may have `also`, a list of up to three other answers, as in
`{"correct": "AD", "also": ["ABD"]}`. It earns the most that any one answer gives. For detection, it
counts the filled bubbles of whichever one answer has the most of them.

A question with `"dropped": true` earns nothing, and its points leave the maximum. Sheets still have
a row for it, and it still counts for detection. Mark it in each version, since their maximums have
to be equal.

An exam may have a `bonus` beside its `versions`, from 0 to 1,000 points with at most two decimals.
It's added to the total of every graded or settled sheet, but **a total stops at the exam's
maximum**. The maximum and each question's credit stay as they are.

A sheet's `status` is one of:

| Status | Meaning |
|-|-|
| `graded` | One key agreed most, and the sheet was graded against it |
| `ambiguous` | Held for review, with the versions that are `tied` |
| `unreadable` | Held for review, with the file's `problem` |
| `settled` | The teacher has named its version |

A batch gets a receipt for each file, in order. That has the sheet's `id`, its `file_name`,
`is_repeat`, and a `problem` if the file can't be read. Only the teacher's receipts have a `status`,
since which sheets tie would give away the keys.

## Routes

`POST /join` takes a `name` and a `password`. If `JOIN_CODE` is set, it also needs exactly that text
in `code`, or it gets 403 with the error `bad_code`.

Send the token from `POST /join` or `POST /login` as a bearer token, until `POST /logout`. Both also
return the member's `id`, which an assistant gives to their teacher. `POST /courses` makes the
caller the teacher of a new course, and `GET /courses` lists those that they teach or assist.

These are under `/courses/:course`, and are for its teacher unless they say otherwise.

| Route | What it does |
|-|-|
| `POST /exams` | Saves an exam, as above. `points` is 1 if it's left out |
| `GET /exams` | Lists the exams, without their keys. Assistants may too |
| `GET`, `DELETE /exams/:exam` | Shows an exam's keys, and its `bonus` unless that's 0, or deletes it with its sheets |
| `PUT /exams/:exam/keys` | Corrects an exam's keys or bonus, as below |
| `POST /batches` | Takes a multipart form, with the exam's name in `exam` and a file for each sheet. Assistants and scanners may too |
| `GET /exams/:exam/sheets` | Lists the sheets, `limit` at a time. If the reply has a `next`, pass it as `from` |
| `GET /exams/:exam/review` | The same, for those that are held |
| `GET`, `DELETE /exams/:exam/sheets/:id` | Shows a sheet's marks and credits, or deletes it |
| `GET /exams/:exam/sheets/:id/file` | Downloads the file as it was uploaded |
| `PUT /exams/:exam/sheets/:id/version` | Settles any readable sheet, given `{"version":"red"}` |
| `GET /exams/:exam/grades.csv` | Downloads the grades |
| `GET /assistants`; `PUT`, `DELETE /assistants/:member` | Lists, adds or removes assistants, by id |
| `GET`, `POST /scanner-keys`; `DELETE /scanner-keys/:id` | Lists, makes or revokes keys. A key is shown only once |

## Correcting the keys or the bonus

`PUT /exams/:exam/keys` takes `versions`, `bonus` or both, and the exam keeps whichever is left out.
A new bonus replaces the old one, and 0 removes it. `versions` has the form used to save an exam, so
those that `GET /exams/:exam` shows can be edited and sent back. Answers and points may change, but
not the versions' names, order or number of questions. A refusal is a 400 that names the `field`.

Every readable sheet is detected and graded afresh, except that a settled one keeps its version. The
reply has the new `maximum`, and `changes`. That has an entry for each sheet whose status, version,
tied versions or total changed, in the spreadsheet's order. An entry has `before` and `after`, each
as the list of sheets shows it.

With `"preview": true` in the correction, the reply is the same, but nothing is saved. That's the
only preview there is. A correction, a settling or a deletion that has any query gets 400 and changes
nothing. So does any other write that has `preview` in its query, or as a field of its body.

A batch that arrives during a correction waits for it, and is graded by the new keys and bonus.

## Limits

- **The number of connections is limited,** so that they can't take the open files that batches need.
  When they're all in use, an idle or slow one is closed to let a new one in, so one address can't
  shut out the others by holding them. Have a client send its request as soon as it connects, and
  without pauses. A request that's past the limit on those in progress gets 503 `unavailable` at once,
  or its connection is closed. Nothing of it is saved, and it can be sent again. There are also at
  most 8 connections for each MiB of the server's memory.

  | Open files allowed | Connections | Requests in progress, or waiting their turn |
  |-|-|-|
  | 4,096 | 1,120 | At least 650 |
  | 8,192 | 3,912 | At least 2,200 |

- A weak student's sheet can be detected as the wrong version. There's no warning, but the teacher
  can settle it as the right one.
- A settled sheet can be given another version, but only goes back to being detected if it's
  deleted and uploaded again.
- Every other write on the server waits while a correction is saved. That takes two or three seconds
  for the largest exam with 10,000 sheets. A preview holds up none of them.
- Once an exam uses `also`, `dropped` or `bonus`, a release from before that field won't open the
  data.
- Two files with the same name and contents are one sheet. The second changes nothing, and its
  receipt says `is_repeat`. So have a scanner give each file its own name.
- A saved sheet is never read again. One that an earlier release held for a blank first line stays
  held, and sending it again gives a repeat with that problem. To have it graded, delete it first.
  Likewise, an id that was saved with a no-break space keeps it, and is another student's.
- A name that isn't UTF-8, or has a control character, arrives with `�` (U+FFFD) for those bytes, so
  two such names can look alike. **If a file with `�` in its name is unreadable and would be a repeat,
  its batch is refused whole,** with a 400 that says which file to rename. That includes the same file
  being sent again, since the two can't be told apart. A readable sheet with such a name is graded,
  and can be sent again as usual.
- An assistant or a scanner can confirm an exact guess at a student's file, by `is_repeat`.
- A spreadsheet program may read a student's id such as `MAR12` as a date.

## What's proved, and what isn't

The proofs trust sign-in, the store and the other libraries, and don't rule out a panic, which fails
the request. They also leave out these steps, which are only tested:

- Reading an exam or a correction from JSON, so that the saved answers, points and dropped questions
  are the ones that the teacher sent.
- Taking a batch's files and their names out of the request, and that a name which lost some bytes
  has U+FFFD in it.
- Handing a batch, a correction or a settled version to the store.
- Showing the results to the teacher, in the lists, a sheet's details and the spreadsheet.

**Grading** is proved for every exam and every file:

- A file is readable just if it's text that, blank lines aside, names a student and then has a good
  row for each question. Its marks are then the file's own, bubble for bubble. Any other file is held
  as unreadable. Taking the id out of its line, and which problem and line are reported, are only
  tested.
- A detected version agrees with the marks more than every other does. Otherwise the sheet ties,
  the tie lists just the versions that agree most, and the service doesn't grade it.
- Only the answers count for detection, so dropping a question or changing its points never moves a
  sheet to another version.
- A blank sheet always ties, and one with a right answer to every question is never detected as
  another version. Keys are accepted only after a check that a sheet with one version's `correct`
  answers is detected as that version. Which keys pass is only tested.
- A question's credit is exactly as described above, and lies between zero and its points. It's full
  only if the marks are just one of its answers, so marking everything earns it only if that's an
  answer. A mark that's in none of the answers never raises it, and one that's in all of them never
  lowers it. A dropped question earns nothing.
- A total is the sum of the credits and the bonus, or the exam's maximum if that's less.
- A sheet earns the maximum if, in the version it's graded against, it has a right answer to every
  question that isn't dropped. Without a bonus, no other sheet does. But dropped questions count for
  detection, so a student who misses only those can still tie or get the wrong version.
- A bonus never lowers a total, or lets one sheet overtake another, though they can end up level at
  the maximum. It never changes a sheet's status, version, tie or credits. Giving one and taking it
  back leaves each sheet as it was.
- Every readable sheet can be settled, and no other. It keeps its student and marks, and is graded
  against the version that's given. Finding that version by its name is only tested.

**Saving a batch** is proved to give each file a receipt and a saved sheet. A new sheet has that
file's own name, student, marks and grade. A repeat adds nothing, and no earlier sheet changes. A
receipt's problem is the saved sheet's. An unreadable file with U+FFFD in its name is never called a
repeat. It's only tested that a batch isn't refused for arriving during a correction.

**A correction** is proved to:

- Leave the exam with the bonus that it gives, or else the one that the exam had, and report that
  exam's maximum.
- Leave the exam just as if it had been saved with the new keys and bonus from the start. Without
  `versions`, nothing in the exam changes but its bonus.
- Give each readable sheet the grade or tie that its marks would get if they were uploaded now. A
  settled sheet keeps its version. No other exam or sheet changes.
- Be saved whole or not at all. One that's refused, or has `"preview": true`, changes nothing.

Which corrections are refused, the list of `changes`, and that a preview gets the same reply are only
tested. So is refusing a query, or a preview that's asked for anywhere else, which is tried on every
route that writes.

**Saved data** is proved to keep these rules, whichever route changes it. They're also checked at
each change.

- Every saved sheet has an exam, and its grade or tie follows from its marks and that exam's keys
  and bonus.
- A saved sheet's file, student and marks never change. Nor do an exam's name and options, or its
  versions' names, order and number of questions.
- A change to an exam's keys or bonus loses no sheet, settles none, and changes no settled version.
- No sheet is `settled` when it's added, and only the teacher changes or deletes a saved sheet.
- Only its teacher changes a course or its assistants, or adds, corrects or removes its exams.

These are only checked at run time, on every change: only a course's uploaders add sheets, a new
sheet's id comes from the file that's stored with it, and the limits on courses, exams, assistants
and sheets.

**That only the teacher is shown keys and grades** is proved in part:

- The check for a teacher passes just the course's teacher, and the check for an uploader passes just
  them, their assistants and the course's scanner keys. Apart from the store's rules and its index
  of names, nothing can look inside an exam or a sheet without passing one of them.
- Neither check's refusal depends on any exam or sheet, and an exam's entry in the list doesn't
  depend on its correct answers or its bonus.
- Nobody's receipts but the teacher's depend on the correct answers, the bonus, or any sheet's
  version, tie or grade, even if the keys are corrected meanwhile. They do show which files were
  sent before, and the problem that each was saved with.

That each route makes the right check of its real caller, and sends nothing more, is only tested:
every route but those for signing in and out is tried as an assistant, a scanner and outsiders, on
servers whose keys or grades differ. Nothing checks how long a reply takes.

**Signing up** is proved to happen only after the request has passed the join code's check. If
there's a code, that passes only a request whose `code` has the same SHA-256 hash. Reading
`JOIN_CODE` and handing it to the check are only tested. So are that the right code works, that a
refusal hides which names are taken, that guesses are slowed down, and that the code is never sent,
logged or saved.

**The shares of open files** for connections, downloads and batches are proved to add up to no more
than the server is allowed, if that's at least 4,096. That the libraries keep within those shares is
only tested, with 3,100 idle connections and with 1,800 batches at once.

**Also only tested:** the limits on a request, and that batches and corrections survive crashes,
races and retries.
