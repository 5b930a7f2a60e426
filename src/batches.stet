// The route that takes a batch of sheet files. A batch is saved whole or not at all.
import error
import json { Json }
import multipart
import sha256
import server/attachments
import server/http { Request, SignedIn }
import server/private_rows { Private }
import server/rules
import server/slots
import server/verbs { Verbs }
import ./access { Uploader }
import ./exam { Exam }
import ./open_files
import ./outcome { Outcome, Status }
import ./state { Sheet, State, database, sheet_id }

const max_file_name_bytes = 255

// How long a batch may wait for its turn.
pub const max_wait = 60s

pub fn add_routes(edit router: http.Router<Text>) {
  // A scanner's key is a team key, whose team is its course. No other route accepts one.
  options = http.Options { max_body: 16 << 20, time_limit: 120s, caller_kinds: ["_", "team_key"] }
  router.with(options, group => { group.write("POST /courses/:course/batches", submit) })
}

// A file that has been assessed, and is ready to be saved.
pub data Upload { id: Text, file_name: Text, outcome: Outcome }

// Whether its id could also be another file's. The form's reader puts U+FFFD in a name for a
// control character or a byte that isn't UTF-8, and a damaged file may have nothing else to tell it
// by.
fn Upload.may_share_its_id(self) -> Bool {
  @outcome is :unreadable(_) and @file_name.contains("\u{fffd}")
}

// Uploads, with the exam that they were assessed against.
pub type Batch { exam_id: Text, exam: Exam, pub readonly uploads: List<Upload> }
  claim every upload in @uploads {
    upload.outcome.is_right_for(@exam) and upload.outcome is not :settled(_, _)
  }

// The batch as it would have been assessed against `exam`, if that's its own exam with corrected
// keys. Otherwise it's left as it is.
pub fn Batch.regraded(take self, exam_id: Str, exam: Exam) -> Batch {
  claim result.exam_id == @exam_id and result.exam == if exam_id == @exam_id { exam } else { @exam }
  claim result.uploads.size == @uploads.size and every i, upload in result.uploads {
    spec was = @uploads[i]
    upload.id == was.id
      and upload.file_name == was.file_name
      and upload.outcome.scan() == was.outcome.scan()
      and if was.outcome is :unreadable(_) { upload.outcome == was.outcome }
  }

  if exam_id != @exam_id or exam == @exam { return self }
  uploads = @uploads.map(upload => Upload { ..upload, outcome: upload.outcome.regraded(exam) })
  Batch { exam_id, exam, uploads }
}

// It has no version or score, and only the teacher's has a status.
pub data Receipt is Json {
  id: Text,
  file_name: Text,
  status: Status?,
  problem: Text?,
  is_repeat: Bool,
}

pub data BatchReceipt is Json { exam_id: Text, sheets: List<Receipt> }

fn submit(caller: SignedIn<Text>, request: Request, course: Str, body: http.Body) -> BatchReceipt {
  // A large batch takes long enough to parse that it would hold up other requests.
  content_type = request.header("content-type")
  form = request.compute(() => multipart.read_with_files(content_type, body.bytes))
  exam_name = check_form(form)
  everyone = database.members()
  (teacher, exam_id, exam) = database.read(request, state => {
    uploader = access.uploader(state, everyone, caller, course)
    (id, found) = uploader.exam_named(state, exam_name)
    (uploader.teacher, id, found)
  })

  // This is done before the change, so that other writers don't wait for it.
  batch = request.compute(() => assess_all(exam_id, exam, form.files))

  contents = form.files.map(file => file.content[..])
  (by, folder) = (rules.caller(caller), database.upload_folder())
  receipt = slots.run_when_free_by_size(
    "descriptors",
    open_files.for_batch(contents.size),
    open_files.for_batches,
    max_wait,
    max_per_tenant: open_files.for_one_sender,
    () => attachments.create_many(by, teacher, folder, contents, database, (state, tx, files) => {
      // Since the read, the caller may have lost access, or the keys may have been corrected.
      uploader = access.uploader(state, tx.members, caller, course)
      (current_id, current) = uploader.exam_named(state, exam_name)
      save(edit state, uploader, batch.regraded(current_id, current), files, tx.now)
    }),
  )

  receipt else fail error.unavailable("too many batches are waiting to be saved", code: "busy")
}

// `files` has the stored file of each of the batch's uploads. If this fails, the change that it's
// in has to be dropped.
pub fn save(
  edit state: State,
  uploader: Uploader,
  batch: Batch,
  files: [attachments.File],
  now: Moment,
) -> BatchReceipt {
  require files.size == batch.uploads.size
  spec has_exam = uploader.has_exam(old state, batch.exam_id, batch.exam)
  claim succeeds
    == (has_exam and every i in 0..batch.uploads.size {
      not is_in_doubt(old state, uploader.course(), batch, i)
    })

  claim if fails refusal {
    if has_exam {
      any i in 0..batch.uploads.size {
        is_in_doubt(old state, uploader.course(), batch, i)
          and identical(refusal, cant_be_told_apart(i))
          and every j in 0..i { not is_in_doubt(old state, uploader.course(), batch, j) }
      }
    } else {
      identical(refusal, access.no_such_exam())
    }
  }

  // A damaged file is only called a repeat if its name arrived whole.
  claim if succeeds {
    every i, upload in batch.uploads {
      if result.sheets[i].is_repeat and upload.outcome is :unreadable(_) {
        not upload.file_name.contains("\u{fffd}")
      }
    }
  }

  // Each upload gets a receipt of its own. A repeat's problem is the saved sheet's, since an
  // earlier release may have read the file differently.
  claim if succeeds {
    result.exam_id == batch.exam_id
      and result.sheets.size == batch.uploads.size
      and every i, upload in batch.uploads {
        spec receipt = result.sheets[i]
        receipt.id == upload.id
          and receipt.file_name == upload.file_name
          and receipt.problem == saved_problem(state, (uploader.course(), batch.exam_id, upload.id))
          and receipt.is_repeat
            == was_sent_before(old state, uploader.course(), batch.exam_id, batch.uploads, i)
          and (receipt.status is not none) == uploader.is_teacher
      }
  }

  // No sheet that was already saved changes, and each of the others has a receipt that's no repeat.
  claim every key: (Text, Text, Text) {
    if (old state).sheets.row(key) is not none {
      identical(state.sheets.row(key), (old state).sheets.row(key))
    }
  }

  claim if succeeds {
    every upload in batch.uploads {
      (old state).sheets.row((uploader.course(), batch.exam_id, upload.id)) is not none
        or any j, first in batch.uploads {
          first.id == upload.id and not result.sheets[j].is_repeat
        }
    }
  }

  // A receipt is only given for a sheet that's been saved.
  claim if succeeds {
    every i, upload in batch.uploads {
      spec row = state.sheets.row((uploader.course(), batch.exam_id, upload.id))
      row is not none
        and (result.sheets[i].is_repeat or is_row_of(row, uploader.course(), upload, files[i], now))
    }
  }

  // The exam may have been deleted since the batch was assessed.
  Batch { exam_id, exam, uploads } = batch
  if not uploader.has_exam(state, exam_id, exam) { fail access.no_such_exam() }

  course = uploader.course()
  repeats = record(edit state, course, exam_id, uploads, files, now)
  var receipts = List<Receipt>()
  for i, upload in uploads {
    invariant every j in 0..i { not is_in_doubt(old state, course, batch, j) }

    if repeats[i] and upload.may_share_its_id() { fail cant_be_told_apart(i) }

    saved = state.sheets.get((course, exam_id, upload.id)) else panic("it's been recorded")
    receipts.push(Receipt {
      id: upload.id,
      file_name: upload.file_name,
      status: uploader.status(saved),
      problem: uploader.problem(saved),
      is_repeat: repeats[i],
    })
  }

  BatchReceipt { exam_id, sheets: receipts }
}

fn cant_be_told_apart(at: Int) -> error.Error {
  error.bad_request(
    "File {at + 1} is unreadable, and can't be told apart from an earlier one, since its name isn't UTF-8 or has a control character. Rename it, and send the batch again."
  )
}

// Saves a sheet for each upload that doesn't have one yet. Returns which of them already did.
fn record(
  edit state: State,
  course: Str,
  exam_id: Str,
  uploads: [Upload],
  files: [attachments.File],
  now: Moment,
) -> List<Bool> {
  require files.size == uploads.size
  claim every upload in uploads { state.sheets.row((course, exam_id, upload.id)) is not none }
  claim every key: (Text, Text, Text) {
    if (old state).sheets.row(key) is not none {
      identical(state.sheets.row(key), (old state).sheets.row(key))
    }
  }

  claim result.size == uploads.size and every i, is_repeat in result {
    is_repeat == was_sent_before(old state, course, exam_id, uploads, i)
  }

  claim every upload in uploads {
    (old state).sheets.row((course, exam_id, upload.id)) is not none
      or any j, first in uploads { first.id == upload.id and not result[j] }
  }

  // An upload that isn't a repeat has a row of its own, and no other row is added.
  claim every i, upload in uploads {
    result[i]
      or is_row_of(state.sheets.row((course, exam_id, upload.id)), course, upload, files[i], now)
  }

  claim every key: (Text, Text, Text) {
    if (old state).sheets.row(key) is none and state.sheets.row(key) is not none {
      any i, upload in uploads {
        key == (course, exam_id, upload.id)
          and is_row_of(state.sheets.row(key), course, upload, files[i], now)
      }
    }
  }

  var repeats = List<Bool>()
  for i, upload in uploads {
    invariant repeats.size == i
    invariant every j in 0..i {
      repeats[j]
        or is_row_of(
          state.sheets.row((course, exam_id, uploads[j].id)),
          course,
          uploads[j],
          files[j],
          now,
        )
    }

    invariant every id: Text {
      (state.sheets.row((course, exam_id, id)) is not none)
        == ((old state).sheets.row((course, exam_id, id)) is not none
          or any j in 0..i { uploads[j].id == id })
    }

    invariant every k in 0..i {
      (old state).sheets.row((course, exam_id, uploads[k].id)) is not none
        or any j in 0..i { uploads[j].id == uploads[k].id and not repeats[j] }
    }

    is_repeat = state.sheets.has((course, exam_id, upload.id))
    repeats.push(is_repeat)
    if is_repeat { continue }

    Upload { id, file_name, outcome } = upload
    sheet = Sheet { file_name, file: files[i], uploaded_at: now, outcome }
    state.sheets.insert((course, exam_id, id), Private(course, sheet))
  }

  repeats
}

// Whether the upload at `i` has the id of a saved sheet, or of an earlier upload in its batch.
spec fn was_sent_before(
  state: State,
  course: Str,
  exam_id: Str,
  uploads: [Upload],
  i: Int,
) -> Bool {
  uploads.get(i) is some(upload)
    and (state.sheets.row((course, exam_id, upload.id)) is not none
      or any j in 0..i { uploads[j].id == upload.id })
}

// Whether the upload at `i` seems to have been sent before, but may be another file.
pub spec fn is_in_doubt(state: State, course: Str, batch: Batch, i: Int) -> Bool {
  was_sent_before(state, course, batch.exam_id, batch.uploads, i)
    and batch.uploads[i].may_share_its_id()
}

pub spec fn saved_problem(state: State, key: (Text, Text, Text)) -> Text? {
  (try (try state.sheets.row(key)).read(private_rows.read_as(key.0))).outcome.problem()
}

// Whether the row is the course's, and has the upload's own name, file and outcome.
spec fn is_row_of(
  row: Private<Sheet>?,
  course: Str,
  upload: Upload,
  file: attachments.File,
  now: Moment,
) -> Bool {
  row is some(stored)
    and stored.read(private_rows.read_as(course)) is some(sheet)
    and sheet.file_name == upload.file_name
    and sheet.file == file
    and sheet.uploaded_at == now
    and sheet.outcome == upload.outcome
}

// Returns the exam's name.
fn check_form(form: multipart.Form) -> Text {
  // A sheet that's sent without a file name arrives as a text field. Ignoring it would lose it.
  [("exam", exam_name)] = form.fields.all else fail error.bad_request(
    "Send the exam's name in one text field, exam, and each sheet as a file."
  )

  error.check(not form.files.is_empty(), "The batch has no files.")
  error.check(
    form.files.all(file => file.header.client_file_name.size <= max_file_name_bytes),
    "A file's name can have at most {max_file_name_bytes} bytes.",
  )

  exam_name
}

pub fn assess_all(exam_id: Str, exam: Exam, files: [multipart.UploadedFile]) -> Batch {
  claim result.exam_id == exam_id and result.exam == exam and result.uploads.size == files.size
  claim every i, file in files {
    spec (upload, name) = (result.uploads[i], file.header.client_file_name)
    upload.file_name == name
      and upload.id == sheet_id(exam_id, name, sha256.sha256(file.content))
      and upload.outcome.is_read_from(file.content, exam)
  }

  Batch { exam_id, exam, uploads: files.map(file => assess(exam_id, exam, file)) }
}

fn assess(exam_id: Str, exam: Exam, file: multipart.UploadedFile) -> Upload {
  file_name = file.header.client_file_name
  Upload {
    id: sheet_id(exam_id, file_name, sha256.sha256(file.content)),
    file_name,
    outcome: outcome.assess(exam, file.content),
  }
}
