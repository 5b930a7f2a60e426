// The route that takes a batch of sheet files. A batch is saved whole or not at all.
import error
import json { Json }
import multipart
import sha256
import server/attachments
import server/http { Request, SignedIn }
import server/private_rows { Private }
import server/rules
import server/verbs { Verbs }
import ./access
import ./exam { Exam }
import ./outcome { Outcome, Status }
import ./state { Sheet, State, database, sheet_id }

const max_file_name_bytes = 255

pub fn add_routes(edit router: http.Router<Text>) {
  // A scanner's key is a team key, whose team is its course. No other route accepts one.
  options = http.Options { max_body: 16 << 20, time_limit: 120s, caller_kinds: ["_", "team_key"] }
  router.with(options, group => { group.write("POST /courses/:course/batches", submit) })
}

// A file that has been assessed, and is ready to be saved.
data Upload { id: Text, file_name: Text, outcome: Outcome }

// It has no version or score, since only the teacher may see those.
data Receipt is Json { id: Text, file_name: Text, status: Status?, problem: Text?, is_repeat: Bool }
data BatchReceipt is Json { exam_id: Text, sheets: List<Receipt> }

fn submit(caller: SignedIn<Text>, request: Request, course: Str, body: http.Body) -> BatchReceipt {
  // A large batch takes long enough to parse that it would hold up other requests.
  content_type = request.header("content-type")
  form = request.compute(() => multipart.read_with_files(content_type, body.bytes))
  exam_name = check_form(form)
  everyone = database.members()
  (teacher, exam_id, exam) = database.read(request, state => {
    uploader = access.uploader(state, everyone, caller, course)
    (id, found) = uploader.exam_named(state, exam_name)
    (uploader.teacher, id, found)
  })

  // This is done before the change, so that other writers don't wait for it.
  uploads = request.compute(() => form.files.map(file => assess(exam_id, exam, file)))

  contents = form.files.map(file => file.content[..])
  (by, folder) = (rules.caller(caller), database.upload_folder())
  attachments.create_many(by, teacher, folder, contents, database, (state, tx, files) => {
    // The caller may have lost access since the read, or the exam may have been deleted.
    uploader = access.uploader(state, tx.members, caller, course)
    if not state.exams.has((course, exam_id)) { fail access.no_such_exam() }

    repeats = record(edit state, course, exam_id, uploads, files, tx.now)
    var receipts = List<Receipt>()
    for i, upload in uploads {
      saved = state.sheets.get((course, exam_id, upload.id)) else panic("it's been recorded")
      receipts.push(Receipt {
        id: upload.id,
        file_name: upload.file_name,
        status: uploader.status(saved),
        problem: upload.outcome.problem(),
        is_repeat: repeats[i],
      })
    }

    BatchReceipt { exam_id, sheets: receipts }
  })
}

// Saves a sheet for each upload that doesn't have one yet. Returns which of them already did.
fn record(
  edit state: State,
  course: Str,
  exam_id: Str,
  uploads: [Upload],
  files: [attachments.File],
  now: Moment,
) -> List<Bool> {
  require files.size == uploads.size
  claim every upload in uploads { state.sheets.row((course, exam_id, upload.id)) is not none }
  claim every key: (Text, Text, Text) {
    if (old state).sheets.row(key) is not none {
      identical(state.sheets.row(key), (old state).sheets.row(key))
    }
  }

  // An upload is a repeat just if its id was saved before, or came earlier in this batch.
  claim result.size == uploads.size and every i, upload in uploads {
    result[i]
      == ((old state).sheets.row((course, exam_id, upload.id)) is not none
        or any j in 0..i { uploads[j].id == upload.id })
  }

  // Any other has a row with its own name, file and outcome.
  claim every i, upload in uploads {
    result[i]
      or state.sheets.row((course, exam_id, upload.id)) == Private(course, Sheet {
        file_name: upload.file_name,
        file: files[i],
        uploaded_at: now,
        outcome: upload.outcome,
      })
  }

  // No other row is added.
  claim every key: (Text, Text, Text) {
    if (old state).sheets.row(key) is none and state.sheets.row(key) is not none {
      key.0 == course and key.1 == exam_id and any upload in uploads { upload.id == key.2 }
    }
  }

  var repeats = List<Bool>()
  for i, upload in uploads {
    is_repeat = state.sheets.has((course, exam_id, upload.id))
    repeats.push(is_repeat)
    if is_repeat { continue }

    Upload { id, file_name, outcome } = upload
    sheet = Sheet { file_name, file: files[i], uploaded_at: now, outcome }
    state.sheets.insert((course, exam_id, id), Private(course, sheet))
  }

  repeats
}

// Returns the exam's name.
fn check_form(form: multipart.Form) -> Text {
  // A sheet that's sent without a file name arrives as a text field. Ignoring it would lose it.
  [("exam", exam_name)] = form.fields.all else fail error.bad_request(
    "Send the exam's name in one text field, exam, and each sheet as a file."
  )

  error.check(not form.files.is_empty(), "The batch has no files.")
  error.check(
    form.files.all(file => file.header.client_file_name.size <= max_file_name_bytes),
    "A file's name can have at most {max_file_name_bytes} bytes.",
  )

  exam_name
}

fn assess(exam_id: Str, exam: Exam, file: multipart.UploadedFile) -> Upload {
  claim result.file_name == file.header.client_file_name
  claim result.id == sheet_id(exam_id, file.header.client_file_name, sha256.sha256(file.content))
  claim result.outcome.is_read_from(file.content, exam) and result.outcome.is_right_for(exam)

  file_name = file.header.client_file_name
  Upload {
    id: sheet_id(exam_id, file_name, sha256.sha256(file.content)),
    file_name,
    outcome: outcome.assess(exam, file.content),
  }
}
