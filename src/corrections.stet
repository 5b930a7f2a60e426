// The route by which a teacher corrects an exam's keys. The keys and every grade that follows from
// them are saved in one change.
import json { Json }
import server/http { Request, Response, SignedIn }
import server/private_rows { Private }
import server/verbs { Verbs }
import ./access
import ./exam_form { VersionForms }
import ./grades
import ./question { Points }
import ./results { SheetView, view }
import ./state { Sheet, State, database }

pub fn add_routes(edit router: http.Router<Text>) {
  options = http.Options {
    max_body: exam_form.max_body,

    // Regrading 10,000 sheets takes seconds. A request may use 40 times `cpu` in all, so this lets
    // it compute for the whole of its time limit.
    time_limit: 120s,
    cpu: 3s,

    // The reply can run to hundreds of megabytes, if they all tie between versions with long names.
    memory: 2 << 30,
  }

  router.with(options, group => {
    group.write("PUT /courses/:course/exams/:exam_id/keys", correct)
  })
}

data Correction is Json { versions: VersionForms, preview: Bool = false }

data Change is Json { before: SheetView, after: SheetView }
data Report is Json { maximum: Points, changes: List<Change> }

fn correct(
  caller: SignedIn<Text>,
  request: Request,
  course: Str,
  exam_id: Str,
  correction: Correction,
) -> Response {
  Correction { versions, preview } = correction
  if preview {
    return database.read(request, state => {
      // A copy of the state shares its rows, so it's cheap.
      var scratch = copy state

      // allow(lost-edit): a preview isn't saved
      http.json_of(200, replace_keys(edit scratch, caller.id, course, exam_id, versions))
    })
  }

  database.write(request, caller, (state, tx) => {
    http.json_of(200, replace_keys(edit state, tx.user_id, course, exam_id, versions))
  })
}

// Replaces the exam's keys, and regrades its sheets by them.
fn replace_keys(
  edit state: State,
  user_id: Str,
  course: Str,
  exam_id: Str,
  versions: VersionForms,
) -> Report {
  teacher = access.teacher(state, user_id, course)
  was = teacher.exam(state, exam_id)
  exam = exam_form.corrected(was, versions)
  state.exams.put((course, exam_id), Private(course, exam))

  var changes = List<Change>()
  for key in state.sheets.keys_in(:under((course, exam_id))) {
    sheet = teacher.sheet(state, exam_id, key.2)
    regraded = Sheet { ..sheet, outcome: sheet.outcome.regraded(exam) }
    if regraded.outcome == sheet.outcome { continue }

    changes.push(Change { before: view(was, key.2, sheet), after: view(exam, key.2, regraded) })
    state.sheets.put(key, Private(course, regraded))
  }

  changes.sort_by(change => grades.row_order(change.before))
  Report { maximum: exam.maximum, changes }
}
