// The route by which a teacher corrects an exam's keys or its bonus. Those and every grade that
// follows from them are saved in one change.
import error
import json { Json }
import server/http { Request, Response, SignedIn }
import server/private_rows { Private }
import server/saved_state
import server/verbs { Verbs }
import ./access { Teacher }
import ./exam { Bonus, Exam }
import ./exam_form { VersionForms }
import ./grades
import ./question { Points }
import ./results { SheetView, view }
import ./state { Sheet, State, database }

pub fn add_routes(edit router: http.Router<Text>) {
  options = http.Options {
    max_body: exam_form.max_body,

    // Regrading 10,000 sheets takes seconds. A request may use 40 times `cpu` in all, so this lets
    // it compute for the whole of its time limit.
    time_limit: 120s,
    cpu: 3s,

    // The reply can run to hundreds of megabytes, if they all tie between versions with long names.
    memory: 2 << 30,
  }

  router.with(options, group => {
    group.write("PUT /courses/:course/exams/:exam_id/keys", correct)
  })
}

// The exam keeps whichever of `versions` and `bonus` is left out. A null is refused, since it could
// be meant either to keep a bonus or to remove it.
data Correction { versions: VersionForms?, bonus: Bonus?, preview: Bool = false }
Correction is Json { null_is_none = false }

data Change is Json { before: SheetView, after: SheetView }
data Report is Json { maximum: Points, changes: List<Change> }

fn correct(
  caller: SignedIn<Text>,
  request: Request,
  course: Str,
  exam_id: Str,
  correction: Correction,
) -> Response {
  claim if correction.preview { saved_state.Database.write never called }
  claim saved_state.Database.write.calls.size <= 1
  claim never uses saved_state.Database.change

  if correction.versions is none and correction.bonus is none {
    fail error.with_field(error.bad_request("is needed unless there's a bonus"), "versions")
  }

  if correction.preview {
    return database.read(request, state => {
      // A copy of the state shares its rows, so it's cheap.
      var scratch = copy state

      // allow(lost-edit): a preview isn't saved
      http.json_of(200, apply(edit scratch, caller.id, course, exam_id, correction))
    })
  }

  database.write(request, caller, (state, tx) => {
    http.json_of(200, apply(edit state, tx.user_id, course, exam_id, correction))
  })
}

// Corrects the exam, and regrades its sheets by it.
fn apply(
  edit state: State,
  user_id: Str,
  course: Str,
  exam_id: Str,
  correction: Correction,
) -> Report {
  claim if fails { identical(state, old state) }
  claim if succeeds { (old state).is_teacher(user_id, course) }
  claim identical(state.courses, (old state).courses)
  claim state.exams.differs_only_at((old state).exams, (course, exam_id))
  claim if succeeds {
    exam_in(old state, course, exam_id) is some(earlier)
      and exam_in(state, course, exam_id) is some(later)
      and exam_form.corrected(earlier, correction.versions, correction.bonus) returns asked_for
      and later == asked_for
      and later.has_layout_of(earlier)
      and result.maximum == later.maximum
      and are_sheets_regraded(old state, state, course, exam_id, later)
  }

  teacher = access.teacher(state, user_id, course)
  was = teacher.exam(state, exam_id)
  exam = exam_form.corrected(was, correction.versions, correction.bonus)
  state.exams.put((course, exam_id), Private(course, exam))
  var changes = regrade_sheets(edit state, teacher, exam_id, was, exam)
  changes.sort_by(change => grades.row_order(change.before))
  Report { maximum: exam.maximum, changes }
}

// Returns what changed, in order of id.
fn regrade_sheets(
  edit state: State,
  teacher: Teacher,
  exam_id: Str,
  was: Exam,
  exam: Exam,
) -> List<Change> {
  claim identical(state.courses, (old state).courses) and identical(state.exams, (old state).exams)
  claim are_sheets_regraded(old state, state, teacher.course_id(), exam_id, exam)

  course = teacher.course_id()
  keys = state.sheets.keys_in(:under((course, exam_id)))
  var changes = List<Change>()
  for done, key in keys {
    invariant every i in 0..done { is_row_regraded(old state, state, keys[i], exam) }
    invariant every other: (Text, Text, Text) {
      identical(state.sheets.row(other), (old state).sheets.row(other))
        or any i in 0..done { keys[i] == other }
    }

    sheet = teacher.open(state.sheets.get(key) else panic("its key was just listed"))
    regraded = Sheet { ..sheet, outcome: sheet.outcome.regraded(exam) }
    prove identical(state.sheets.row(key), (old state).sheets.row(key))
    if regraded.outcome == sheet.outcome { continue }

    changes.push(Change { before: view(was, key.2, sheet), after: view(exam, key.2, regraded) })
    state.sheets.put(key, Private(course, regraded))
    prove is_row_regraded(old state, state, key, exam)
  }

  changes
}

spec fn exam_in(state: State, course: Str, exam_id: Str) -> Exam? {
  (try state.exams.row((course, exam_id))).read(private_rows.read_as(course))
}

// Whether each of the exam's sheets is regraded, and no other row is added, changed or removed.
spec fn are_sheets_regraded(
  before: State,
  after: State,
  course: Str,
  exam_id: Str,
  exam: Exam,
) -> Bool {
  every key: (Text, Text, Text) {
    if key.0 == course and key.1 == exam_id and before.sheets.row(key) is not none {
      is_row_regraded(before, after, key, exam)
    } else {
      identical(after.sheets.row(key), before.sheets.row(key))
    }
  }
}

spec fn is_row_regraded(before: State, after: State, key: (Text, Text, Text), exam: Exam) -> Bool {
  spec reader = private_rows.read_as(key.0)
  before.sheets.row(key) is some(earlier)
    and after.sheets.row(key) is some(later)
    and earlier.read(reader) is some(was)
    and later.read(reader) is some(sheet)
    and was.is_same_upload(sheet)
    and sheet.outcome.settled_version() == was.outcome.settled_version()
    and sheet.outcome.is_right_for(exam)
}
