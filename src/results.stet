// The routes by which a teacher looks at an exam's sheets, and reviews those that are held.
import error
import format
import json { Json }
import server/attachments
import server/http { Request, Response, SignedIn }
import server/private_rows { Private }
import server/verbs { Verbs }
import ./access
import ./bubbles
import ./exam { Exam }
import ./outcome { Status }
import ./question { Points }
import ./state { Sheet, State, database }

pub fn add_routes(edit router: http.Router<Text>) {
  router.read("GET /courses/:course/exams/:exam_id/sheets", list)
  router.read("GET /courses/:course/exams/:exam_id/review", review)
  router.read("GET /courses/:course/exams/:exam_id/sheets/:id", show)
  router.stream("GET /courses/:course/exams/:exam_id/sheets/:id/file", download)
  router.write("PUT /courses/:course/exams/:exam_id/sheets/:id/version", settle)
  router.write("DELETE /courses/:course/exams/:exam_id/sheets/:id", delete)
}

// A graded or settled sheet has a version and a total, an ambiguous one has the versions that tie,
// and an unreadable one has a problem.
pub data SheetView is Json {
  id: Text,
  file_name: Text,
  uploaded_at: Moment,
  student: Text?,
  status: Status,
  version: Text?,
  total: Points?,
  tied: List<Text>?,
  problem: Text?,
}

pub fn view(exam: Exam, id: Str, sheet: Sheet) -> SheetView {
  Sheet { file_name, uploaded_at, outcome, .. } = sheet
  grade = outcome.grade()
  SheetView {
    id,
    file_name,
    uploaded_at,
    student: outcome.student(),
    status: outcome.status(),
    version: grade.map(it => exam.versions[it.version].name),
    total: grade?.total,
    tied: if outcome is :ambiguous(_, tied) {
      tied.map(at => exam.versions[at].name)
    } else {
      none
    },
    problem: outcome.problem(),
  }
}

type PageSize = Int where 1 <= it <= 1_000
data Wanted is http.Query { from: Text = "", limit: PageSize = 200 }

data SheetPage is Json { sheets: List<SheetView>, next: Text? }

fn list(
  caller: SignedIn<Text>,
  request: Request,
  course: Str,
  exam_id: Str,
  wanted: Wanted,
) -> SheetPage {
  database.read(
    request,
    state => page_of(state, caller.id, course, exam_id, wanted, only_held: false),
  )
}

fn review(
  caller: SignedIn<Text>,
  request: Request,
  course: Str,
  exam_id: Str,
  wanted: Wanted,
) -> SheetPage {
  database.read(
    request,
    state => page_of(state, caller.id, course, exam_id, wanted, only_held: true),
  )
}

fn page_of(
  state: State,
  user_id: Str,
  course: Str,
  exam_id: Str,
  wanted: Wanted,
  only_held: Bool,
) -> SheetPage {
  teacher = access.teacher(state, user_id, course)
  exam = teacher.exam(state, exam_id)
  rows = state.sheets.all().under((course, exam_id))
  page = rows.page(wanted.from, wanted.limit, ((_, _, id), stored) => {
    sheet = teacher.open(stored)
    if only_held and sheet.outcome.grade() is not none { return none }
    view(exam, id, sheet)
  })

  SheetPage { sheets: page.items, next: page.next }
}

// `marks` has the letters that were marked on each question, and `credits` has what those earned.
data SheetDetail is Json {
  sheet: format.Flat<SheetView>,
  marks: List<Text>?,
  credits: List<Points>?,
}

fn detail(exam: Exam, id: Str, sheet: Sheet) -> SheetDetail {
  var shown = SheetDetail { sheet: format.Flat(view(exam, id, sheet)), marks: none, credits: none }
  scan = sheet.outcome.scan() else return shown
  shown.marks = scan.marks.map(row => bubbles.to_letters(row))
  shown.credits =
    sheet.outcome.grade().map(grade => exam.versions[grade.version].credits(scan.marks))
  shown
}

fn show(
  caller: SignedIn<Text>,
  request: Request,
  course: Str,
  exam_id: Str,
  id: Str,
) -> SheetDetail {
  database.read(request, state => {
    teacher = access.teacher(state, caller.id, course)
    detail(teacher.exam(state, exam_id), id, teacher.sheet(state, exam_id, id))
  })
}

fn download(
  caller: SignedIn<Text>,
  edit out: http.Stream,
  request: Request,
  course: Str,
  exam_id: Str,
  id: Str,
) {
  sheet = database.read(
    request,
    state => access.teacher(state, caller.id, course).sheet(state, exam_id, id),
  )
  media_type = "application/octet-stream"
  attachments.send(
    request,
    database.upload_folder(),
    sheet.file,
    media_type,
    sheet.file_name,
    edit out,
  )
}

data Choice is Json { version: Text }

fn settle(
  caller: SignedIn<Text>,
  request: Request,
  course: Str,
  exam_id: Str,
  id: Str,
  choice: Choice,
) -> Response {
  database.write(request, caller, (state, tx) => {
    teacher = access.teacher(state, tx.user_id, course)
    exam = teacher.exam(state, exam_id)
    var sheet = teacher.sheet(state, exam_id, id)
    named = exam.versions.find_where(version => version.name == choice.version)
    at = error.check_field("version", named, "must name one of the exam's versions")
    sheet.outcome = sheet.outcome.settled_as(exam, at)
      else fail error.conflict("An unreadable sheet can't be settled.", code: "unreadable")

    state.sheets.put((course, exam_id, id), Private(course, sheet))
    http.json_of(200, detail(exam, id, sheet))
  })
}

fn delete(
  caller: SignedIn<Text>,
  request: Request,
  course: Str,
  exam_id: Str,
  id: Str,
) -> Response {
  database.write(request, caller, (state, tx) => {
    _ = access.teacher(state, tx.user_id, course).sheet(state, exam_id, id)
    state.sheets.remove((course, exam_id, id))
    http.empty(204)
  })
}
