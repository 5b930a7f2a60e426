// An exam's grades as a spreadsheet.
import csv
import server/http { Request, Response, SignedIn }
import server/sheets
import server/verbs { Verbs }
import ./access
import ./question { Points }
import ./results { SheetView }
import ./state { database }

pub fn add_routes(edit router: http.Router<Text>) {
  router.read("GET /courses/:course/exams/:exam_id/grades.csv", download)
}

fn download(caller: SignedIn<Text>, request: Request, course: Str, exam_id: Str) -> Response {
  database.read(request, state => {
    teacher = access.teacher(state, caller.id, course)
    exam = teacher.exam(state, exam_id)
    var views = List<SheetView>()
    for row in state.sheets.all().under((course, exam_id)) {
      views.push(results.view(exam, row.key().2, teacher.open(row.value())))
    }

    sheets.download("{exam.name} grades.csv", spreadsheet(views, exam.maximum))
  })
}

// What the spreadsheet is sorted by. Sheets that are alike in this stay in order of id.
pub fn row_order(view: SheetView) -> (Str, Str) { (view.student else "", view.file_name[..]) }

// A held sheet has a row too, so that its student isn't overlooked. Its total is empty, and not 0.
fn spreadsheet(take views: List<SheetView>, maximum: Points) -> csv.Writer {
  views.sort_by(view => row_order(view))
  var sheet_counts = Map<Text, Int>()
  for view in views {
    if view.student is some(student) { sheet_counts.increment(student) }
  }

  var writer =
    csv.Writer.for_people(',', [:words, :words, :words, :general, :general, :words, :words])
  writer.write_row(["student", "status", "version", "total", "maximum", "file", "note"])
  for view in views {
    sheet_count = if view.student is some(student) { sheet_counts[student] } else { 1 }
    writer.write_row([
      view.student else "",
      view.status.name,
      view.version else "",
      view.total?.text() else "",
      maximum.text(),
      view.file_name,
      note(view, sheet_count),
    ])
  }

  writer
}

// What the teacher should look into.
fn note(view: SheetView, sheet_count: Int) -> Text {
  var notes = List<Text>()
  if view.tied is some(tied) { notes.push("tie between {tied.join(" and ")}") }
  if view.problem is some(problem) { notes.push(problem) }
  if sheet_count > 1 { notes.push("this student has {sheet_count} sheets") }
  notes.join("; ")
}
