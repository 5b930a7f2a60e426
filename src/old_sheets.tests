// Earlier releases read some files differently, and the sheets that they saved stay as they are.
// So this runs the real routes beside one that saves a sheet as those releases did.
import settings
import sha256
import server/attachments
import server/http { SignedIn }
import server/members
import server/private_rows { Private }
import server/rules
import server/saved_state
import server/scenarios { TestClient }
import server/verbs { Verbs }
import ./accounts
import ./batches
import ./corrections
import ./courses
import ./exams
import ./helpers { add_course, add_ten_point_quiz, blue_four, new_scanner, sign_up, upload }
import ./join_code { JoinCode }
import ./outcome { Grade, Outcome }
import ./results
import ./scan { Scan, Unreadable }
import ./scanners
import ./state { Sheet, database, sheet_id }

with scenarios

// A file's contents, and what an earlier release made of them.
fn old_sheet(name: Str) -> (Text, Outcome) {
  match name {
    "bo" => (
      "\n  \nstudent: bo\n{blue_four}".replace("\n", "\r\n"),
      :unreadable(Unreadable { problem: :no_student }),
    )
    "nobody" => (
      "student: \u{a0}\n{blue_four}",
      :graded(Scan { student: "\u{a0}", marks: [2, 8, 2, 2] }, Grade { version: 1, total: 4 }),
    )
    else => panic("there's no such sheet")
  }
}

fn save_old_sheet(caller: SignedIn<Text>, course: Str, exam_id: Str, name: Str) -> http.Response {
  (content, outcome) = old_sheet(name)
  (by, folder) = (rules.caller(caller), database.upload_folder())
  id = sheet_id(exam_id, name, sha256.sha256(content))
  attachments.create_many(by, caller.id, folder, [content.bytes], database, (state, tx, files) => {
    sheet = Sheet { file_name: name, file: files[0], uploaded_at: tx.now, outcome }
    state.sheets.put((course, exam_id, id), Private(course, sheet))
  })

  http.text(200, id)
}

fn add_routes(edit router: http.Router<Text>) {
  accounts.add_routes(edit router)
  courses.add_routes(edit router)
  exams.add_routes(edit router)
  corrections.add_routes(edit router)
  batches.add_routes(edit router)
  results.add_routes(edit router)
  scanners.add_routes(edit router)
  router.write("POST /courses/:course/exams/:exam_id/old/:name", save_old_sheet)
}

fn main() {
  with settings.Given = settings.give(JoinCode.open), saved_state.Store = database.open() {
    http.serve(
      "127.0.0.1",
      scenarios.port,
      http.Config {},
      request => members.identify_caller(request, database.members()),
      http.coded_errors,
      add_routes,
      store: database.upkeep(),
    )
  }
}

// Passes Ann, and the paths of her course, her quiz and its one sheet.
fn with_old_sheet(name: Str, scene: fn(TestClient, Str, Str, Str)) {
  scenarios.run(main, () => {
    ann = sign_up("ann")
    course = add_course(ann)
    quiz = add_ten_point_quiz(ann, course)
    scene(ann, course, quiz, "{quiz}/sheets/{ann.post("{quiz}/old/{name}", "").body}")
  })
}

test "a sheet that was held for a blank first line stays held until it's deleted" {
  with_old_sheet("bo", (ann, course, quiz, path) => {
    for bonus in [1, 0] {
      expect ann.put("{quiz}/keys", "\{\"bonus\":{bonus}}").json_at("changes") == "[]"
      expect ann.get(path).text_at("status") == "unreadable"
    }

    files: List<(Text, Text)> = [("bo", old_sheet("bo").0)]
    for sender in [ann, new_scanner(ann, course).0] {
      again = upload(sender, course, files)
      expect again.json_at("sheets.0.is_repeat") == "true"
      expect again.text_at("sheets.0.problem") == "the file doesn't begin with the student's id"
    }

    expect ann.delete(path).status() == 204
    afresh = upload(ann, course, files)
    expect afresh.json_at("sheets.0.is_repeat") == "false" and not afresh.contains("problem")
    expect ann.get(path).text_at("version") == "blue" and ann.get(path).json_at("total") == "4.00"
  })
}

test "a sheet that was graded with white space in its id keeps its student and its grade" {
  with_old_sheet("nobody", (ann, course, quiz, path) => {
    again = upload(ann, course, [("nobody", old_sheet("nobody").0)])
    expect again.json_at("sheets.0.is_repeat") == "true" and not again.contains("problem")

    expect ann.put("{quiz}/keys", `{"bonus":1}`).status() == 200
    expect ann.get(path).text_at("student") == "\u{a0}" and ann.get(path).json_at("total") == "5.00"
  })
}
