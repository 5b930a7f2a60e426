// The rule on who may add sheets is the one about access that isn't proved, and state.tests can't
// make a real scanner key. So this runs a server with a route that forgets to check its caller.
import settings
import sha256
import server/attachments
import server/http { SignedIn }
import server/members
import server/private_rows { Private }
import server/rules
import server/saved_state
import server/scenarios
import server/verbs { Verbs }
import ./accounts
import ./courses
import ./exams
import ./helpers { add_course, add_quiz, new_scanner, sign_up }
import ./join_code { JoinCode }
import ./scan { Unreadable }
import ./scanners
import ./state { Sheet, database, sheet_id }

with scenarios

fn add_empty_sheet(caller: SignedIn<Text>, course: Str, exam_id: Str) {
  (by, folder) = (rules.caller(caller), database.upload_folder())
  attachments.create_many(by, course, folder, ["".bytes], database, (state, tx, files) => {
    sheet = Sheet {
      file_name: "a.txt",
      file: files[0],
      uploaded_at: tx.now,
      outcome: :unreadable(Unreadable { problem: :no_student }),
    }

    id = sheet_id(exam_id, "a.txt", sha256.sha256(""))
    state.sheets.put((course, exam_id, id), Private(course, sheet))
  })
}

fn add_routes(edit router: http.Router<Text>) {
  accounts.add_routes(edit router)
  courses.add_routes(edit router)
  exams.add_routes(edit router)
  scanners.add_routes(edit router)
  router.with(http.Options { caller_kinds: ["team_key"] }, group => {
    group.write("POST /courses/:course/exams/:exam_id/careless", add_empty_sheet)
  })
}

fn main() {
  with settings.Given = settings.give(JoinCode.open), saved_state.Store = database.open() {
    http.serve(
      "127.0.0.1",
      scenarios.port,
      http.Config {},
      request => members.identify_caller(request, database.members()),
      http.coded_errors,
      add_routes,
      store: database.upkeep(),
    )
  }
}

test "the store refuses another course's scanner, even if a route lets it in" {
  scenarios.run(main, () => {
    ann = sign_up("ann")
    (course, other_course) = (add_course(ann), add_course(ann))
    path = "{add_quiz(ann, course)}/careless"
    (own, other) = (new_scanner(ann, course).0, new_scanner(ann, other_course).0)

    since = scenarios.checkpoint()
    expect other.post(path, "").status() == 500
    expect since.was_logged("only a course's uploaders can add sheets")
    expect own.post(path, "").status() == 204
  })
}
