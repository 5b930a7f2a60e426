// The routes for a course's exams. corrections.stet has the one that changes an exam's keys.
import error
import format
import json { Json }
import server/http { Created, Request, Response, SignedIn }
import server/private_rows { Private }
import server/verbs { Verbs }
import ./access
import ./exam { Bonus }
import ./exam_form { ExamForm, Summary, VersionForm, summary }
import ./state { database }

pub fn add_routes(edit router: http.Router<Text>) {
  router.with(http.Options { max_body: exam_form.max_body }, group => {
    group.write("POST /courses/:course/exams", create)
  })

  router.read("GET /courses/:course/exams", list)
  router.read("GET /courses/:course/exams/:exam_id", show)

  // Deleting an exam's 10,000 sheets can take longer than an ordinary change is allowed.
  router.with(http.Options { time_limit: 120s }, group => {
    group.write("DELETE /courses/:course/exams/:exam_id", delete)
  })
}

fn create(caller: SignedIn<Text>, request: Request, course: Str, form: ExamForm) -> Response {
  new = form.to_exam()
  database.write(request, caller, (state, tx) => {
    _ = access.teacher(state, tx.user_id, course)
    (id, stored) = (tx.new_id(), Private(course, new))
    if state.exams.has_conflict((course, id), stored) {
      fail error.conflict("The course already has an exam with that name.", code: "name_taken")
    }

    state.exams.insert((course, id), stored)
    Created(summary(id, new)).respond()
  })
}

data ExamList is Json { exams: List<Summary> }

fn list(caller: SignedIn<Text>, request: Request, course: Str) -> ExamList {
  everyone = database.members()
  database.read(request, state => {
    ExamList { exams: access.uploader(state, everyone, caller, course).exam_summaries(state) }
  })
}

data ExamWithKeys is Json {
  summary: format.Flat<Summary>,
  bonus: Bonus?,
  versions: List<VersionForm>,
}

fn show(caller: SignedIn<Text>, request: Request, course: Str, exam_id: Str) -> ExamWithKeys {
  database.read(request, state => {
    found = access.teacher(state, caller.id, course).exam(state, exam_id)
    ExamWithKeys {
      summary: format.Flat(summary(exam_id, found)),
      bonus: if found.bonus == 0 { none } else { found.bonus },
      versions: found.versions.map(version => exam_form.version_form(version)),
    }
  })
}

fn delete(caller: SignedIn<Text>, request: Request, course: Str, exam_id: Str) -> Response {
  database.write(request, caller, (state, tx) => {
    _ = access.teacher(state, tx.user_id, course).exam(state, exam_id)
    state.exams.remove((course, exam_id))
    _ = state.sheets.remove_range(:under((course, exam_id)))
    http.empty(204)
  })
}
