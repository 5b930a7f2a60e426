// Who may do what. Handlers look inside rows only through these functions, and don't test the
// caller themselves.
//
// A course's teacher may do anything in it. Their assistants may list its exams and upload sheets,
// and its scanner keys may only upload.
import error
import server/api_keys
import server/http { SignedIn }
import server/members { Members }
import server/private_rows { Private, Reader }
import ./exam { Exam }
import ./exam_form { Summary }
import ./outcome { Status }
import ./state { Course, Sheet, State }

// A course's teacher. The field is private, so that handlers can't read a row themselves.
pub check Teacher { reader: Reader }

// Someone else's course gets 404, as if it didn't exist.
pub fn teacher(state: State, user_id: Str, course: Str) -> Teacher {
  claim succeeds == (state.courses.row(course) is some(row) and row.teacher == user_id)
  claim if succeeds { result.reader.owner == course }

  if not state.is_teacher(user_id, course) {
    if state.is_assistant(user_id, course) {
      fail error.forbidden("Only the course's teacher can do that.")
    }

    fail error.not_found()
  }

  Teacher { reader: private_rows.read_as(course) }
}

pub fn Teacher.open<T: Copy>(self, stored: Private<T>) -> T { open(@reader, stored) }

pub fn Teacher.course_id(self) -> Str { @reader.owner }

pub fn Teacher.course(self, state: State) -> Course {
  error.found(state.courses.get(@reader.owner))
}

pub fn Teacher.exam(self, state: State, id: Str) -> Exam {
  @open(error.found(state.exams.get((@reader.owner, id))))
}

pub fn Teacher.sheet(self, state: State, exam_id: Str, id: Str) -> Sheet {
  @open(error.found(state.sheets.get((@reader.owner, exam_id, id))))
}

// Someone who may add sheets to a course. The files count against `teacher`'s quota.
pub check Uploader { reader: Reader, pub readonly is_teacher: Bool, pub teacher: Text }

pub fn uploader(state: State, everyone: Members, caller: SignedIn<Text>, course: Str) -> Uploader {
  claim succeeds
    == (state.courses.row(course) is some(row)
      and (row.teacher == caller.id
        or row.assistants.has(caller.id)
        or api_keys.team_of(everyone, caller) == course))
  claim if succeeds { result.reader.owner == course }
  claim if succeeds {
    result.is_teacher == (state.courses.row(course)?.teacher == caller.id)
  }

  found = error.found(state.courses.get(course))
  is_teacher = state.is_teacher(caller.id, course)
  is_scanner = api_keys.team_of(everyone, caller) == course
  if not (is_teacher or is_scanner or state.is_assistant(caller.id, course)) {
    fail error.not_found()
  }

  Uploader { reader: private_rows.read_as(course), is_teacher, teacher: found.teacher }
}

pub fn Uploader.course(self) -> Str { @reader.owner }

pub fn Uploader.exam_summaries(self, state: State) -> List<Summary> {
  state.exams.all()
    .under(@reader.owner)
    .map(row => row.read(stored => exam_form.summary(row.key().1, open(@reader, stored))))
}

// Returns the exam's id too. The exam has the keys, so grade with it and don't show it.
pub fn Uploader.exam_named(self, state: State, name: Str) -> (Text, Exam) {
  ((_, id), stored) =
    state.exams.find(it => it.name, (@reader.owner, name)) else fail no_such_exam()
  (id, open(@reader, stored))
}

// Whether the course still has an exam that `exam_named` returned.
pub fn Uploader.has_exam(self, state: State, id: Str, exam: Exam) -> Bool {
  state.exams.get((@reader.owner, id)) is some(stored) and stored.read(@reader) == exam
}

// Only the teacher is told. Anyone else could work out the answers, by seeing which made-up sheets
// tie.
pub fn Uploader.status(self, stored: Private<Sheet>) -> Status? {
  if @is_teacher { open(@reader, stored).outcome.status() } else { none }
}

// Any uploader is told what was wrong with a sheet's file, so that they can scan it again.
pub fn Uploader.problem(self, stored: Private<Sheet>) -> Text? {
  open(@reader, stored).outcome.problem()
}

pub fn no_such_exam() -> error.Error {
  error.new(404, "The course has no exam with that name.", code: "no_such_exam")
}

// A row is only ever found under its own course's key, so it's a bug if it belongs to another.
fn open<T: Copy>(reader: Reader, stored: Private<T>) -> read T {
  stored.read(reader) else panic("a row belongs to the course in its key")
}
