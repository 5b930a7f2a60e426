// Who may do what. Handlers look inside rows only through these functions, and don't test the
// caller themselves.
import error
import server/private_rows { Private, Reader }
import ./exam { Exam }
import ./state { State }

// A course's teacher. The field is private, so that handlers can't read a row themselves.
pub check Teacher { reader: Reader }

// Someone else's course gets 404, as if it didn't exist.
pub fn teacher(state: State, user_id: Str, course: Str) -> Teacher {
  claim succeeds == (state.courses.row(course) is some(row) and row.teacher == user_id)
  claim if succeeds { result.reader.owner == course }

  if not state.is_teacher(user_id, course) { fail error.not_found() }
  Teacher { reader: private_rows.read_as(course) }
}

// A row is only ever found under its own course's key, so it's a bug if it belongs to another.
pub fn Teacher.open<T: Copy>(self, stored: Private<T>) -> T {
  stored.read(@reader) else panic("a row belongs to the course in its key")
}

pub fn Teacher.exam(self, state: State, id: Str) -> Exam {
  @open(error.found(state.exams.get((@reader.owner, id))))
}
