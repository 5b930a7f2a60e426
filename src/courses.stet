// The routes for courses. A course holds a teacher's exams.
import json { Json }
import server/http { Created, Request, Response, SignedIn }
import server/verbs { Verbs }
import ./state { Course, CourseName, database }

pub fn add_routes(edit router: http.Router<Text>) { router.write("POST /courses", create) }

data NewCourse is Json { name: CourseName }
data CourseView is Json { id: Text, name: Text }

fn create(caller: SignedIn<Text>, request: Request, new: NewCourse) -> Response {
  database.write(request, caller, (state, tx) => {
    id = tx.new_id()
    state.courses.insert(id, Course { name: new.name, teacher: tx.user_id })
    Created(CourseView { id, name: new.name }).respond()
  })
}
