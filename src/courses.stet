// The routes for courses. A course holds a teacher's exams.
import json { Json }
import server/http { Created, Request, Response, SignedIn }
import server/verbs { Verbs }
import ./exam { Name }
import ./state { Course, database }

pub fn add_routes(edit router: http.Router<Text>) {
  router.write("POST /courses", create)
  router.read("GET /courses", list)
}

data NewCourse is Json { name: Name }
data CourseView is Json { id: Text, name: Text }

fn create(caller: SignedIn<Text>, request: Request, new: NewCourse) -> Response {
  database.write(request, caller, (state, tx) => {
    id = tx.new_id()
    state.courses.insert(id, Course { name: new.name, teacher: tx.user_id })
    Created(CourseView { id, name: new.name }).respond()
  })
}

data CourseList is Json { courses: List<CourseView> }

fn list(caller: SignedIn<Text>, request: Request) -> CourseList {
  database.read(request, state => {
    taught = state.courses.all_with_key(it => it.teacher, caller.id).to_list()
    CourseList { courses: taught.map(((id, course)) => CourseView { id, name: course.name }) }
  })
}
