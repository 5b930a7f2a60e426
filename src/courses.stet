// The routes for courses and their assistants. A course holds a teacher's exams.
import error
import json { Json }
import server/http { Created, Request, Response, SignedIn }
import server/verbs { Verbs }
import ./access
import ./exam { Name }
import ./state { Course, database }

pub fn add_routes(edit router: http.Router<Text>) {
  router.write("POST /courses", create)
  router.read("GET /courses", list)
  router.read("GET /courses/:course/assistants", list_assistants)
  router.write("PUT /courses/:course/assistants/:member", add_assistant)
  router.write("DELETE /courses/:course/assistants/:member", remove_assistant)
}

data NewCourse is Json { name: Name }
type Role = teacher | assistant
data CourseView is Json { id: Text, name: Text, role: Role }

fn create(caller: SignedIn<Text>, request: Request, new: NewCourse) -> Response {
  database.write(request, caller, (state, tx) => {
    id = tx.new_id()
    state.courses.insert(id, Course { name: new.name, teacher: tx.user_id })
    Created(CourseView { id, name: new.name, role: :teacher }).respond()
  })
}

data CourseList is Json { courses: List<CourseView> }

fn list(caller: SignedIn<Text>, request: Request) -> CourseList {
  database.read(request, state => {
    taught = state.courses.all_with_key(it => it.teacher, caller.id).to_list()
    assisted = state.courses.all_with_key(it => it.assistant, caller.id).to_list()
    CourseList { courses: views(taught, :teacher) + views(assisted, :assistant) }
  })
}

fn views(courses: [(Text, Course)], role: Role) -> List<CourseView> {
  courses.map(((id, course)) => CourseView { id, name: course.name, role })
}

// It has ids and not names, or a teacher could look up anyone's name by adding them.
data AssistantList is Json { assistants: List<Text> }

fn list_assistants(caller: SignedIn<Text>, request: Request, course: Str) -> AssistantList {
  database.read(request, state => {
    AssistantList { assistants: access.teacher(state, caller.id, course).course(state).assistants }
  })
}

// An assistant is added by id, since anyone could have signed up with their name.
fn add_assistant(caller: SignedIn<Text>, request: Request, course: Str, member: Str) -> Response {
  database.write(request, caller, (state, tx) => {
    var changed = access.teacher(state, tx.user_id, course).course(state)
    if tx.members.get(member) is none { fail error.not_found("No member has that id.") }
    if member == changed.teacher {
      fail error.conflict("The teacher can't be their own assistant.")
    }

    changed.assistants.push_unique(member)
    state.courses.put(course, changed)
    http.empty(204)
  })
}

fn remove_assistant(
  caller: SignedIn<Text>,
  request: Request,
  course: Str,
  member: Str,
) -> Response {
  database.write(request, caller, (state, tx) => {
    var changed = access.teacher(state, tx.user_id, course).course(state)
    _ = changed.assistants.remove(error.found(changed.assistants.find(member)))
    state.courses.put(course, changed)
    http.empty(204)
  })
}
