// Has several teachers each send full batches at the same time, and checks that all are saved.
import exec
import multipart
import tasks
import ./built { Created, new_teacher, send, start }

const batches_each = 2
const batch_size = 999

const quiz = `
  {"name":"Quiz","options":2,"versions":[
    {"name":"red","questions":[{"correct":"A"}]},
    {"name":"blue","questions":[{"correct":"B"}]}]}
  `

fn batch(number: Int) -> multipart.EncodedForm {
  files = List.filled_by(batch_size, i => "student: {number * batch_size + i}\n10\n")
  var parts: List<multipart.Part> = [:field("exam", "Quiz")]
  for file in files { parts.push(:file("sheet", "scan.txt", "text/plain", file)) }
  multipart.encode(parts)
}

fn main() {
  server = start()
  teachers = ["ann", "bo", "cy"].map(name => new_teacher(name))
  _ = tasks.map_index(teachers.size, at => {
    (api, course) = teachers[at]
    exam = api.post_json<Created>("/courses/{course}/exams", quiz).id
    statuses = tasks.map_index(batches_each, number => send(api, course, batch(number)))
    if statuses.any(status => status != 200) { panic("a teacher's batches got {statuses}") }

    grades = api.get("/courses/{course}/exams/{exam}/grades.csv").body.utf8_lossy()
    if grades.count(",graded,red,1.00,") != batches_each * batch_size { panic("sheets are lost") }
  })

  _ = exec.stop(server, :kill, 0s)
}
