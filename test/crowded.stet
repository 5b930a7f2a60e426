// Has several teachers send batches at the same time, and checks that all are saved.
import exec
import multipart
import tasks
import web
import ./built { Created, new_teacher, send, start }

const quiz = `
  {"name":"Quiz","options":2,"versions":[
    {"name":"red","questions":[{"correct":"A"}]},
    {"name":"blue","questions":[{"correct":"B"}]}]}
  `

fn batch(number: Int, size: Size) -> multipart.EncodedForm {
  files = List.filled_by(size, i => "student: {number * size + i}\n10\n")
  var parts: List<multipart.Part> = [:field("exam", "Quiz")]
  for file in files { parts.push(:file("sheet", "scan.txt", "text/plain", file)) }
  multipart.encode(parts)
}

fn send_at_once(api: web.Client, course: Str, batch_count: Size, batch_size: Size) {
  exam = api.post_json<Created>("/courses/{course}/exams", quiz).id
  statuses = tasks.map_index(batch_count, number => send(api, course, batch(number, batch_size)))
  if statuses.any(status => status != 200) { panic("a teacher's batches got {statuses}") }

  grades = api.get("/courses/{course}/exams/{exam}/grades.csv").body.utf8_lossy()
  if grades.count(",graded,red,1.00,") != batch_count * batch_size { panic("sheets are lost") }
  _ = api.request("/courses/{course}/exams/{exam}", web.Request { method: "DELETE" })
}

fn main() {
  server = start()
  teachers = ["ann", "bo", "cy"].map(name => new_teacher(name))
  for (batch_count, batch_size) in [(200, 5), (2, 999)] {
    _ = tasks.map(teachers, ((api, course)) => send_at_once(api, course, batch_count, batch_size))
  }

  _ = exec.stop(server, :kill, 0s)
}
