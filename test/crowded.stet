// Has several teachers send batches at the same time, and checks that all are saved.
import exec
import tasks
import web
import ./built { Created, batch, new_teacher, quiz, send, start }

fn send_at_once(api: web.Client, course: Str, batch_count: Size, batch_size: Size) {
  exam = api.post_json<Created>("/courses/{course}/exams", quiz).id
  statuses = tasks.map_index(batch_count, number => send(api, course, batch(number, batch_size)))
  if statuses.any(status => status != 200) { panic("a teacher's batches got {statuses}") }

  grades = api.get("/courses/{course}/exams/{exam}/grades.csv").body.utf8_lossy()
  if grades.count(",graded,red,1.00,") != batch_count * batch_size { panic("sheets are lost") }
  _ = api.request("/courses/{course}/exams/{exam}", web.Request { method: "DELETE" })
}

fn main() {
  server = start()
  teachers = ["ann", "bo", "cy"].map(name => new_teacher(name))
  for (batch_count, batch_size) in [(200, 5), (2, 999)] {
    _ = tasks.map(teachers, ((api, course)) => send_at_once(api, course, batch_count, batch_size))
  }

  _ = exec.stop(server, :kill, 0s)
}
