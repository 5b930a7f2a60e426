// Sends more batches at once than README.md says can be in progress. Those that fit are saved, and
// each of the others is saved whole or refused.
import csv
import exec
import tasks
import web
import ./built { Created, batch, new_teacher, quiz, start }

const max_in_progress = 650  // This is README.md's limit, for the open files that `start` allows.
const batch_count = 300
const batch_size = 30

data Row is csv.Csv { student: Int }

// Returns how many of the teacher's batches were accepted.
fn send_at_once(api: web.Client, course: Str) -> Int {
  exam = api.post_json<Created>("/courses/{course}/exams", quiz).id

  // There's no status if the server closed the connection.
  statuses = tasks.map_index(batch_count, number => {
    form = batch(number, batch_size)
    call = web.Request { method: "POST", body: :bytes(form.content_type, form.body), timeout: 180s }
    api.send("/courses/{course}/batches", call).status()
  })

  grades = api.get("/courses/{course}/exams/{exam}/grades.csv").body.utf8_lossy()
  var saved = List.filled(batch_count, 0)
  for row in csv.decode<Row>(grades, ',') { saved[row.student / batch_size] += 1 }
  for number, status in statuses {
    is_right = match status {
      some(200) => saved[number] == batch_size
      some(503) | none => saved[number] == 0
      else => false
    }

    if not is_right {
      panic("a batch got {status else 0}, and has {saved[number]} sheets")
    }
  }

  statuses.count(status => status == 200)
}

fn main() {
  server = start()
  teachers = List.filled_by(6, i => new_teacher("teacher{i}"))
  accepted = tasks.map(teachers, ((api, course)) => send_at_once(api, course)).sum()
  if accepted < max_in_progress { panic("only {accepted} batches were accepted") }

  _ = exec.stop(server, :kill, 0s)
}
