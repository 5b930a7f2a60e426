// Corrects the largest exam through the built server, with the longest keys, names and reply. One
// correction races a batch, and another is cut off by a kill. The last ones give and remove a
// bonus.
import csv
import exec
import json
import multipart
import tasks
import web
import ./built { Created, new_teacher, send, start }

const letters = "ABCDEFGHIJKLMNOPQRSTUVWXYZ"
const version_count = 26
const question_count = 500
const batch_size = 999
const sheet_count = 10_000
const max_reply = 256 << 20

// Every bubble of every sheet is filled, so the versions with the longest answers agree most.
table Keys     | short_versions: Int | status: Str | total: Str {
  all_tie      | 0                   | "ambiguous" | ""
  most_tie     | 1                   | "ambiguous" | ""
  last_is_best | 25                  | "graded"    | "480000.00"
}

fn all_letters_but(at: Int) -> Text { letters[..at % 26] + letters[at % 26 + 1..] }

fn question_json(version: Int, question: Int) -> Text {
  at = version + question
  also = [1, 2, 3].map(other => all_letters_but(at + other + question % 7 * 3))
  json.object().put("correct", all_letters_but(at)).put("points", 1_000).put("also", also).finish()
}

// The first versions have a short answer to their first question.
fn versions_json(keys: Keys) -> Text {
  versions = List.filled_by(version_count, version => {
    var questions = List.filled_by(question_count, question => question_json(version, question))
    if version < keys.short_versions { questions[0] = `{"correct":"A","points":1000}` }
    "\{\"name\":\"{"v{version}".pad_end(200, '.')}\",\"questions\":[{questions.join(",")}]}"
  })

  json.pretty("[{versions.join(",")}]", "    ")
}

fn upload(api: web.Client, course: Str, first: Int, end: Int) {
  rows = "{"1".repeat(letters.size)}\n".repeat(question_count)
  name = "scan".pad_end(255, '.')
  files = List.filled_by(end - first, i => "student: {"s{first + i}".pad_end(200, '.')}\n{rows}")
  var parts: List<multipart.Part> = [:field("exam", "Final")]
  for file in files { parts.push(:file("sheet", name, "text/plain", file)) }

  status = send(api, course, multipart.encode(parts))
  if status != 200 { panic("a batch got {status}") }
}

fn correct(api: web.Client, course: Str, exam: Str, keys: Keys, preview: Bool = false) -> List<u8> {
  send_correction(api, course, exam, "\{\"preview\":{preview},\"versions\":{versions_json(keys)}}")
}

fn send_correction(api: web.Client, course: Str, exam: Str, body: Str) -> List<u8> {
  call = web.Request { method: "PUT", body: :bytes("application/json", body), max_body: max_reply }
  api.request("/courses/{course}/exams/{exam}/keys", call).body
}

data Row is csv.Csv { status: Text, total: Text, note: Text }

// Checks that every sheet is graded by the keys that the exam now has, and returns which those are.
fn checked_keys(api: web.Client, course: Str, exam: Str) -> Keys {
  short_versions =
    api.get("/courses/{course}/exams/{exam}").body.utf8_lossy().count(`"correct":"A"`)
  keys = Keys.all.first_where(it => it.short_versions == short_versions) else panic("keys are torn")

  grades =
    api.request("/courses/{course}/exams/{exam}/grades.csv", web.Request { max_body: max_reply })
  rows = csv.decode<Row>(grades.body.utf8_lossy(), ',')
  if rows.size != sheet_count { panic("sheets are lost or repeated") }
  for row in rows {
    leaders = row.note.count(" and ") + 1
    is_right = row.status == keys.status
      and row.total == keys.total
      and leaders == version_count - short_versions
    if not is_right { panic("a sheet isn't graded by the exam's keys") }
  }

  keys
}

fn main() {
  var server = start()
  (api, course) = new_teacher("ann")
  form: Text = "\{\"name\":\"Final\",\"options\":26,\"versions\":{versions_json(:most_tie)}}"
  exam = api.post_json<Created>("/courses/{course}/exams", form).id

  last_batch = sheet_count - batch_size
  for first in 0..last_batch by batch_size {
    upload(api, course, first, min(first + batch_size, last_batch))
  }

  _ = tasks.all(
    () => correct(api, course, exam, :all_tie),
    () => upload(api, course, last_batch, sheet_count),
  )

  previewed = correct(api, course, exam, :most_tie, preview: true)
  if previewed.utf8_lossy().count(`"before":`) != sheet_count { panic("changes are missing") }
  if checked_keys(api, course, exam) != :all_tie {
    panic("the first correction isn't the one in force")
  }

  if correct(api, course, exam, :most_tie) != previewed {
    panic("the preview's reply was different")
  }

  // The kill usually comes while the sheets are being regraded.
  (_, was_answered) = tasks.all(
    () => {
      _ = tasks.sleep(700ms)
      exec.stop(server, :kill, 0s)
    },
    () => {
      _ = correct(api, course, exam, :last_is_best) catch _ { return false }
      true
    },
  )

  server = start()
  left = checked_keys(api, course, exam)
  if left != :last_is_best and (left != :most_tie or was_answered) { panic("a correction is lost") }

  _ = correct(api, course, exam, :last_is_best)
  if checked_keys(api, course, exam) != :last_is_best {
    panic("the last correction isn't in force")
  }

  for (bonus, total) in [("1000", "481000.00"), ("0", "480000.00")] {
    reply = send_correction(api, course, exam, "\{\"bonus\":{bonus}}").utf8_lossy()
    if reply.count("\"total\":{total}") != sheet_count { panic("a sheet's bonus is wrong") }
  }

  if checked_keys(api, course, exam) != :last_is_best { panic("a bonus has changed the keys") }

  _ = exec.stop(server, :kill, 0s)
}
