// Runs the largest exam, the largest batches and the most sheets through the built server, and
// checks that they outlast a kill.
import csv
import exec
import json
import multipart
import unix
import web
import ./built { Created, new_teacher, send, start }

const options = 26
const version_count = 26
const question_count = 500
const batch_size = 999
const sheet_count = 10_000
const max_body = 16 << 20

data Row is csv.Csv { student: Text, version: Text, total: Text }

// No two versions have the same answer to a question.
fn answer(version: Int, question: Int) -> Int { (version + question) % options }

fn exam_json() -> Text {
  versions = List.filled_by(version_count, version => {
    questions = List.filled_by(question_count, question => {
      json.object()
        .put("correct", "{Char(u8(65 + answer(version, question)))}")
        .put("points", 1_000)
        .finish()
    })

    "\{\"name\":\"v{version}\",\"questions\":[{questions.join(",")}]}"
  })

  "\{\"name\":\"Final\",\"options\":{options},\"versions\":[{versions.join(",")}]}"
}

fn perfect_rows(version: Int) -> Text {
  List
    .filled_by(question_count, question => {
      at = answer(version, question)
      "{"0".repeat(at)}1{"0".repeat(options - 1 - at)}\n"
    })
    .join("")
}

// Uploads a perfect sheet for each student from `first` up to `end`, and returns the status.
fn upload(api: web.Client, course: Str, first: Int, end: Int) -> Int {
  rows = List.filled_by(version_count, version => perfect_rows(version))
  files =
    List.filled_by(end - first, i => "student: {first + i}\n{rows[(first + i) % version_count]}")
  var parts: List<multipart.Part> = [:field("exam", "Final")]
  for file in files { parts.push(:file("sheet", "scan.txt", "text/plain", file)) }

  send(api, course, multipart.encode(parts))
}

// A batch of one unreadable file, whose body has just `size` bytes.
fn form_of_size(size: Int) -> multipart.EncodedForm {
  form_with("x".repeat(size - form_with("").body.size))
}

fn form_with(file: Str) -> multipart.EncodedForm {
  multipart.encode([:field("exam", "Final"), :file("sheet", "scan.txt", "text/plain", file)])
}

fn main() {
  var server = start()
  (api, course) = new_teacher("ann")
  exam = api.post_json<Created>("/courses/{course}/exams", exam_json()).id

  for first in 0..sheet_count by batch_size {
    status = upload(api, course, first, min(first + batch_size, sheet_count))
    if status != 200 { panic("a batch got {status}") }
  }

  if upload(api, course, sheet_count, sheet_count + 1) != 409 {
    panic("a sheet too many wasn't refused")
  }

  if upload(api, course, 0, batch_size) != 200 { panic("a full exam refused a repeat") }

  _ = exec.stop(server, :kill, 0s)
  server = start()
  grades =
    api.get("/courses/{course}/exams/{exam}/grades.csv").body.utf8() else panic("it isn't text")
  rows = csv.decode<Row>(grades, ',')
  if Set.of(rows.map(row => row.student)).size != sheet_count or rows.size != sheet_count {
    panic("sheets are lost or repeated")
  }

  for row in rows {
    student = row.student.to_int() else panic("a student's id has changed")
    if row.version != "v{student % version_count}" or row.total != "500000.00" {
      panic("student {student} has the wrong grade")
    }
  }

  _ = api.request("/courses/{course}/exams/{exam}", web.Request { method: "DELETE" })

  _ = api.post_json<Created>("/courses/{course}/exams", exam_json())
  if send(api, course, form_of_size(max_body)) != 200 { panic("the largest body was refused") }
  if send(api, course, form_of_size(max_body + 1)) != 413 {
    panic("a byte too many wasn't refused")
  }

  // On Windows, :term is a kill.
  stopped = exec.stop(server, :term, 30s)
  if stopped is not :exited(0) and Process.system() is not :windows {
    panic("the server didn't stop cleanly")
  }
}
