// What the scripts share. Each starts in an empty folder, with the program's path in PROGRAM and
// its address in URL.
import exec
import json { Json }
import multipart
import settings
import web

// The fewest open files that README.md says the server needs.
const open_files = 4_096

data Joined is Json { token: Text }
pub data Created is Json { id: Text }

// Starts the server, and waits until it says that it's ready.
pub fn start() -> exec.Child {
  program = settings.program("PROGRAM") else panic("PROGRAM isn't set")
  how = exec.Start {
    output: :pipe,
    error: :inherit,
    limits: [exec.ResourceLimit { resource: :files, soft: open_files, hard: open_files }],
    overrides: exec.any_environment(),
  }

  :started(server) = exec.start(program, how) else panic("the server didn't start")
  if Exec.stream(server, :output)?.next() is none { panic("the server didn't start") }
  server
}

// Signs up a teacher, and returns their client and the id of their course.
pub fn new_teacher(name: Str) -> (web.Client, Text) {
  url = settings.url("URL") else panic("URL isn't set")
  var api = web.Client { site: web.site(url), timeout: 120s }
  account = json.object().put("name", name).put("password", "a long password").finish()
  token = api.post_json<Joined>("/join", account).token
  api.auth = web.bearer_from_secret(copy token, url)
  course = api.post_json<Created>("/courses", `{"name":"Biology"}`).id
  (api, course)
}

// Uploads a batch, and returns the status.
pub fn send(api: web.Client, course: Str, form: multipart.EncodedForm) -> Int {
  call = web.Request { method: "POST", body: :bytes(form.content_type, form.body), timeout: 120s }
  :response(reply) = api.send("/courses/{course}/batches", call) else panic("there was no reply")
  reply.status
}

pub const quiz = `
  {"name":"Quiz","options":2,"versions":[
    {"name":"red","questions":[{"correct":"A"}]},
    {"name":"blue","questions":[{"correct":"B"}]}]}
  `

// Sheets of the quiz that earn 1.00, for students who are in no batch with another number.
pub fn batch(number: Int, size: Size) -> multipart.EncodedForm {
  files = List.filled_by(size, i => "student: {number * size + i}\n10\n")
  var parts: List<multipart.Part> = [:field("exam", "Quiz")]
  for file in files { parts.push(:file("sheet", "scan.txt", "text/plain", file)) }
  multipart.encode(parts)
}
