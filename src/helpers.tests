// Steps that the tests of the routes share.
import json
import multipart
import server/scenarios { Reply, TestClient, anonymous, as_user }
import ./main

pub fn with_server(scene: fn()) { scenarios.run(main.main, scene) }

pub fn sign_up(name: Str) -> TestClient {
  as_user(name).with_login(anonymous().post("/join", "name={name}&password={name}+password", :form))
}

pub fn log_in(name: Str) -> TestClient {
  as_user(name)
    .with_login(anonymous().post("/login", "name={name}&password={name}+password", :form))
}

// Returns the new course's path.
pub fn add_course(teacher: TestClient) -> Text {
  reply = teacher.post("/courses", json.object().put("name", "{teacher.name}'s course").finish())
  "/courses/{reply.text_at("id")}"
}

// Signs up an assistant for the course. Returns them, and the path of their place in it.
pub fn new_assistant(teacher: TestClient, course: Str, name: Str) -> (TestClient, Text) {
  joined = anonymous().post("/join", "name={name}&password={name}+password", :form)
  path = "{course}/assistants/{joined.text_at("id")}"
  expect teacher.put(path, "").status() == 204
  (as_user(name).with_login(joined), path)
}

// Makes a scanner key for the course. Returns a client that sends it, and the key's path.
pub fn new_scanner(teacher: TestClient, course: Str) -> (TestClient, Text) {
  body = json.object()
    .put("label", "{teacher.name}'s scanner")
    .put("password", "{teacher.name} password")
  made = teacher.post("{course}/scanner-keys", body.finish())
  scanner =
    as_user("{teacher.name}-scanner").with_header("authorization", "Bearer {made.text_at("key")}")
  (scanner, "{course}/scanner-keys/{made.text_at("id")}")
}

// Four versions of three questions, which are worth 1, 1 and 2 points.
pub fn quiz_json(name: Str) -> Text {
  versions = `
    {"name":"red","questions":[{"correct":"A"},{"correct":"B"},{"correct":"CD","points":2}]},
    {"name":"green","questions":[{"correct":"B"},{"correct":"C"},{"correct":"AD","points":2}]},
    {"name":"blue","questions":[{"correct":"C"},{"correct":"D"},{"correct":"AB","points":2}]},
    {"name":"gold","questions":[{"correct":"D"},{"correct":"A"},{"correct":"BC","points":2}]}
    `

  "\{\"name\":{json.quote(name)},\"options\":4,\"versions\":[{versions}]}"
}

pub const bad_bonuses: List<Text> = [
  "-1",
  "-0.01",
  "0.005",
  "1000.01",
  "1e30",
  `"two"`,
  "true",
  "null",
]

// Adds a bonus, which is any JSON, to the body of a new exam or a correction.
pub fn with_bonus(body: Str, bonus: Str) -> Text {
  "\{\"bonus\":{bonus},{body.trim().trim_prefix("\{")}"
}

// The quiz's versions with their first question dropped, and a second answer to one of red's.
pub const revised_versions = `
  [{"name":"red","questions":[
    {"correct":"A","dropped":true},{"correct":"B","also":["A"]},{"correct":"CD","points":2}]},
  {"name":"green","questions":[
    {"correct":"B","dropped":true},{"correct":"C"},{"correct":"AD","points":2}]},
  {"name":"blue","questions":[
    {"correct":"C","dropped":true},{"correct":"D"},{"correct":"AB","points":2}]},
  {"name":"gold","questions":[
    {"correct":"D","dropped":true},{"correct":"A"},{"correct":"BC","points":2}]}]
  `

pub fn correction_json(preview: Bool) -> Text {
  "\{\"preview\":{preview},\"versions\":{revised_versions}}"
}

// Returns the new exam's path.
pub fn add_quiz(teacher: TestClient, course: Str, name: Str = "Quiz") -> Text {
  "{course}/exams/{teacher.post("{course}/exams", quiz_json(name)).text_at("id")}"
}

// Saves a quiz that has just two versions, of two questions that are worth 1 each. `red` and `blue`
// are their correct letters. Returns its path.
pub fn add_short_quiz(teacher: TestClient, course: Str, red: [Str; 2], blue: [Str; 2]) -> Text {
  versions = [("red", red), ("blue", blue)].map(((name, key)) => {
    questions = key.map(correct => json.object().put("correct", correct).finish())
    "\{\"name\":\"{name}\",\"questions\":[{questions.join(",")}]}"
  })

  exam = "\{\"name\":\"Quiz\",\"options\":4,\"versions\":[{versions.join(",")}]}"
  "{course}/exams/{teacher.post("{course}/exams", exam).text_at("id")}"
}

// A sheet of the quiz that's red's, and earns all 4 points.
pub const perfect = "1000\n0100\n0011\n"

// One that's green's, and earns 3 points.
pub const partial = "0100\n0010\n1000\n"

// One on which red and blue tie.
pub const tied = "1000\n0001\n0000\n"

// The name and contents of a student's file.
pub fn sheet(student: Str, rows: Str) -> (Text, Text) {
  ("{student}.txt", "student: {student}\n{rows}")
}

pub fn send_form(client: TestClient, course: Str, parts: [multipart.Part]) -> Reply {
  form = multipart.encode(parts) catch e { panic("the form can't be encoded: {e}") }
  client.with_header("content-type", form.content_type)
    .call_with_bytes("POST", "{course}/batches", form.body)
}

pub fn upload(client: TestClient, course: Str, files: [(Text, Text)], exam: Str = "Quiz") -> Reply {
  var parts: List<multipart.Part> = [:field("exam", exam)]
  for (name, content) in files { parts.push(:file("sheet", name, "text/plain", content)) }
  send_form(client, course, parts)
}

// Uploads files for the quiz under names that may be any bytes, which `multipart.encode` refuses.
pub fn upload_raw(client: TestClient, course: Str, files: [(List<u8>, Text)]) -> Reply {
  part = "--edge\r\ncontent-disposition: form-data; name="
  var body = concat([part, "exam\r\n\r\nQuiz\r\n"])
  for (name, content) in files {
    body.append(concat([part, "sheet; filename=\"", name, "\"\r\n\r\n{content}\r\n"]))
  }

  body.extend("--edge--\r\n")
  client.with_header("content-type", "multipart/form-data; boundary=edge")
    .call_with_bytes("POST", "{course}/batches", body)
}

// Uploads one file for the quiz, and returns its sheet's id.
pub fn add_sheet(client: TestClient, course: Str, file: (Text, Text)) -> Text {
  upload(client, course, [file]).text_at("sheets.0.id")
}

// Starts a server on which Ann has a course with the quiz, and passes her and those two paths.
pub fn with_quiz(scene: fn(TestClient, Str, Str)) {
  with_server(() => {
    ann = sign_up("ann")
    course = add_course(ann)
    scene(ann, course, add_quiz(ann, course))
  })
}

// Saves a quiz that's out of 10, and has just two versions. Returns its path.
pub fn add_ten_point_quiz(teacher: TestClient, course: Str) -> Text {
  exam = `
    {"name":"Quiz","options":4,"versions":[
      {"name":"red","questions":[{"correct":"A","points":2},{"correct":"B","points":2},
        {"correct":"C","points":2},{"correct":"AD","points":4}]},
      {"name":"blue","questions":[{"correct":"BC","points":4},{"correct":"D","points":2},
        {"correct":"A","points":2},{"correct":"C","points":2}]}]}
    `

  "{course}/exams/{teacher.post("{course}/exams", exam).text_at("id")}"
}

// Like `with_quiz`, for that quiz.
pub fn with_ten_point_quiz(scene: fn(TestClient, Str, Str)) {
  with_server(() => {
    ann = sign_up("ann")
    course = add_course(ann)
    scene(ann, course, add_ten_point_quiz(ann, course))
  })
}

// Sheets of that quiz, named for their version and their total.
pub const red_six = "1000\n0100\n0001\n1000\n"
pub const red_eight = "1000\n0100\n0010\n1000\n"
pub const blue_four = "0100\n0001\n0100\n0100\n"
