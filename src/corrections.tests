import tasks
import server/scenarios { Reply, TestClient, kill, power_loss, start }
import ./helpers {
  add_course, bad_bonuses, new_assistant, new_scanner, sheet, sign_up, upload, with_bonus,
  with_server,
}

with scenarios

// Unlike the server's own forms, these can hold keys that it refuses.
data Asked is Json { correct: Text, points: Int = 1, also: List<Text> = [], dropped: Bool = false }
data Key is Json { name: Text, questions: List<Asked> }

const red = 0
const blue = 1

fn key_of(name: Str, answers: [Str], worth: Int) -> Key {
  Key { name, questions: answers.map(correct => Asked { correct, points: correct.size * worth }) }
}

// A student's file, from marks such as "A - BC", in which "-" is an empty row.
fn file_of(student: Str, marks: Str) -> (Text, Text) {
  rows = marks.words().map(row => "ABCD".char_list().map(it => "{Int(row.chars.has(it))}").join(""))
  sheet(student, rows.join("\n"))
}

// Ann's exam Test, with the keys that she means it to have and the files that it's been sent.
data Class {
  ann: TestClient,
  scanner: TestClient,
  course: Text,
  exam: Text,
  keys: List<Key>,
  files: List<(Text, Text)> = [],
  paths: Map<Text, Text> = Map(),
}

fn Class.add_sheets(edit self, sheets: [(Str, Str)]) {
  files = sheets.map(((student, marks)) => file_of(student, marks))
  reply = upload(@scanner, @course, files, exam: "Test")
  for i, (student, _) in sheets {
    @paths[student] = "{@exam}/sheets/{reply.text_at("sheets.{i}.id")}"
  }

  @files.extend(files)
}

fn Class.settle(self, student: Str, version: Str) -> Reply {
  @ann.put("{@paths[student]}/version", json.object().put("version", version).finish())
}

fn body_of(keys: List<Key>, preview: Bool = false) -> Text {
  body = json.object().put("versions", keys)
  if preview { body.put("preview", true).finish() } else { body.finish() }
}

fn Class.send_keys(self, preview: Bool = false) -> Reply {
  @ann.put("{@exam}/keys", body_of(@keys, preview))
}

fn Class.send_bonus(self, bonus: Str) -> Reply { @ann.put("{@exam}/keys", "\{\"bonus\":{bonus}}") }

// A sheet's status, and then its version and total or the versions that tie.
fn standing_in(shown: json.Node) -> Text {
  status = shown.at("status").text()
  match status {
    "unreadable" => status
    "ambiguous" => "tie {shown.at("tied").decode<List<Text>>().join(" ")}"
    else => "{status} {shown.at("version").text()} {shown.at("total").json()}"
  }
}

fn Class.standing(self, student: Str) -> Text {
  standing_in(json.parse(@ann.get(@paths[student]).body).root())
}

fn changes_in(reply: Reply) -> List<Text> {
  expect reply.status() == 200
  json.parse(reply.body).at("changes").list(f: change => {
    (before, after) = (change.at("before"), change.at("after"))
    "{before.at("student").text()}: {standing_in(before)} > {standing_in(after)}"
  })
}

// All that the teacher is shown of the exam.
fn Class.shown(self) -> List<Text> {
  ["", "/sheets", "/review", "/grades.csv"].map(page => @ann.get("{@exam}{page}").body)
}

// Each letter of an answer is worth `worth`.
fn first_keys(worth: Int) -> List<Key> {
  [key_of("red", ["A", "B", "C", "AD"], worth), key_of("blue", ["BC", "D", "A", "C"], worth)]
}

fn exam_json(name: Str, keys: List<Key>) -> Text {
  json.object().put("name", name).put("options", 4).put("versions", keys).finish()
}

fn empty_class(keys: List<Key>) -> Class {
  ann = sign_up("ann")
  course = add_course(ann)
  exam = "{course}/exams/{ann.post("{course}/exams", exam_json("Test", keys)).text_at("id")}"
  Class { ann, scanner: new_scanner(ann, course).0, course, exam, keys }
}

fn new_class() -> Class {
  var class = empty_class(first_keys(worth: 1))
  class.add_sheets([
    ("al", "A B D AD"),
    ("bo", "A D D -"),
    ("cy", "A D D -"),
    ("di", "A D C -"),
    ("ed", "BC D A C"),
    ("fay", "A"),
  ])

  expect class.settle("cy", "blue").json_at("total") == "1.00"
  class
}

fn preview_and_correct_an_answer(edit class: Class) {
  class.keys[red].questions[2].correct = "D"
  before = class.shown()
  previewed = class.send_keys(preview: true)
  expect previewed.json_at("maximum") == "5.00" and class.shown() == before
  expect changes_in(previewed) == [
    "al: graded red 4.00 > graded red 5.00",
    "bo: tie red blue > graded red 2.00",
    "di: graded red 2.00 > tie red blue",
  ]

  expect class.send_keys().body == previewed.body
  after = class.shown()
  for i in 0..3 {
    expect before[1].contains(previewed.json_at("changes.{i}.before"))
    expect after[1].contains(previewed.json_at("changes.{i}.after"))
  }

  held = class.ann.get("{class.exam}/review")
  expect held.int_at("sheets.size") == 2
  expect [0, 1].map(i => held.text_at("sheets.{i}.student")).sorted() == ["di", "fay"]
  expect class.standing("cy") == "settled blue 1.00"
  expect changes_in(class.send_keys()).is_empty()

  kill()
  start([])
  expect class.shown() == after and changes_in(class.send_keys()).is_empty()
  for (name, content) in class.files {
    expect class.ann.get("{class.paths[name.trim_suffix(".txt")]}/file").body == content
  }

  again = upload(class.scanner, class.course, class.files, exam: "Test")
  expect again.body.count(`"is_repeat":true`) == 6
}

fn accept_other_answers(edit class: Class) {
  class.keys[red].questions[1].also = ["C"]
  class.keys[red].questions[3].also = ["ABD"]
  expect changes_in(class.send_keys()).is_empty()

  class.add_sheets([
    ("gus", "A C D AB"),
    ("hal", "A BC D ABCD"),
    ("ivy", "- C - -"),
    ("jo", "B BC - -"),
  ])
  expect ["gus", "hal", "ivy", "jo"].map(student => class.standing(student))
    == ["graded red 4.33", "graded red 3.33", "graded red 1.00", "tie red blue"]
  expect class.ann.get(class.paths["hal"]).json_at("credits") == "[1.00,0.00,1.00,1.33]"
}

fn drop_a_question(edit class: Class) {
  class.keys[red].questions[0].dropped = true
  class.keys[blue].questions[2].dropped = true
  reply = class.send_keys()
  expect reply.json_at("maximum") == "4.00"
  expect changes_in(reply) == [
    "al: graded red 5.00 > graded red 4.00",
    "bo: graded red 2.00 > graded red 1.00",
    "ed: graded blue 5.00 > graded blue 4.00",
    "gus: graded red 4.33 > graded red 3.33",
    "hal: graded red 3.33 > graded red 2.33",
  ]

  Class { ann, course, exam, .. } = class
  spreadsheet = ann.get("{exam}/grades.csv").body
  expect spreadsheet.contains("di,ambiguous,,,4.00,di.txt")
  expect ann.get(class.paths["al"]).json_at("credits.0") == "0.00"
  id = ann.get(exam).text_at("id")
  expect new_assistant(ann, course, "tom").0.get("{course}/exams").json_at("exams.0")
    == `{"id":"?","name":"Test","options":4,"question_count":4,"maximum":4.00}`.replace("?", id)

  versions = ann.get(exam).json_at("versions")
  expect versions.count("also") == 2 and versions.count("dropped") == 2
  expect changes_in(ann.put("{exam}/keys", `{"versions":` + versions + "}")).is_empty()

  saved = ann.post("{course}/exams", `{"name":"Afresh","options":4,"versions":` + versions + "}")
  afresh = "{course}/exams/{saved.text_at("id")}"
  cy = upload(ann, course, class.files, exam: "Afresh").text_at("sheets.2.id")
  expect ann.put("{afresh}/sheets/{cy}/version", `{"version":"blue"}`).status() == 200
  expect ann.get("{afresh}/grades.csv").body == spreadsheet
}

fn settle_and_change_points(edit class: Class) {
  expect class.settle("bo", "blue").json_at("total") == "1.00"
  expect class.settle("cy", "red").json_at("total") == "1.00"
  refused = class.settle("fay", "red")
  expect refused.status() == 409 and refused.text_at("error") == "unreadable"

  class.keys[red].questions[2].points = 3
  class.keys[blue].questions[1].points = 3
  expect class.send_keys().json_at("maximum") == "6.00"
  expect ["al", "ed", "bo", "cy"].map(student => class.standing(student))
    == ["graded red 6.00", "graded blue 6.00", "settled blue 3.00", "settled red 3.00"]
}

fn Class.expect_refusal(self, field: Str, spoil: fn(edit List<Key>)) {
  var keys = copy @keys
  spoil(edit keys)
  before = @shown()
  for preview in [false, true] {
    reply = @ann.put("{@exam}/keys", body_of(keys, preview))
    expect reply.status() == 400 and reply.text_at("field") == field and @shown() == before
  }
}

fn send_bad_keys(class: Class) {
  class.expect_refusal("versions[1]", keys => keys[red].questions[1].dropped = true)
  class.expect_refusal("versions[0].questions", keys => {
    for edit key in keys {
      for edit question in key.questions { question.dropped = true }
    }
  })

  class.expect_refusal("versions[1].name", keys => keys[blue].name = "green")
  class.expect_refusal("versions[0].name", keys => keys.reverse())
  class.expect_refusal("versions[0].questions", keys => {
    for edit key in keys { key.questions.push(Asked { correct: "A" }) }
  })

  class.expect_refusal("versions[0].questions[3].also[0]", keys => {
    keys[red].questions[3].also = ["DA"]
  })

  class.expect_refusal("versions[0].questions[1].also", keys => {
    keys[red].questions[1].also = ["A", "C", "D", "AB"]
  })

  class.expect_refusal("versions[0]", keys => {
    for i, answer in ["A", "B", "D", "AD"] { keys[blue].questions[i].also = [answer] }
  })
}

fn send_keys_as_others(class: Class) {
  var keys = copy class.keys
  keys[red].questions[2].correct = "C"
  (assistant, outsider) = (new_assistant(class.ann, class.course, "una").0, sign_up("vic"))
  before = class.shown()
  for preview in [false, true] {
    (path, body) = ("{class.exam}/keys", body_of(keys, preview))
    expect assistant.put(path, body).status() == 403 and outsider.put(path, body).status() == 404
    expect class.scanner.put(path, body).status() == class.scanner.get(class.exam).status() == 401
  }

  expect class.shown() == before
}

test "a teacher corrects an exam several times over, and nobody else can" {
  with_server(() => {
    var class = new_class()
    preview_and_correct_an_answer(edit class)
    accept_other_answers(edit class)
    drop_a_question(edit class)
    settle_and_change_points(edit class)
    send_bad_keys(class)
    send_keys_as_others(class)
  })
}

// With `only: []` there are no faults, and just the order of the server's tasks changes.
test "batches that race corrections are all taken, and end up graded by the last keys" {
  set_time_limit(2m)
  with_server(() => {
    class = new_class()
    statuses = simulate(only: [], () => tasks.map_index(3, task => {
      if task == 0 {
        var keys = copy class.keys
        return ["D", "C", "D"].map(answer => {
          keys[red].questions[2].correct = answer
          class.ann.put("{class.exam}/keys", body_of(keys)).status()
        })
      }

      [0, 1].map(i => {
        files = [file_of("x{task}{i}", "A B D AD"), file_of("y{task}{i}", "A D C -")]
        upload(class.scanner, class.course, files + [file_of("z{task}{i}", "A")], exam: "Test")
          .status()
      })
    }))

    expect statuses.all(sent => sent.all(status => status == 200))
    spreadsheet = class.ann.get("{class.exam}/grades.csv").body
    for batch in ["10", "11", "20", "21"] {
      expect spreadsheet.contains("x{batch},graded,red,5.00,")
      expect spreadsheet.contains("y{batch},ambiguous,")
      expect spreadsheet.contains("z{batch},unreadable,")
    }
  })
}

// This one is short, so that it's tried in more orders.
test "a batch that races one correction is graded by the new keys" {
  with_server(() => {
    var class = new_class()
    class.keys[red].questions[2].correct = "D"
    replies = simulate(only: [], () => tasks.map_index(2, task => {
      if task == 0 { return class.send_keys() }
      upload(class.scanner, class.course, [file_of("gus", "A B D AD")], exam: "Test")
    }))

    expect replies.all(reply => reply.status() == 200)
    expect class.ann.get("{class.exam}/grades.csv").body.contains("gus,graded,red,5.00,")
  })
}

test "a sheet that's settled or deleted during a correction stays so" {
  with_server(() => {
    var class = new_class()
    class.keys[red].questions[2].correct = "D"
    statuses = simulate(only: [], () => tasks.map_index(3, task => match task {
      0 => class.send_keys().status()
      1 => class.settle("di", "red").status()
      else => class.ann.delete(class.paths["al"]).status()
    }))

    expect statuses == [200, 200, 204]
    expect class.standing("di") == "settled red 1.00"
    expect class.ann.get(class.paths["al"]).status() == 404
  })
}

// `simulate` runs this many times, with a crash, a power loss or a disk fault at each write in
// turn.
test "whatever fails, a correction leaves the old keys and grades, or the new ones" {
  set_time_limit(5m)
  with_server(() => {
    var class = new_class()
    class.keys[red].questions[2].correct = "D"
    before = class.shown()
    first = simulate(() => class.send_keys())
    left = class.shown()

    expect class.send_keys().status() == 200
    power_loss()
    start([])
    expect class.standing("al") == "graded red 5.00"
    expect left == class.shown() or (left == before and first.end is not :status(200))
  })
}

// Its maximum is 10.00.
fn class_for_bonuses() -> Class {
  var class = empty_class(first_keys(worth: 2))
  class.add_sheets([
    ("al", "A B D A"),
    ("bo", "A D D -"),
    ("cy", "B D B B"),
    ("di", "AD - - -"),
    ("fay", "A"),
  ])
  class
}

// The spreadsheet's totals, in order of student, with "-" for an empty one.
fn Class.totals(self) -> Text {
  rows = @ann.get("{@exam}/grades.csv").body.lines()[1..].map(line => line.split(',').list())
  rows.map(row => "{row[0]} {if row[3] == "" { "-" } else { row[3] }}").join(", ")
}

fn preview_and_give_a_bonus(class: Class) {
  Class { ann, exam, .. } = class
  before = class.shown()
  previewed = ann.put("{exam}/keys", `{"bonus":1.5,"preview":true}`)
  expect previewed.json_at("maximum") == "10.00"
  expect changes_in(previewed) == [
    "al: graded red 6.00 > graded red 7.50",
    "cy: graded blue 4.00 > graded blue 5.50",
    "di: graded red 0.00 > graded red 1.50",
  ]

  expect class.shown() == before and not ann.get(exam).contains("bonus")

  expect class.send_bonus("1.5").body == previewed.body
  after = class.shown()
  for i in 0..3 {
    expect after[1].contains(previewed.json_at("changes.{i}.after"))
  }

  expect after[1].count(`"total"`) == 3 and after[2] == before[2]
  for is_restarted in [false, true] {
    if is_restarted {
      kill()
      start([])
    }

    expect class.totals() == "al 7.50, bo -, cy 5.50, di 1.50, fay -"
    expect ann.get(class.paths["al"]).json_at("credits") == "[2.00,2.00,0.00,2.00]"
    expect ann.get(exam).json_at("bonus") == "1.50"
    expect changes_in(class.send_bonus("1.5")).is_empty() and class.shown() == after
  }
}

fn keep_a_bonus(edit class: Class) {
  class.add_sheets([("gus", "BC A B B")])
  expect class.standing("gus") == "graded blue 5.50"
  expect class.settle("bo", "blue").json_at("total") == "3.50"

  class.keys[red].questions[2].correct = "D"
  expect changes_in(class.send_keys()) == ["al: graded red 7.50 > graded red 9.50"]
  expect class.ann.get(class.exam).json_at("bonus") == "1.50"
}

fn replace_and_remove_a_bonus(class: Class) {
  expect class.send_bonus("0.25").status() == 200
  expect class.totals() == "al 8.25, bo 2.25, cy 4.25, di 0.25, fay -, gus 4.25"
  expect class.send_bonus("0").status() == 200
  expect class.totals() == "al 8.00, bo 2.00, cy 4.00, di 0.00, fay -, gus 4.00"
  expect class.standing("bo") == "settled blue 2.00"
  expect not class.ann.get(class.exam).contains("bonus")
}

fn save_an_exam_with_a_bonus(class: Class) {
  Class { ann, course, .. } = class
  saved = ann.post("{course}/exams", with_bonus(exam_json("Retake", first_keys(worth: 2)), "2"))
  expect upload(ann, course, class.files[..1], exam: "Retake").status() == 200
  spreadsheet = ann.get("{course}/exams/{saved.text_at("id")}/grades.csv").body
  expect spreadsheet.contains("al,graded,red,8.00,10.00,al.txt")
}

fn send_bad_bonuses(class: Class) {
  var renamed = copy class.keys
  renamed[blue].name = "green"
  var refusals: List<(Text, Text)> = [
    (`{}`, "versions"),
    (`{"preview":true}`, "versions"),
    (`{"bonus":1,"versions":null}`, "versions"),
    (with_bonus(body_of(renamed), "1"), "versions[1].name"),
  ]

  for bonus in bad_bonuses {
    refusals.push(("\{\"bonus\":{bonus}}", "bonus"))
    refusals.push((with_bonus(body_of(class.keys), bonus), "bonus"))
  }

  before = class.shown()
  for (body, field) in refusals {
    reply = class.ann.put("{class.exam}/keys", body)
    expect reply.status() == 400 and reply.text_at("field") == field
  }

  (assistant, _) = new_assistant(class.ann, class.course, "tom")
  expect assistant.put("{class.exam}/keys", `{"bonus":1}`).status() == 403
  expect class.shown() == before
}

test "a teacher gives, changes and removes a bonus, and nobody else can" {
  with_server(() => {
    var class = class_for_bonuses()
    preview_and_give_a_bonus(class)
    keep_a_bonus(edit class)
    replace_and_remove_a_bonus(class)
    save_an_exam_with_a_bonus(class)
    send_bad_bonuses(class)
  })
}

test "a bonus lifts nobody above the maximum, and removing it brings back their own totals" {
  with_server(() => {
    var class = class_for_bonuses()
    class.add_sheets([("ed", "BC D A C")])
    before = class.shown()
    expect changes_in(class.send_bonus("5")) == [
      "al: graded red 6.00 > graded red 10.00",
      "cy: graded blue 4.00 > graded blue 9.00",
      "di: graded red 0.00 > graded red 5.00",
    ]

    expect class.send_bonus("1000").json_at("maximum") == "10.00"
    expect class.totals() == "al 10.00, bo -, cy 10.00, di 10.00, ed 10.00, fay -"
    expect class.send_bonus("0").status() == 200 and class.shown() == before
  })
}

test "keys and a bonus can be corrected together, and a tie that ends gets the bonus" {
  with_server(() => {
    var class = class_for_bonuses()
    class.keys[red].questions[2].correct = "D"
    class.keys[red].questions[1].dropped = true
    class.keys[blue].questions[2].dropped = true
    reply = class.ann.put("{class.exam}/keys", with_bonus(body_of(class.keys), "3"))
    expect reply.json_at("maximum") == "8.00"
    expect class.totals() == "al 8.00, bo 7.00, cy 7.00, di 3.00, fay -"
  })
}

test "a correction takes a null for a question's other answers, as a new exam does" {
  with_server(() => {
    class = class_for_bonuses()
    body = body_of(class.keys).replace(`"also":[],"dropped":false`, `"also":null,"dropped":null`)
    expect body.contains("null") and changes_in(class.ann.put("{class.exam}/keys", body)).is_empty()
  })
}

test "a bonus, new keys, a batch and a settling that race all take effect" {
  set_time_limit(2m)
  with_server(() => {
    var class = class_for_bonuses()
    class.keys[red].questions[2].correct = "D"
    replies = simulate(only: [], () => tasks.map_index(4, task => match task {
      0 => class.send_bonus("1.5")
      1 => class.send_keys()
      2 => upload(class.scanner, class.course, [file_of("gus", "BC A B B")], exam: "Test")
      else => class.settle("bo", "blue")
    }))

    expect replies.all(reply => reply.status() == 200)
    expect class.totals() == "al 9.50, bo 3.50, cy 5.50, di 1.50, fay -, gus 5.50"
  })
}
