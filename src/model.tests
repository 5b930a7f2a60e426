// Runs generated actions on the server and on a plain list of sheets, and compares all that the
// teacher is shown. The list is graded by counting letters, with none of the server's code.
import csv
import json { Json }
import server/scenarios { TestClient, power_loss, start }
import ./helpers { add_course, new_assistant, new_scanner, sign_up, upload, with_server }

with scenarios

// Each question is its correct letters and its worth in hundredths. Most shares don't divide
// evenly.
data Key { name: Text, questions: List<(Text, Int)> }

const keys: List<Key> = [
  Key { name: "red", questions: [("A", 100), ("BCD", 200), ("AC", 5)] },
  Key { name: "green", questions: [("ABC", 200), ("BD", 5), ("D", 100)] },
  Key { name: "blue", questions: [("CD", 5), ("A", 100), ("ABD", 200)] },
  Key { name: "gold", questions: [("B", 100), ("AC", 5), ("BCD", 200)] },
]

fn points(hundredths: Int) -> Text { "{hundredths / 100}.{(hundredths % 100).zero_pad(2)}" }

fn exam_json() -> Text {
  versions = keys.map(key => {
    questions = key.questions.map(
      ((correct, worth)) => "\{\"correct\":\"{correct}\",\"points\":{points(worth)}}"
    )
    "\{\"name\":\"{key.name}\",\"questions\":[{questions.join(",")}]}"
  })

  "\{\"name\":\"Quiz\",\"options\":4,\"versions\":[{versions.join(",")}]}"
}

// With so few of each, the same file is often sent twice.
type Student = al | bo

table Row | letters: Str | cells: Str {
  blank   | ""           | "0000"
  a       | "A"          | "1000"
  bd      | "BD"         | "0101"
  abc     | "ABC"        | "1110"
  cd      | "CD"         | "0011"
  full    | "ABCD"       | "1111"
}

// A torn file has lost its last row.
data File { student: Student, rows: [Row; 3], is_torn: Bool }

fn File.name(self) -> Text { "{@student.name}.txt" }

fn File.content(self) -> Text {
  rows = @rows[..if @is_torn { 2 } else { 3 }].map(row => row.cells)
  "student: {@student.name}\n{rows.join("\n")}"
}

fn File.right_marks(self, key: Key, at: Int) -> Int {
  @rows[at].letters.bytes.count(letter => key.questions[at].0.bytes.has(letter))
}

fn File.best_keys(self) -> List<Key> {
  agreements = keys.map(key => [0, 1, 2].sum(at => @right_marks(key, at)))
  var best = List<Key>()
  for at, key in keys {
    if agreements[at] == agreements.max() { best.push(key) }
  }

  best
}

fn File.total(self, key: Key) -> Int {
  [0, 1, 2].sum(at => {
    (correct, worth) = key.questions[at]
    right = @right_marks(key, at)
    wrong = @rows[at].letters.size - right
    worth * max(right - wrong, 0) / correct.size
  })
}

data Saved { id: Text, file: File, settled_as: Key? = none }

// The columns that the lists and the spreadsheet share.
data Line is csv.Csv { student: Text, status: Text, version: Text, total: Text, file: Text }

fn Saved.line(self) -> Line {
  (status, key): (Str, Key?) = if @file.is_torn {
    ("unreadable", none)
  } else if @settled_as is some(chosen) {
    ("settled", chosen)
  } else if @file.best_keys() is [only] {
    ("graded", only)
  } else {
    ("ambiguous", none)
  }

  total = key.map(it => points(@file.total(it))) else ""
  Line {
    student: @file.student.name,
    status,
    version: key?.name else "",
    total,
    file: @file.name(),
  }
}

type Points = Decimal(2)

data Listed is Json {
  id: Text,
  file_name: Text,
  student: Text,
  status: Text,
  version: Text = "",
  total: Points?,
}

data Page is Json { sheets: List<Listed>, next: Text? }

// Reads a list two sheets at a time, and returns them in order of id.
fn read_list(teacher: TestClient, path: Str) -> List<(Text, Line)> {
  var lines = List<(Text, Line)>(), from = ""
  loop {
    page = json.decode<Page>(teacher.get("{path}?limit=2&from={from}").body)
    for Listed { id, file_name, student, status, version, total } in page.sheets {
      lines.push(
        (id, Line { student, status, version, total: total?.text() else "", file: file_name })
      )
    }

    from = page.next else return lines.sorted_by(((id, _)) => id[..])
  }
}

fn expect_to_show(teacher: TestClient, exam: Str, model: [Saved]) {
  lines = model.map(saved => (saved.id, saved.line())).sorted_by(((id, _)) => id[..])
  expect read_list(teacher, "{exam}/sheets") == lines
  expect read_list(teacher, "{exam}/review") == lines.filter(((_, line)) => line.total == "")

  rows = csv.decode<Line>(teacher.get("{exam}/grades.csv").body, ',')
  expect rows.map(row => "{row}").sorted() == lines.map(((_, line)) => "{line}").sorted()

  for saved in model {
    expect teacher.get("{exam}/sheets/{saved.id}/file").body == saved.file.content()
  }
}

type Sender = teacher | assistant | scanner
type Files = List<File> where 1 <= it.size <= 4
type KeyIndex = Int where 0 <= it < 4

// `sheet` picks one of the saved sheets, and `resend` sends them all again.
type Action =
  | send(Sender, Files)
  | resend(Sender)
  | settle(sheet: u8, key: KeyIndex)
  | delete(sheet: u8)
  | lose_power

type Actions = List<Action> where it.size <= 10

fn send(client: TestClient, course: Str, files: [File], edit model: List<Saved>) {
  reply = upload(client, course, files.map(file => (file.name(), file.content())))
  expect reply.int_at("sheets.size") == files.size
  for i, file in files {
    id = reply.text_at("sheets.{i}.id")
    earlier = model.first_where(saved => saved.file.content() == file.content())?.id
    expect reply.json_at("sheets.{i}.is_repeat") == "{earlier is not none}"
    if earlier is some(earlier_id) {
      expect id == earlier_id
    } else {
      model.push(Saved { id, file })
    }
  }
}

test "the server agrees with a plain list of sheets" (first: Files, actions: Actions) {
  set_time_limit(5m)
  with_server(() => {
    ann = sign_up("ann")
    course = add_course(ann)
    exam = "{course}/exams/{ann.post("{course}/exams", exam_json()).text_at("id")}"
    senders = [ann, new_assistant(ann, course, "tom").0, new_scanner(ann, course).0]

    var model = List<Saved>()
    for action in [Action.send(:teacher, first)] + actions {
      match action {
        :send(sender, files) => send(senders[Int(sender)], course, files, edit model)
        :resend(sender) => if not model.is_empty() {
          send(senders[Int(sender)], course, model.map(saved => saved.file), edit model)
        }
        :settle(sheet, key) => if not model.is_empty() {
          edit saved = model[Int(sheet) % model.size]
          choice = json.object().put("version", keys[key].name).finish()
          status = ann.put("{exam}/sheets/{saved.id}/version", choice).status()
          expect status == if saved.file.is_torn { 409 } else { 200 }
          if not saved.file.is_torn { saved.settled_as = keys[key] }
        }
        :delete(sheet) => if not model.is_empty() {
          removed = model.remove(Int(sheet) % model.size)
          expect ann.delete("{exam}/sheets/{removed.id}").status() == 204
        }
        :lose_power => {
          power_loss()
          start([])
        }
      }

      expect_to_show(ann, exam, model)
    }
  })
}
