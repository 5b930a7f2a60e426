// Runs generated actions on the server and on a plain list of sheets, and compares all that the
// teacher is shown. The list is graded by counting letters, with none of the server's code.
import csv
import json { Json }
import server/scenarios { TestClient, power_loss, start }
import ./helpers {
  add_course, new_assistant, new_scanner, sign_up, upload, with_bonus, with_server,
}

with scenarios

// The first answer is the correct one, and `worth` is in hundredths.
data Asked { answers: List<Text>, worth: Int, is_dropped: Bool = false }
data Key { name: Text, questions: List<Asked> }

fn key_of(name: Str, questions: [(Str, Int)]) -> Key {
  Key { name, questions: questions.map(((correct, worth)) => Asked { answers: [correct], worth }) }
}

// Most shares don't divide evenly.
const first_keys: List<Key> = [
  key_of("red", [("A", 100), ("BCD", 200), ("AC", 5)]),
  key_of("green", [("ABC", 200), ("BD", 5), ("D", 100)]),
  key_of("blue", [("CD", 5), ("A", 100), ("ABD", 200)]),
  key_of("gold", [("B", 100), ("AC", 5), ("BCD", 200)]),
]

// All that the teacher can correct. `bonus` is in hundredths.
data Marking { keys: List<Key>, bonus: Int }

fn letters_in_both(a: Str, b: Str) -> Int { a.bytes.count(letter => b.bytes.has(letter)) }

fn Key.maximum(self) -> Int {
  @questions.filter(it => not it.is_dropped).sum(it => it.worth)
}

// The positions of the keys that agree most with the letters that are marked on each question.
fn best_keys(keys: [Key], marked: [Text]) -> List<Int> {
  agreements = keys.map(key => [0, 1, 2].sum(at => {
    key.questions[at].answers.map(answer => letters_in_both(marked[at], answer)).sorted().last()
      else panic("a question has an answer")
  }))

  var best = List<Int>()
  for at, agreement in agreements {
    if agreement == agreements.max() { best.push(at) }
  }

  best
}

fn are_acceptable(keys: [Key]) -> Bool {
  every at, key in keys {
    key.maximum() > 0
      and key.maximum() == keys[0].maximum()
      and key.questions.all(it => not it.answers.has(""))
      and key.questions.all(
        it => Set.of(it.answers).size == it.answers.size and it.answers.size <= 4
      )
      and best_keys(keys, key.questions.map(it => it.answers[0])) == [at]
  }
}

fn points(hundredths: Int) -> Text { "{hundredths / 100}.{(hundredths % 100).zero_pad(2)}" }

fn versions_json(keys: [Key]) -> Text {
  versions = keys.map(key => {
    questions = key.questions.map(
      it => json.object()
        .put("correct", it.answers[0])
        .put("points", Points.units(it.worth))
        .put("also", copy it.answers[1..])
        .put("dropped", it.is_dropped)
        .finish()
    )
    "\{\"name\":\"{key.name}\",\"questions\":[{questions.join(",")}]}"
  })

  "[{versions.join(",")}]"
}

// With so few of each, the same file is often sent twice.
type Student = al | bo

table Row | letters: Str | cells: Str {
  blank   | ""           | "0000"
  a       | "A"          | "1000"
  bd      | "BD"         | "0101"
  abc     | "ABC"        | "1110"
  cd      | "CD"         | "0011"
  full    | "ABCD"       | "1111"
}

// A torn file has lost its last row.
data File { student: Student, rows: [Row; 3], is_torn: Bool }

fn File.name(self) -> Text { "{@student.name}.txt" }

fn File.content(self) -> Text {
  rows = @rows[..if @is_torn { 2 } else { 3 }].map(row => row.cells)
  "student: {@student.name}\n{rows.join("\n")}"
}

fn File.earned(self, key: Key) -> Int {
  [0, 1, 2].sum(at => {
    Asked { answers, worth, is_dropped } = key.questions[at]
    if is_dropped { return 0 }

    marked = @rows[at].letters
    credits = answers.map(answer => {
      right = letters_in_both(marked, answer)
      wrong = marked.size - right
      worth * max(right - wrong, 0) / answer.size
    })

    credits.max() else panic("a question has an answer")
  })
}

// No grade is kept, so each is worked out afresh from the current keys and bonus.
data Saved { id: Text, file: File, settled_as: KeyIndex? = none }

fn Saved.best_keys(self, keys: [Key]) -> List<Int> {
  best_keys(keys, @file.rows.map(row => "{row.letters}"))
}

// The columns that the lists and the spreadsheet share.
data Line is csv.Csv { student: Text, status: Text, version: Text, total: Text, file: Text }

fn Saved.line(self, marking: Marking) -> Line {
  Marking { keys, bonus } = marking
  (status, key): (Str, Key?) = if @file.is_torn {
    ("unreadable", none)
  } else if @settled_as is some(chosen) {
    ("settled", keys[chosen])
  } else if @best_keys(keys) is [only] {
    ("graded", keys[only])
  } else {
    ("ambiguous", none)
  }

  total = key.map(it => points(min(@file.earned(it) + bonus, it.maximum()))) else ""
  Line {
    student: @file.student.name,
    status,
    version: key?.name else "",
    total,
    file: @file.name(),
  }
}

type Points = Decimal(2)

data Listed is Json {
  id: Text,
  file_name: Text,
  student: Text,
  status: Text,
  version: Text = "",
  total: Points?,
  tied: List<Text> = [],
}

fn Saved.listed(self, marking: Marking) -> Listed {
  Line { student, status, version, total, file } = @line(marking)
  tied: List<Text> = if status == "ambiguous" {
    @best_keys(marking.keys).map(at => marking.keys[at].name)
  } else {
    []
  }

  Listed {
    id: @id,
    file_name: file,
    student,
    status,
    version,
    total: json.try_decode<Points>(total),
    tied,
  }
}

data Page is Json { sheets: List<Listed>, next: Text? }

// Reads a list two sheets at a time, and returns them in order of id.
fn read_list(teacher: TestClient, path: Str) -> List<Listed> {
  var sheets = List<Listed>(), from = ""
  loop {
    page = json.decode<Page>(teacher.get("{path}?limit=2&from={from}").body)
    sheets.extend(page.sheets)
    from = page.next else return sheets.sorted_by(sheet => sheet.id[..])
  }
}

fn expect_to_show(teacher: TestClient, exam: Str, marking: Marking, model: [Saved]) {
  sheets = model.map(saved => saved.listed(marking)).sorted_by(sheet => sheet.id[..])
  expect read_list(teacher, "{exam}/sheets") == sheets
  expect read_list(teacher, "{exam}/review") == sheets.filter(sheet => sheet.total is none)
  shown = teacher.get(exam)
  expect shown.json_at("maximum") == points(marking.keys[0].maximum())
  expect if marking.bonus == 0 {
    not shown.contains("bonus")
  } else {
    shown.json_at("bonus") == points(marking.bonus)
  }

  rows = csv.decode<Line>(teacher.get("{exam}/grades.csv").body, ',')
  expect rows.map(row => "{row}").sorted() == model.map(saved => "{saved.line(marking)}").sorted()

  for saved in model {
    expect teacher.get("{exam}/sheets/{saved.id}/file").body == saved.file.content()
  }
}

type Sender = teacher | assistant | scanner
type Files = List<File> where 1 <= it.size <= 4
type KeyIndex = Int where 0 <= it < 4

type QuestionIndex = Int where 0 <= it < 3

// Some edits give keys that are refused. The last two go by one of red's questions, and also change
// those in the other versions that are worth as much.
type Edit =
  | replace_answers(KeyIndex, QuestionIndex, Row)
  | add_answer(KeyIndex, QuestionIndex, Row)
  | drop_in_one(KeyIndex, QuestionIndex)
  | drop_or_restore(QuestionIndex)
  | add_points(QuestionIndex, hundredths: u8)

type Edits = List<Edit> where it.size <= 4

fn apply(edit keys: List<Key>, change: Edit) {
  match change {
    :replace_answers(key, at, row) => keys[key].questions[at].answers = [row.letters]
    :add_answer(key, at, row) => keys[key].questions[at].answers.push(row.letters)
    :drop_in_one(key, at) => keys[key].questions[at].is_dropped = true
    :drop_or_restore(at) => edit_alike(edit keys, at, it => it.is_dropped = not it.is_dropped)
    :add_points(at, hundredths) => edit_alike(edit keys, at, it => it.worth += hundredths)
  }
}

fn edit_alike(edit keys: List<Key>, at: QuestionIndex, change: fn(edit Asked)) {
  worth = keys[0].questions[at].worth
  for edit key in keys {
    for edit question in key.questions {
      if question.worth == worth { change(edit question) }
    }
  }
}

// In hundredths. The first keys' maximum is 305, so some totals have room for a bonus and some
// don't.
type Bonus = Int where 0 <= it <= 400

// Without `edits`, it has no `versions`.
data Correction { edits: Edits?, bonus: Bonus? }

data Change is Json { before: Listed, after: Listed }
data Report is Json { maximum: Points, changes: List<Change> }

fn correct(
  teacher: TestClient,
  exam: Str,
  correction: Correction,
  preview: Bool,
  edit marking: Marking,
  model: [Saved],
) {
  var new = copy marking, fields = "\"preview\":{preview}"
  if correction.edits is some(edits) {
    for change in edits { apply(edit new.keys, change) }
    fields.add(",\"versions\":{versions_json(new.keys)}")
  }

  if correction.bonus is some(bonus) {
    new.bonus = bonus
    fields.add(",\"bonus\":{points(bonus)}")
  }

  reply = teacher.put("{exam}/keys", "\{{fields}}")
  is_acceptable =
    are_acceptable(new.keys) and (correction.edits is not none or correction.bonus is not none)
  expect reply.status() == if is_acceptable { 200 } else { 400 }
  if not is_acceptable { return }

  changes = model
    .sorted_by(saved => (saved.file.student.name, saved.id[..]))
    .map(saved => Change { before: saved.listed(marking), after: saved.listed(new) })
    .filter(change => change.before != change.after)
  expect json.decode<Report>(reply.body)
    == Report { maximum: Points.units(new.keys[0].maximum()), changes }
  if not preview { marking = new }
}

// `sheet` picks one of the saved sheets, and `resend` sends them all again.
type Action =
  | send(Sender, Files)
  | resend(Sender)
  | settle(sheet: u8, key: KeyIndex)
  | delete(sheet: u8)
  | correct(Correction)
  | preview(Correction)
  | lose_power

type Actions = List<Action> where it.size <= 10

fn send(client: TestClient, course: Str, files: [File], edit model: List<Saved>) {
  reply = upload(client, course, files.map(file => (file.name(), file.content())))
  expect reply.int_at("sheets.size") == files.size
  for i, file in files {
    id = reply.text_at("sheets.{i}.id")
    earlier = model.first_where(saved => saved.file.content() == file.content())?.id
    expect reply.json_at("sheets.{i}.is_repeat") == "{earlier is not none}"
    if earlier is some(earlier_id) {
      expect id == earlier_id
    } else {
      model.push(Saved { id, file })
    }
  }
}

test "the server agrees with a plain list of sheets" (
  bonus: Bonus?,
  first: Files,
  actions: Actions,
) {
  set_time_limit(5m)
  with_server(() => {
    ann = sign_up("ann")
    course = add_course(ann)
    form = "\{\"name\":\"Quiz\",\"options\":4,\"versions\":{versions_json(first_keys)}}"
    body = bonus.map(it => with_bonus(form, points(it))) else form
    exam = "{course}/exams/{ann.post("{course}/exams", body).text_at("id")}"
    senders = [ann, new_assistant(ann, course, "tom").0, new_scanner(ann, course).0]

    var marking = Marking { keys: first_keys, bonus: bonus else 0 }, model = List<Saved>()
    for action in [Action.send(:teacher, first)] + actions {
      match action {
        :send(sender, files) => send(senders[Int(sender)], course, files, edit model)
        :resend(sender) => if not model.is_empty() {
          send(senders[Int(sender)], course, model.map(saved => saved.file), edit model)
        }
        :settle(sheet, key) => if not model.is_empty() {
          edit saved = model[Int(sheet) % model.size]
          choice = json.object().put("version", marking.keys[key].name).finish()
          status = ann.put("{exam}/sheets/{saved.id}/version", choice).status()
          expect status == if saved.file.is_torn { 409 } else { 200 }
          if not saved.file.is_torn { saved.settled_as = key }
        }
        :delete(sheet) => if not model.is_empty() {
          removed = model.remove(Int(sheet) % model.size)
          expect ann.delete("{exam}/sheets/{removed.id}").status() == 204
        }
        :correct(sent) => correct(ann, exam, sent, preview: false, edit marking, model)
        :preview(sent) => correct(ann, exam, sent, preview: true, edit marking, model)
        :lose_power => {
          power_loss()
          start([])
        }
      }

      expect_to_show(ann, exam, marking, model)
    }
  })
}
