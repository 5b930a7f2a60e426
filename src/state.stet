// The stored data, and the rules that it follows. Rows are kept in memory, and each change is
// synced to a log on disk before its response is sent.
import codec
import sha256
import server/api_keys
import server/attachments
import server/members { Members }
import server/private_rows { Private }
import server/saved_state { Tx }
import server/store
import ./exam { Exam, Name }
import ./outcome { Outcome }

// Whoever creates a course is its teacher. `teacher` and `assistants` are members' ids.
pub data Course { name: Name, teacher: Text, assistants: List<Text> = [] }

pub data CourseIndexes { teacher: store.Index<Text>, assistant: store.Index<Text> }

pub CourseIndexes is store.Indexes<Text, Course> {
  fn add_keys(edit self, _id: Text, course: Course) {
    @teacher.add(course.teacher)
    for assistant in course.assistants { @assistant.add(assistant) }
  }
}

pub data ExamIndexes { name: store.Index<(Text, Text)> }

pub ExamIndexes is store.Indexes<(Text, Text), Private<Exam>> {
  fn add_keys(edit self, key: (Text, Text), stored: Private<Exam>) {
    @name.add_unique((key.0, stored.read_for_index(@name).name))
  }
}

// An uploaded file, and what became of it. The file is kept for as long as this row is.
pub data Sheet { file_name: Text, file: attachments.File, uploaded_at: Moment, outcome: Outcome }

// The same file always gets the same id, so a batch can safely be sent again. The name counts too,
// since two students' damaged files may have the same contents.
pub fn sheet_id(exam_id: Str, file_name: Str, content_hash: [u8]) -> Text {
  codec.hex(sha256.sha256(concat([content_hash, "{exam_id}/{file_name}"]))[..16])
}

// Whether nothing that came from the upload differs. Only its version and its grade may.
pub fn Sheet.is_same_upload(self, other: Sheet) -> Bool {
  @file_name == other.file_name
    and @file == other.file
    and @uploaded_at == other.uploaded_at
    and (@outcome == other.outcome
      or (@outcome.scan() is not none and @outcome.scan() == other.outcome.scan()))
}

// A `Private` row is owned by its course, and can only be read through access.stet.
pub type State {
  pub courses: store.Table<Text, Course, store.InMemory, CourseIndexes> = store.Table(),

  // By course and id.
  pub exams: store.Table<(Text, Text), Private<Exam>, store.InMemory, ExamIndexes> = store.Table(),

  // By course, exam and id.
  pub sheets: store.Table<(Text, Text, Text), Private<Sheet>> = store.Table(),
}

pub State is store.Tables

pub fn State.is_teacher(self, user_id: Str, course: Str) -> Bool {
  @courses.get(course) is some(row) and row.teacher == user_id
}

pub fn State.is_assistant(self, user_id: Str, course: Str) -> Bool {
  @courses.get(course) is some(row) and row.assistants.has(user_id)
}

fn is_scanner(everyone: Members, user_id: Str, course: Str) -> Bool {
  key_id = user_id.strip_prefix("key:") else return false
  api_keys.list(everyone, :team(course)).any(key => key.id == key_id)
}

// Whether a sheet is still there, is settled as it was, and is right for the corrected exam. If it
// has changed, the rule on every changed sheet tests that last part, which is too slow to do twice.
fn is_regraded(before: State, after: State, key: (Text, Text, Text), corrected: Exam) -> Bool {
  reader = private_rows.read_as(key.0)
  (some(earlier), some(later)) = (before.sheets.get(key), after.sheets.get(key)) else return false
  earlier.read(reader) is some(was)
    and later.read(reader) is some(sheet)
    and sheet.outcome.settled_version() == was.outcome.settled_version()
    and (sheet.outcome != was.outcome or sheet.outcome.is_right_for(corrected))
}

// Every saved sheet has an exam, and its outcome follows from that exam's keys. `is_right_for` is
// proved to return, so the `if` here leaves no sheet out, and only saves the prover showing it
// again.
spec fn State.is_rightly_graded(self) -> Bool {
  every key: (Text, Text, Text) {
    if @sheets.row(key) is some(stored) {
      spec reader = private_rows.read_as(key.0)
      stored.read(reader) is some(sheet)
        and @exams.row((key.0, key.1)) is some(stored_exam)
        and stored_exam.read(reader) is some(exam)
        and if sheet.outcome.is_right_for(exam) returns is_right { is_right }
    }
  }
}

pub proof fn a_new_store_is_rightly_graded() { claim State {}.is_rightly_graded() }

pub const database = saved_state.Database<State>.new()

pub State is saved_state.Stored {
  keeps_members = true
  keeps_files = true

  // This runs after every change, whichever route made it. If a rule is broken, nothing is saved.
  fn rules(before: State, after: State, edit tx: Tx) {
    // A new table won't compile until it's listed here.
    State { courses, exams, sheets } = after

    by_teacher = courses.all_old_rows(before.courses, course => course.teacher == tx.user_id)
      and courses.all_new_values(before.courses, course => course.teacher, id => id == tx.user_id)
    kept_by_teacher = tx.keeps_rule("only its teacher can change a course", by_teacher)
    proved require kept_by_teacher

    own_exams = exams.all_changes(before.exams, ((course, _), _, new) => {
      before.is_teacher(tx.user_id, course) and (new is none or new?.owner == course)
    })

    kept_own_exams = tx.keeps_rule("only a course's teacher can change its exams", own_exams)
    proved require kept_own_exams

    layouts_are_fixed = exams.all_changes(before.exams, ((course, _), was, new) => {
      (some(earlier), some(later)) = (was, new) else return true
      reader = private_rows.read_as(course)
      earlier.read(reader) is some(exam)
        and later.read(reader) is some(corrected)
        and corrected.has_layout_of(exam)
    })

    kept_layouts_are_fixed =
      tx.keeps_rule("only an exam's answers, points and bonus can change", layouts_are_fixed)
    proved require kept_layouts_are_fixed

    // The rules on sheets don't see one that a correction has left alone.
    all_regraded = exams.all_changes(before.exams, (key, was, new) => {
      (some(_), some(later)) = (was, new) else return true
      corrected = later.read(private_rows.read_as(key.0)) else return false
      before.sheets.keys_in(:under(key)).all(it => is_regraded(before, after, it, corrected))
    })

    kept_all_regraded = tx.keeps_rule(
      "a correction keeps and regrades every sheet, and settles none differently",
      all_regraded,
    )
    proved require kept_all_regraded

    // This one isn't proved, since a proof can't tell that `is_scanner` agrees with the route's
    // check.
    by_uploader = sheets.all_changes(before.sheets, ((course, _, _), _, _) => {
      before.is_teacher(tx.user_id, course)
        or before.is_assistant(tx.user_id, course)
        or is_scanner(tx.members, tx.user_id, course)
    })

    tx.guard_rule("only a course's uploaders can add sheets", by_uploader)

    own_sheets = sheets.all_changes(before.sheets, ((course, _, _), was, _) => {
      was is none or before.is_teacher(tx.user_id, course)
    })

    kept_own_sheets = tx.keeps_rule("only its teacher can change or delete a sheet", own_sheets)
    proved require kept_own_sheets

    rightly_graded = sheets.all_changes(before.sheets, ((course, exam_id, _), _, new) => {
      stored = new else return true
      reader = private_rows.read_as(course)
      sheet = stored.read(reader) else return false

      // `get` would copy the exam for each sheet.
      is_right = exams.read((course, exam_id), stored_exam => {
        stored_exam.read(reader) is some(exam) and sheet.outcome.is_right_for(exam)
      })

      is_right == true
    })

    kept_rightly_graded =
      tx.keeps_rule("a sheet's outcome follows from its marks and its exam's keys", rightly_graded)
    proved require kept_rightly_graded

    uploads_are_fixed = sheets.all_changes(before.sheets, ((course, _, _), was, new) => {
      (some(earlier), some(later)) = (was, new) else return true
      reader = private_rows.read_as(course)
      earlier.read(reader) is some(sheet)
        and later.read(reader) is some(changed)
        and sheet.is_same_upload(changed)
    })

    kept_uploads_are_fixed =
      tx.keeps_rule("a saved sheet's file, student and marks never change", uploads_are_fixed)
    proved require kept_uploads_are_fixed

    // Only its teacher can change a saved sheet, so nobody else can settle one.
    added_unsettled = sheets.all_changes(before.sheets, ((course, _, _), was, new) => {
      (none, some(added)) = (was, new) else return true
      added.read(private_rows.read_as(course)) is some(sheet)
        and sheet.outcome is not :settled(_, _)
    })

    kept_added_unsettled = tx.keeps_rule("a sheet isn't settled when it's added", added_unsettled)
    proved require kept_added_unsettled

    // The store hashes each file itself, so this also catches a row that got another upload's file.
    named_by_file = sheets.all_changes(before.sheets, ((course, exam_id, id), was, new) => {
      (none, some(added)) = (was, new) else return true
      added.read(private_rows.read_as(course)) is some(sheet)
        and codec.from_hex(sheet.file.sha256) is some(hash)
        and id == sheet_id(exam_id, sheet.file_name, hash)
    })

    tx.guard_rule("a sheet's id comes from its file, so no file is saved twice", named_by_file)

    no_strays = exams.all_changes(
      before.exams,
      (key, _, new) => new is not none or sheets.count_under(key) == 0,
    )
    kept_no_strays = tx.keeps_rule("an exam's sheets are deleted with it", no_strays)
    proved require kept_no_strays

    // Each rule above looks at just the rows that changed. Together, they keep all the others
    // right.
    if not tx.skips_proof {
      proved require if before.is_rightly_graded() { after.is_rightly_graded() }
    }

    // A quota has a message, so going over it gets 409 and that text, and not 500.
    tx.guard_rule(
      "a teacher has at most 200 courses",
      courses.count_by(it => it.teacher, tx.user_id) <= 200,
      message: "A teacher can have at most 200 courses.",
    )

    tx.guard_rule(
      "a course has at most 100 assistants",
      courses.all_new_values(
        before.courses,
        course => course.assistants.size,
        count => count <= 100,
      ),
      message: "A course can have at most 100 assistants.",
    )

    tx.guard_rule(
      "a course has at most 200 exams",
      exams.all_changes(before.exams, ((course, _), _, _) => exams.count_under(course) <= 200),
      message: "A course can have at most 200 exams.",
    )

    tx.guard_rule(
      "an exam has at most 10,000 sheets",
      sheets.all_changes(
        before.sheets,
        ((course, exam_id, _), _, _) => sheets.count_under((course, exam_id)) <= 10_000,
      ),
      message: "An exam can have at most 10,000 sheets.",
    )
  }
}
