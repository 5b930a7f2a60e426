// The stored data, and the rules that it follows. Rows are kept in memory, and each change is
// synced to a log on disk before its response is sent.
import server/private_rows { Private }
import server/saved_state { Tx }
import server/store
import ./exam { Exam, Name }

// Whoever creates a course is its teacher.
pub data Course { name: Name, teacher: Text }

pub data CourseIndexes { teacher: store.Index<Text> }

pub CourseIndexes is store.Indexes<Text, Course> {
  fn add_keys(edit self, _id: Text, course: Course) { @teacher.add(course.teacher) }
}

pub data ExamIndexes { name: store.Index<(Text, Text)> }

pub ExamIndexes is store.Indexes<(Text, Text), Private<Exam>> {
  fn add_keys(edit self, key: (Text, Text), stored: Private<Exam>) {
    @name.add_unique((key.0, stored.read_for_index(@name).name))
  }
}

// A `Private` row is owned by its course, and can only be read through access.stet.
pub type State {
  pub courses: store.Table<Text, Course, store.InMemory, CourseIndexes> = store.Table(),

  // By course and id.
  pub exams: store.Table<(Text, Text), Private<Exam>, store.InMemory, ExamIndexes> = store.Table(),
}

pub State is store.Tables

pub fn State.is_teacher(self, user_id: Str, course: Str) -> Bool {
  @courses.get(course) is some(row) and row.teacher == user_id
}

pub const database = saved_state.Database<State>.new()

pub State is saved_state.Stored {
  keeps_members = true

  // This runs after every change, whichever route made it. If a rule is broken, nothing is saved.
  fn rules(before: State, after: State, edit tx: Tx) {
    // A new table won't compile until it's listed here.
    State { courses, exams } = after

    by_teacher = courses.all_old_rows(before.courses, course => course.teacher == tx.user_id)
      and courses.all_new_values(before.courses, course => course.teacher, id => id == tx.user_id)
    tx.guard_rule("only its teacher can change a course", by_teacher)

    own_exams = exams.all_changes(before.exams, ((course, _), _, new) => {
      before.is_teacher(tx.user_id, course) and (new is none or new?.owner == course)
    })

    tx.guard_rule("only a course's teacher can add or remove its exams", own_exams)

    exams_are_fixed = exams.all_changes(before.exams, (_, was, new) => was is none or new is none)
    tx.guard_rule("an exam never changes", exams_are_fixed)

    // A quota has a message, so going over it gets 409 and that text, and not 500.
    tx.guard_rule(
      "a teacher has at most 200 courses",
      courses.count_by(it => it.teacher, tx.user_id) <= 200,
      message: "A teacher can have at most 200 courses.",
    )

    tx.guard_rule(
      "a course has at most 200 exams",
      exams.all_changes(before.exams, ((course, _), _, _) => exams.count_under(course) <= 200),
      message: "A course can have at most 200 exams.",
    )
  }
}
