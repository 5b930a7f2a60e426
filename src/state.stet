// The stored data, and the rules that it follows. Rows are kept in memory, and each change is
// synced to a log on disk before its response is sent.
import server/saved_state { Tx }
import server/store

pub type CourseName = Text
  where not it.is_blank() and it.size <= 200, "must have 1 to 200 bytes, and not be blank"

// Whoever creates a course is its teacher.
pub data Course { name: CourseName, teacher: Text }

pub data CourseIndexes { teacher: store.Index<Text> }

pub CourseIndexes is store.Indexes<Text, Course> {
  fn add_keys(edit self, _id: Text, course: Course) { @teacher.add(course.teacher) }
}

pub type State {
  pub courses: store.Table<Text, Course, store.InMemory, CourseIndexes> = store.Table(),
}

pub State is store.Tables

pub const database = saved_state.Database<State>.new()

pub State is saved_state.Stored {
  keeps_members = true

  // This runs after every change, whichever route made it. If a rule is broken, nothing is saved.
  fn rules(before: State, after: State, edit tx: Tx) {
    // A new table won't compile until it's listed here.
    State { courses } = after

    by_teacher = courses.all_old_rows(before.courses, course => course.teacher == tx.user_id)
      and courses.all_new_values(before.courses, course => course.teacher, id => id == tx.user_id)
    tx.guard_rule("only its teacher can change a course", by_teacher)

    // A quota has a message, so going over it gets 409 and that text, and not 500.
    tx.guard_rule(
      "a teacher has at most 200 courses",
      courses.count_by(it => it.teacher, tx.user_id) <= 200,
      message: "A teacher can have at most 200 courses.",
    )
  }
}
