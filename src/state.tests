// These tests break each rule in `State.rules` on purpose. The routes never do, so nothing else
// would notice if a rule were weakened or removed.

fn course_of(teacher: Str) -> Course { Course { name: "Biology", teacher } }

// Ann teaches the course "bio".
fn sample_state() -> State {
  var state = State {}
  state.courses.insert("bio", course_of("ann"))
  state
}

// Returns whether the rules let `user_id` make this edit to the sample state.
fn is_allowed(user_id: Str, make_edit: fn(edit State)) -> Bool {
  before = sample_state()
  var after = copy before, tx = saved_state.fake_tx(user_id, Moment.epoch())
  make_edit(edit after)
  saved_state.run_rules(before, after, edit tx)
  tx.broken_rule is none
}

test "only its teacher can change a course" {
  expect is_allowed("bo", state => state.courses.insert("art", course_of("bo")))
  expect not is_allowed("bo", state => state.courses.insert("art", course_of("ann")))
  expect not is_allowed("bo", state => state.courses.put("bio", course_of("bo")))
  expect not is_allowed("bo", state => state.courses.remove("bio"))
}

test "a teacher has at most 200 courses" {
  expect is_allowed(
    "ann",
    state => for i in 1..200 { state.courses.insert("{i}", course_of("ann")) },
  )
  expect not is_allowed(
    "ann",
    state => for i in 0..200 { state.courses.insert("{i}", course_of("ann")) },
  )
}
