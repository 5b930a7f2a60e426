// These tests try every route of the real server, on a simulated network, disk and clock.
import server/access_test { Customer }
import server/request_search
import server/scenarios { anonymous }
import server/two_worlds
import ./helpers {
  new_assistant, new_scanner, add_course, add_quiz, correction_json, log_in, perfect,
  revised_versions, sheet, sign_up, tied, upload, with_bonus, with_server,
}

with scenarios

// Creates one teacher, with a course, assistants, scanners, an exam and some sheets.
fn set_up_customer(name: Str) -> Customer {
  (teacher, spare) = (sign_up(name), log_in(name))
  (course, exam) = (add_course(teacher), "{name}'s quiz")
  quiz = add_quiz(teacher, course, exam)
  batch = upload(
    teacher,
    course,
    [sheet("{name}-1", perfect), sheet("{name}-2", tied), sheet("{name}-3", tied)],
    exam,
  )
  _ = teacher.put("{quiz}/sheets/{batch.text_at("sheets.1.id")}/version", `{"version":"red"}`)
  for preview in [true, false] { _ = teacher.put("{quiz}/keys", correction_json(preview)) }
  _ = teacher.put("{quiz}/keys", `{"bonus":1}`)
  revised = "\{\"name\":\"{name}'s retake\",\"options\":4,\"versions\":{revised_versions}}"
  _ = teacher.post("{course}/exams", with_bonus(revised, "0.5"))
  (assistant, _) = new_assistant(teacher, course, "{name}-assistant")
  (former, place) = new_assistant(teacher, course, "{name}-former")
  (scanner, _) = new_scanner(teacher, course)
  (old_scanner, old_key) = new_scanner(teacher, course)
  Customer {
    people: [teacher, assistant, scanner],
    refused: [
      (assistant, "/courses/:course/* except /courses/:course/batches /courses/:course/exams"),
      (scanner, "/courses/* except /courses/:course/batches"),
    ],
    leavers: [
      (spare, spare.new_request("POST", "/logout", "")),
      (former, teacher.new_request("DELETE", place, "")),
      (old_scanner, teacher.new_request("DELETE", old_key, "")),
    ],
  }
}

// This fails if one teacher can see or change another's data.
test "each route keeps teachers apart" {
  set_time_limit(5m)

  // A member may assist several teachers, so any teacher who's given their id can add them.
  exceptions: List<access_test.Exception> = [
    :shared_input("PUT /courses/:course/assistants/:member", "member"),
  ]
  access_test.run(with_server, set_up_customer, exceptions)
}

// This sends thousands of generated requests, and fails if one breaks a rule in state.stet, causes
// a panic or gets a 500.
test "no sequence of requests breaks a rule" (seed: request_search.Seed) {
  request_search.run(with_server, seed, set_up_customer)
}

// This runs in two worlds, and Ann creates her course in only one. Then Bo and a guest try every
// route, and the test fails if they're sent anything different. It tries each id and word of the
// scene in each input, so a scene with an exam in it is too large to finish, and secrets.tests
// covers keys and grades.
test "no outsider can tell that a course exists" {
  set_time_limit(5m)
  two_worlds.run(with_server, worlds => {
    (ann, bo) = (sign_up("ann"), sign_up("bo"))
    _ = worlds.secretly(
      owner: ann,
      outsiders: [bo, anonymous()],
      () => ann.post("/courses", `{"name":"Biology"}`),
    )
  })
}
