// Steps that the tests of the routes share.
import json
import server/scenarios { TestClient, anonymous, as_user }
import ./main

pub fn with_server(scene: fn()) { scenarios.run(main.main, scene) }

pub fn sign_up(name: Str) -> TestClient {
  as_user(name).with_login(anonymous().post("/join", "name={name}&password={name}+password", :form))
}

pub fn log_in(name: Str) -> TestClient {
  as_user(name)
    .with_login(anonymous().post("/login", "name={name}&password={name}+password", :form))
}

// Returns the new course's path.
pub fn add_course(teacher: TestClient) -> Text {
  reply = teacher.post("/courses", json.object().put("name", "{teacher.name}'s course").finish())
  "/courses/{reply.text_at("id")}"
}

// Four versions of three questions, which are worth 1, 1 and 2 points.
pub fn quiz_json(name: Str) -> Text {
  versions = `
    {"name":"red","questions":[{"correct":"A"},{"correct":"B"},{"correct":"CD","points":2}]},
    {"name":"green","questions":[{"correct":"B"},{"correct":"C"},{"correct":"AD","points":2}]},
    {"name":"blue","questions":[{"correct":"C"},{"correct":"D"},{"correct":"AB","points":2}]},
    {"name":"gold","questions":[{"correct":"D"},{"correct":"A"},{"correct":"BC","points":2}]}
    `

  "\{\"name\":{json.quote(name)},\"options\":4,\"versions\":[{versions}]}"
}

// Returns the new exam's path.
pub fn add_quiz(teacher: TestClient, course: Str, name: Str = "Quiz") -> Text {
  "{course}/exams/{teacher.post("{course}/exams", quiz_json(name)).text_at("id")}"
}
