// Steps that the tests of the routes share.
import json
import server/scenarios { TestClient, anonymous, as_user }
import ./main

pub fn with_server(scene: fn()) { scenarios.run(main.main, scene) }

pub fn sign_up(name: Str) -> TestClient {
  as_user(name).with_login(anonymous().post("/join", "name={name}&password={name}+password", :form))
}

pub fn log_in(name: Str) -> TestClient {
  as_user(name)
    .with_login(anonymous().post("/login", "name={name}&password={name}+password", :form))
}

// Returns the new course's path.
pub fn add_course(teacher: TestClient) -> Text {
  reply = teacher.post("/courses", json.object().put("name", "{teacher.name}'s course").finish())
  "/courses/{reply.text_at("id")}"
}
