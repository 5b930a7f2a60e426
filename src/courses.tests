import server/scenarios { anonymous }
import ./helpers { sign_up, with_server }

with scenarios

test "a member can create a course, which needs a name" {
  with_server(() => {
    ann = sign_up("ann")
    created = ann.post("/courses", `{"name":"Biology"}`)
    expect created.status() == 201 and created.text_at("name") == "Biology"
    expect ann.get("/courses").text_at("courses.0.id") == created.text_at("id")
    expect ann.post("/courses", `{"name":" "}`).status() == 400
    expect anonymous().post("/courses", `{"name":"Biology"}`).status() == 401
  })
}
