import server/scenarios { anonymous }
import ./helpers {
  new_assistant, add_sheet, perfect, quiz_json, sheet, sign_up, upload, with_quiz, with_server,
}

with scenarios

test "a member can create a course, which needs a name" {
  with_server(() => {
    ann = sign_up("ann")
    created = ann.post("/courses", `{"name":"Biology"}`)
    expect created.status() == 201 and created.text_at("name") == "Biology"
    expect ann.get("/courses").text_at("courses.0.id") == created.text_at("id")
    expect ann.post("/courses", `{"name":" "}`).status() == 400
    expect anonymous().post("/courses", `{"name":"Biology"}`).status() == 401
  })
}

test "an assistant can find the exam and upload to it, until they're removed" {
  with_quiz((ann, course, quiz) => {
    (tom, place) = new_assistant(ann, course, "tom")
    expect ann.put(place, "").status() == 204
    expect ann.get("{course}/assistants").int_at("assistants.size") == 1
    expect tom.get("/courses").text_at("courses.0.role") == "assistant"
    expect tom.get("{course}/exams").text_at("exams.0.name") == "Quiz"
    uploaded = add_sheet(tom, course, sheet("s1", perfect))
    expect ann.get("{quiz}/sheets/{uploaded}").text_at("status") == "graded"

    expect ann.delete(place).status() == 204 and ann.delete(place).status() == 404
    expect upload(tom, course, [sheet("s2", perfect)]).status() == 404
    expect tom.get("/courses").int_at("courses.size") == 0
    expect ann.get("{quiz}/sheets").int_at("sheets.size") == 1
  })
}

test "an assistant can't see keys or grades, or change anything else" {
  with_quiz((ann, course, quiz) => {
    (tom, place) = new_assistant(ann, course, "tom")
    uploaded = "{quiz}/sheets/{add_sheet(tom, course, sheet("s1", perfect))}"
    for path in [
      quiz,
      "{quiz}/grades.csv",
      "{quiz}/sheets",
      "{quiz}/review",
      uploaded,
      "{uploaded}/file",
    ] {
      expect tom.get(path).status() == 403
    }

    for path in [quiz, uploaded, place] { expect tom.delete(path).status() == 403 }
    expect tom.put("{uploaded}/version", `{"version":"red"}`).status() == 403
    expect tom.put(place, "").status() == 403
    expect tom.post("{course}/exams", quiz_json("Other")).status() == 403
  })
}

test "only another member can be an assistant" {
  with_quiz((ann, course, _) => {
    own_id = anonymous().post("/login", "name=ann&password=ann+password", :form).text_at("id")
    expect ann.put("{course}/assistants/{own_id}", "").status() == 409
    expect ann.put("{course}/assistants/nobody", "").status() == 404
  })
}

// The test of two worlds in main.tests can't make up these two requests.
test "an outsider's exam or batch is refused as if the course didn't exist" {
  with_quiz((_, course, _) => {
    bo = sign_up("bo")
    path = each(course, "/courses/unknown")
    for reply in [
      bo.post("{path}/exams", quiz_json("Quiz")),
      upload(bo, path, [sheet("s1", perfect)]),
    ] {
      expect reply.status() == 404 and reply.body == bo.get("/courses/unknown/exams").body
    }
  })
}
