import server/scenarios
import ./helpers { add_course, add_quiz, bad_bonuses, quiz_json, sign_up, with_bonus, with_server }

with scenarios

test "a teacher can save an exam, read its keys back and delete it" {
  with_server(() => {
    ann = sign_up("ann")
    course = add_course(ann)
    quiz = add_quiz(ann, course)

    listed = ann.get("{course}/exams")
    expect listed.int_at("exams.size") == 1 and listed.text_at("exams.0.name") == "Quiz"

    shown = ann.get(quiz)
    expect shown.json_at("maximum") == "4.00" and shown.int_at("question_count") == 3
    expect shown.json_at("versions.1.questions.2") == `{"correct":"AD","points":2.00}`

    expect ann.delete(quiz).status() == 204
    expect ann.get(quiz).status() == 404 and ann.delete(quiz).status() == 404
  })
}

test "an exam is shown with its bonus unless that's 0, and is listed without it" {
  (bonus, shown) = each(("0", ""), ("0.01", "0.01"), ("1000", "1000.00"), (`"2"`, "2.00"))
  with_server(() => {
    ann = sign_up("ann")
    exams = "{add_course(ann)}/exams"
    id = ann.post(exams, with_bonus(quiz_json("Quiz"), bonus)).text_at("id")
    reply = ann.get("{exams}/{id}")
    expect if shown == "" { not reply.contains("bonus") } else { reply.json_at("bonus") == shown }
    expect ann.get(exams).json_at("exams.0")
      == `{"id":"?","name":"Quiz","options":4,"question_count":3,"maximum":4.00}`.replace("?", id)
  })
}

test "an exam with a bad bonus is refused" {
  with_server(() => {
    ann = sign_up("ann")
    exams = "{add_course(ann)}/exams"
    for bonus in bad_bonuses {
      reply = ann.post(exams, with_bonus(quiz_json("Quiz"), bonus))
      expect reply.status() == 400 and reply.text_at("field") == "bonus"
    }

    expect ann.get(exams).int_at("exams.size") == 0
  })
}

test "an exam's name is unique within its course" {
  with_server(() => {
    ann = sign_up("ann")
    (first, second) = (add_course(ann), add_course(ann))
    _ = add_quiz(ann, first)
    expect ann.post("{first}/exams", quiz_json("Quiz")).text_at("error") == "name_taken"
    expect ann.post("{second}/exams", quiz_json("Quiz")).status() == 201
  })
}

test "a bad key is refused, with the field at fault" {
  with_server(() => {
    ann = sign_up("ann")
    reply = ann.post("{add_course(ann)}/exams", quiz_json("Quiz").replace("AD", "AE"))
    expect reply.status() == 400 and reply.text_at("field") == "versions[1].questions[2].correct"
  })
}

// Green has red's three answers and one more, so no sheet could agree with red most.
test "an exam is refused if one of its versions could never be detected" {
  with_server(() => {
    ann = sign_up("ann")
    exam = `
      {"name":"Quiz","options":4,"versions":[
        {"name":"red","questions":[{"correct":"A"},{"correct":"B"},{"correct":"C"}]},
        {"name":"green","questions":[{"correct":"A"},{"correct":"B"},{"correct":"CD"}]},
        {"name":"blue","questions":[{"correct":"B"},{"correct":"C"},{"correct":"A"}]},
        {"name":"gold","questions":[{"correct":"C"},{"correct":"A"},{"correct":"B"}]}]}
      `

    reply = ann.post("{add_course(ann)}/exams", exam)
    expect reply.status() == 400 and reply.text_at("field") == "versions[0]"
  })
}
