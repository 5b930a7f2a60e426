import server/scenarios
import ./helpers { add_course, add_quiz, quiz_json, sign_up, with_server }

with scenarios

test "a teacher can save an exam, read its keys back and delete it" {
  with_server(() => {
    ann = sign_up("ann")
    course = add_course(ann)
    quiz = add_quiz(ann, course)

    listed = ann.get("{course}/exams")
    expect listed.int_at("exams.size") == 1 and listed.text_at("exams.0.name") == "Quiz"

    shown = ann.get(quiz)
    expect shown.json_at("maximum") == "4.00" and shown.int_at("question_count") == 3
    expect shown.json_at("versions.1.questions.2") == `{"correct":"AD","points":2.00}`

    expect ann.delete(quiz).status() == 204
    expect ann.get(quiz).status() == 404 and ann.delete(quiz).status() == 404
  })
}

test "an exam's name is unique within its course" {
  with_server(() => {
    ann = sign_up("ann")
    (first, second) = (add_course(ann), add_course(ann))
    _ = add_quiz(ann, first)
    expect ann.post("{first}/exams", quiz_json("Quiz")).text_at("error") == "name_taken"
    expect ann.post("{second}/exams", quiz_json("Quiz")).status() == 201
  })
}

test "a bad key is refused, with the field at fault" {
  with_server(() => {
    ann = sign_up("ann")
    reply = ann.post("{add_course(ann)}/exams", quiz_json("Quiz").replace("AD", "AE"))
    expect reply.status() == 400 and reply.text_at("field") == "versions[1].questions[2].correct"
  })
}

// Green has red's three answers and one more, so no sheet could agree with red most.
test "an exam is refused if one of its versions could never be detected" {
  with_server(() => {
    ann = sign_up("ann")
    exam = `
      {"name":"Quiz","options":4,"versions":[
        {"name":"red","questions":[{"correct":"A"},{"correct":"B"},{"correct":"C"}]},
        {"name":"green","questions":[{"correct":"A"},{"correct":"B"},{"correct":"CD"}]},
        {"name":"blue","questions":[{"correct":"B"},{"correct":"C"},{"correct":"A"}]},
        {"name":"gold","questions":[{"correct":"C"},{"correct":"A"},{"correct":"B"}]}]}
      `

    reply = ann.post("{add_course(ann)}/exams", exam)
    expect reply.status() == 400 and reply.text_at("field") == "versions[0]"
  })
}
