import server/scenarios
import ./helpers {
  add_course, add_quiz, new_assistant, new_scanner, perfect, sheet, sign_up, tied, upload,
  with_quiz,
}

with scenarios

test "a scanner can upload with its key, until that's revoked" {
  with_quiz((ann, course, quiz) => {
    (scanner, key_path) = new_scanner(ann, course)
    expect ann.get("{course}/scanner-keys").text_at("keys.0.label") == "ann's scanner"
    expect upload(scanner, course, [sheet("s1", perfect)]).status() == 200
    expect ann.get("{quiz}/sheets").json_at("sheets.0.total") == "4.00"

    expect ann.delete(key_path).status() == 204
    expect upload(scanner, course, [sheet("s2", perfect)]).status() == 401
  })
}

test "a scanner's key does nothing else, even in its teacher's other course" {
  with_quiz((ann, course, quiz) => {
    (scanner, key_path) = new_scanner(ann, course)
    for path in ["/courses", "{course}/exams", quiz, "{quiz}/grades.csv"] {
      expect scanner.get(path).status() == 401
    }

    expect scanner.delete(key_path).status() == 401

    other = add_course(ann)
    _ = add_quiz(ann, other)
    expect upload(scanner, other, [sheet("s1", perfect)]).status() == 404
  })
}

test "a scanner is told of an unreadable file, but not whether a sheet tied" {
  with_quiz((ann, course, _) => {
    (scanner, _) = new_scanner(ann, course)
    reply = upload(scanner, course, [sheet("s1", perfect), sheet("s2", tied), ("jam.txt", "")])
    expect not reply.body.contains("status") and reply.body.count("problem") == 1
  })
}

test "only the teacher can make a key, and only with their password" {
  with_quiz((ann, course, _) => {
    (tom, _) = new_assistant(ann, course, "tom")
    keys = "{course}/scanner-keys"
    expect ann.post(keys, `{"label":"a","password":"a wrong one"}`).status() == 403
    expect tom.post(keys, `{"label":"a","password":"tom password"}`).status() == 403
    expect sign_up("bo").post(keys, `{"label":"a","password":"bo password"}`).status() == 404
    expect ann.get(keys).int_at("keys.size") == 0
  })
}
