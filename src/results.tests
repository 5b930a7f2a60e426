import json
import server/scenarios
import ./helpers { add_quiz, add_sheet, partial, perfect, sheet, tied, upload, with_quiz }

with scenarios

test "a graded sheet shows its version, its total and each question's credit" {
  with_quiz((ann, course, quiz) => {
    shown = ann.get("{quiz}/sheets/{add_sheet(ann, course, sheet("s1", partial))}")
    expect shown.text_at("student") == "s1" and shown.text_at("status") == "graded"
    expect shown.text_at("version") == "green" and shown.json_at("total") == "3.00"
    expect shown.json_at("marks") == `["B","C","A"]`
    expect shown.json_at("credits") == "[1.00,1.00,1.00]"
  })
}

test "a tied sheet is in the review list, with the versions that tie and no score" {
  with_quiz((ann, course, quiz) => {
    _ = upload(ann, course, [sheet("s1", perfect), sheet("s2", tied)])
    held = ann.get("{quiz}/review")
    expect held.int_at("sheets.size") == 1 and held.text_at("sheets.0.student") == "s2"
    expect held.json_at("sheets.0.tied") == `["red","blue"]`

    shown = ann.get("{quiz}/sheets/{held.text_at("sheets.0.id")}")
    expect not shown.body.contains(each("total", "version", "credits"))
  })
}

test "an unreadable sheet can be downloaded from the review list, and then deleted" {
  with_quiz((ann, course, quiz) => {
    _ = upload(ann, course, [("../jam \"1\".txt", "<script>")])
    path = "{quiz}/sheets/{ann.get("{quiz}/review").text_at("sheets.0.id")}"
    file = ann.get("{path}/file")
    expect file.body == "<script>" and file.header("content-disposition").starts_with("attachment")

    expect ann.delete(path).status() == 204
    expect ann.get("{quiz}/review").int_at("sheets.size") == 0
    expect ann.get("{path}/file").status() == 404 and ann.delete(path).status() == 404
  })
}

test "the pages of a list have each of that exam's sheets once" {
  with_quiz((ann, course, quiz) => {
    _ = add_quiz(ann, course, "Other")
    _ = upload(ann, course, [sheet("s9", perfect)], exam: "Other")
    _ = upload(ann, course, [sheet("s1", perfect), sheet("s2", tied), sheet("s3", "")])
    first = ann.get("{quiz}/sheets?limit=2")
    second = ann.get("{quiz}/sheets?limit=2&from={first.text_at("next")}")
    students = [
      first.text_at("sheets.0.student"),
      first.text_at("sheets.1.student"),
      second.text_at("sheets.0.student"),
    ]
    expect students.sorted() == ["s1", "s2", "s3"]
    expect second.int_at("sheets.size") == 1 and not second.body.contains("next")
  })
}

test "deleting an exam deletes its sheets, and no other exam's" {
  with_quiz((ann, course, quiz) => {
    other = add_quiz(ann, course, "Other")
    kept = upload(ann, course, [sheet("s1", perfect)], exam: "Other").text_at("sheets.0.id")
    deleted = add_sheet(ann, course, sheet("s1", perfect))
    expect ann.delete(quiz).status() == 204
    expect ann.get("{quiz}/sheets/{deleted}/file").status() == 404
    expect ann.get("{other}/sheets/{kept}/file").body == sheet("s1", perfect).1
  })
}

test "a teacher can settle a tied sheet, and correct their choice" {
  with_quiz((ann, course, quiz) => {
    path = "{quiz}/sheets/{add_sheet(ann, course, sheet("s1", tied))}"
    settled = ann.put("{path}/version", `{"version":"gold"}`)
    expect settled.text_at("status") == "settled" and settled.json_at("total") == "0.00"
    expect ann.get("{quiz}/review").int_at("sheets.size") == 0
    expect ann.put("{path}/version", `{"version":"blue"}`).json_at("credits") == "[0.00,1.00,0.00]"
    expect ann.put("{path}/version", `{"version":"pink"}`).text_at("field") == "version"

    // Sending the file again doesn't undo the review.
    expect upload(ann, course, [sheet("s1", tied)]).text_at("sheets.0.status") == "settled"
    expect ann.get(path).text_at("version") == "blue"
  })
}

test "a sheet that isn't tied can be settled, as its own version or as another" {
  with_quiz((ann, course, quiz) => {
    path = "{quiz}/sheets/{add_sheet(ann, course, sheet("s1", perfect))}"
    (version, total) = each(("red", "4.00"), ("blue", "0.00"))
    settled = ann.put("{path}/version", json.object().put("version", version).finish())
    expect settled.text_at("status") == "settled" and settled.text_at("version") == version
    expect settled.json_at("total") == total and ann.get(path).body == settled.body
  })
}

test "an unreadable sheet can't be settled" {
  with_quiz((ann, course, quiz) => {
    id = add_sheet(ann, course, sheet("s1", ""))
    refused = ann.put("{quiz}/sheets/{id}/version", `{"version":"red"}`)
    expect refused.status() == 409 and refused.text_at("error") == "unreadable"
  })
}
