import server/scenarios
import ./helpers { partial, perfect, send_form, sheet, tied, upload, with_quiz }

with scenarios

test "each file of a batch is graded or held, even an empty one" {
  with_quiz((ann, course, _) => {
    files = [sheet("s1", perfect), sheet("s2", tied), sheet("s3", "10\n"), ("empty.txt", "")]
    reply = upload(ann, course, files)
    statuses = [0, 1, 2, 3].map(i => reply.text_at("sheets.{i}.status"))
    expect statuses == ["graded", "ambiguous", "unreadable", "unreadable"]
    expect reply.text_at("sheets.2.problem").starts_with("line 2:")
    expect reply.text_at("sheets.3.file_name") == "empty.txt"
  })
}

test "a file is a repeat only if its name and its contents have both been seen" {
  with_quiz((ann, course, _) => {
    first = upload(ann, course, [sheet("s1", perfect), ("a.txt", "")])
    files = [sheet("s1", perfect), sheet("s1", partial), ("b.txt", ""), ("b.txt", "")]
    second = upload(ann, course, files)
    expect [0, 1, 2, 3].map(i => second.json_at("sheets.{i}.is_repeat"))
      == ["true", "false", "false", "true"]
    expect second.text_at("sheets.0.id") == first.text_at("sheets.0.id")
  })
}

test "a batch needs the name of one of the course's exams, and some files" {
  with_quiz((ann, course, _) => {
    expect upload(ann, course, [sheet("s1", perfect)], exam: each("quiz", "", "x".repeat(50_000)))
        .text_at("error")
      == "no_such_exam"
    expect upload(ann, course, []).status() == 400
    expect upload(ann, course, [("n".repeat(256), "")]).status() == 400
    expect send_form(ann, course, [:file("sheet", "a.txt", "", "")]).status() == 400
  })
}

test "a sheet that's sent as a text field is refused, and not ignored" {
  with_quiz((ann, course, _) => {
    (_, content) = sheet("s1", perfect)
    parts: List<multipart.Part> = [
      :field("exam", "Quiz"),
      :file("sheet", "a.txt", "", content),
      :field("sheet", content),
    ]
    expect send_form(ann, course, parts).status() == 400
  })
}

test "a file is taken whatever its field is called, and refused if its name is empty" {
  with_quiz((ann, course, _) => {
    (_, content) = sheet("s1", perfect)
    form = multipart.encode([:file("scan[]", "NAME", "", content), :field("exam", "Quiz")])
    client = ann.with_header("content-type", form.content_type)
    named = client.call_with_bytes("POST", "{course}/batches", form.body)
    expect named.text_at("sheets.0.status") == "graded"
    nameless = client.call_with_bytes("POST", "{course}/batches", form.body.replace("NAME", ""))
    expect nameless.status() == 400
  })
}
