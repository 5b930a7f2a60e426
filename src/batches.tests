import tasks
import server/scenarios { anonymous, power_loss, start }
import ./helpers {
  add_course, add_short_quiz, blue_four, quiz_json, new_assistant, new_scanner, partial, perfect,
  send_form, sheet, sign_up, tied, upload, with_quiz, with_server, with_ten_point_quiz,
}

with scenarios

test "each file of a batch is graded or held, even an empty one" {
  with_quiz((ann, course, _) => {
    files = [sheet("s1", perfect), sheet("s2", tied), sheet("s3", "10\n"), ("empty.txt", "")]
    reply = upload(ann, course, files)
    statuses = [0, 1, 2, 3].map(i => reply.text_at("sheets.{i}.status"))
    expect statuses == ["graded", "ambiguous", "unreadable", "unreadable"]
    expect reply.text_at("sheets.2.problem").starts_with("line 2:")
    expect reply.text_at("sheets.3.file_name") == "empty.txt"
  })
}

test "only the teacher's receipts have a status, even for a sheet that's been settled" {
  with_server(() => {
    ann = sign_up("ann")
    course = add_course(ann)
    quiz = add_short_quiz(ann, course, red: ["A", "B"], blue: ["B", "C"])
    (tom, scanner) = (new_assistant(ann, course, "tom").0, new_scanner(ann, course).0)
    files = [sheet("al", "1000\n0100\n"), sheet("bo", "1000\n0010\n"), sheet("cy", "1000\n")]

    toms = upload(tom, course, files)
    expect toms.status() == 200 and toms.int_at("sheets.size") == 3
    expect [0, 1, 2].map(i => toms.text_at("sheets.{i}.file_name"))
      == ["al.txt", "bo.txt", "cy.txt"]
    expect not toms.body.contains("status") and toms.body.count(`"is_repeat":false`) == 3
    expect toms.body.count("problem") == 1
    expect toms.text_at("sheets.2.problem") == "there are fewer rows than questions"

    anns = upload(ann, course, files)
    expect anns.body.count(`"is_repeat":true`) == 3
    expect [0, 1, 2].map(i => anns.text_at("sheets.{i}.status"))
      == ["graded", "ambiguous", "unreadable"]
    grades = ann.get("{quiz}/grades.csv").body
    expect grades.contains("al,graded,red,2.00,2.00,al.txt,")
    expect grades.contains("bo,ambiguous,,,2.00,bo.txt,tie between red and blue")

    settled = ann.put("{quiz}/sheets/{anns.text_at("sheets.1.id")}/version", `{"version":"blue"}`)
    expect settled.json_at("total") == "1.00"
    again = upload(tom, course, files)
    expect again.status() == 200 and not again.body.contains("status")
    expect upload(scanner, course, files).body == again.body
    expect upload(ann, course, files).text_at("sheets.1.status") == "settled"
  })
}

test "a file is a repeat only if its name and its contents have both been seen" {
  with_quiz((ann, course, _) => {
    first = upload(ann, course, [sheet("s1", perfect), ("a.txt", "")])
    files = [sheet("s1", perfect), sheet("s1", partial), ("b.txt", ""), ("b.txt", "")]
    second = upload(ann, course, files)
    expect [0, 1, 2, 3].map(i => second.json_at("sheets.{i}.is_repeat"))
      == ["true", "false", "false", "true"]
    expect second.text_at("sheets.0.id") == first.text_at("sheets.0.id")
  })
}

test "a batch needs the name of one of the course's exams, and some files" {
  with_quiz((ann, course, _) => {
    expect upload(ann, course, [sheet("s1", perfect)], exam: each("quiz", "", "x".repeat(50_000)))
        .text_at("error")
      == "no_such_exam"
    expect upload(ann, course, []).status() == 400
    expect upload(ann, course, [("n".repeat(256), "")]).status() == 400
    expect send_form(ann, course, [:file("sheet", "a.txt", "", "")]).status() == 400
  })
}

test "a batch can have 999 files with names of 255 bytes, and one more file loses them all" {
  set_time_limit(2m)
  with_quiz((ann, course, quiz) => {
    files: List<(Text, Text)> = List.filled_by(1_000, i => ("{i}".pad_start(255, 'n'), ""))
    expect upload(ann, course, files).status() == 413
    expect ann.get("{quiz}/sheets").int_at("sheets.size") == 0
    expect upload(ann, course, files[..999]).int_at("sheets.size") == 999
  })
}

test "a file counts against the teacher's quota, whoever sends it" {
  with_quiz((ann, course, _) => {
    sender = each(new_assistant(ann, course, "tom").0, new_scanner(ann, course).0)
    expect upload(sender, course, [sheet("s1", perfect)]).status() == 200
    id = anonymous().post("/login", "name=ann&password=ann+password", :form).text_at("id")
    owners = scenarios.stored_rows("kit_files").map(row => json.parse(row.value).at("owner").text())
    expect owners == [id]
  })
}

test "a sheet that's sent as a text field is refused, and not ignored" {
  with_quiz((ann, course, _) => {
    (_, content) = sheet("s1", perfect)
    parts: List<multipart.Part> = [
      :field("exam", "Quiz"),
      :file("sheet", "a.txt", "", content),
      :field("sheet", content),
    ]
    expect send_form(ann, course, parts).status() == 400
  })
}

test "a file is taken whatever its field is called, and refused if its name is empty" {
  with_quiz((ann, course, _) => {
    (_, content) = sheet("s1", perfect)
    form = multipart.encode([:file("scan[]", "NAME", "", content), :field("exam", "Quiz")])
    client = ann.with_header("content-type", form.content_type)
    named = client.call_with_bytes("POST", "{course}/batches", form.body)
    expect named.text_at("sheets.0.status") == "graded"
    nameless = client.call_with_bytes("POST", "{course}/batches", form.body.replace("NAME", ""))
    expect nameless.status() == 400
  })
}

// `simulate` runs this many times, with a crash, a power loss or a disk fault at each write in
// turn.
test "whatever fails, a batch is kept whole or not at all, and a retry saves nothing twice" {
  set_time_limit(5m)
  with_quiz((ann, course, quiz) => {
    files = [sheet("s1", perfect), sheet("s2", tied)]
    first = simulate(() => upload(ann, course, files))
    saved = ann.get("{quiz}/sheets").int_at("sheets.size")
    expect saved == 2 or (saved == 0 and first.end is not :status(200))

    retry = upload(ann, course, files)
    power_loss()
    start([])
    expect ann.get("{quiz}/sheets").int_at("sheets.size") == 2
    for i, (_, content) in files {
      expect ann.get("{quiz}/sheets/{retry.text_at("sheets.{i}.id")}/file").body == content
    }
  })
}

// With `only: []` there are no faults, and just the order of the server's tasks changes.
test "when three people upload at once, a sheet that they share is saved once" {
  with_quiz((ann, course, quiz) => {
    clients = [ann, new_assistant(ann, course, "tom").0, new_scanner(ann, course).0]
    replies = simulate(only: [], () => tasks.map_index(3, i => {
      upload(clients[i], course, [sheet("shared", perfect), sheet("s{i}", tied)])
    }))

    expect replies.count(reply => reply.json_at("sheets.0.is_repeat") == "false") == 1
    expect ann.get("{quiz}/sheets").int_at("sheets.size") == 4
    expect ann.get("{quiz}/sheets/{replies[0].text_at("sheets.0.id")}/file").status() == 200
  })
}

test "a batch that races its exam's replacement is saved in the exam that graded it, or refused" {
  with_quiz((ann, course, quiz) => {
    replies = simulate(only: [], () => tasks.map_index(2, i => {
      if i == 0 { return upload(ann, course, [sheet("s1", perfect)]) }
      expect ann.delete(quiz).status() == 204
      ann.post("{course}/exams", quiz_json("Quiz").replace("red", "pink"))
    }))

    (batch, new_id) = (replies[0], replies[1].text_at("id"))
    if batch.status() != 200 { expect batch.text_at("error") == "no_such_exam" }
    is_in_new = batch.status() == 200 and batch.text_at("exam_id") == new_id
    expect ann.get("{course}/exams/{new_id}/sheets").int_at("sheets.size") == Int(is_in_new)
  })
}

test "a batch that races its sender's removal is saved whole, or refused and not saved" {
  with_quiz((ann, course, quiz) => {
    is_scanner = each(false, true)
    (sender, place) = if is_scanner {
      new_scanner(ann, course)
    } else {
      new_assistant(ann, course, "tom")
    }

    replies = simulate(only: [], () => tasks.map_index(2, i => {
      if i == 0 {
        upload(sender, course, [sheet("s1", perfect), sheet("s2", tied)])
      } else {
        ann.delete(place)
      }
    }))

    expect replies[1].status() == 204
    status = replies[0].status()
    expect ann.get("{quiz}/sheets").int_at("sheets.size") == if status == 200 { 2 } else { 0 }

    // A revoked key gets 401, unless it's revoked just after signing in, and is then an outsider's.
    expect status is 200 | 404 or (is_scanner and status == 401)
  })
}

test "a batch that waits too long for its turn is refused, and can be sent again" {
  set_time_limit(2m)
  with_quiz((ann, course, quiz) => {
    // These are too large for one sender to save at the same time.
    batches: List<List<(Text, Text)>> =
      List.filled_by(2, batch => List.filled_by(600, i => ("{batch}-{i}", "")))

    // The first upload makes the folder that's stalled.
    expect upload(ann, course, [sheet("s1", perfect)]).status() == 200
    patient = ann.with_timeout(5m)
    scenarios.set_disk_fault(:stalled("data/blobs"))
    replies = tasks.map_index(2, i => {
      scenarios.wait(1s * i)
      reply = upload(patient, course, batches[i])
      scenarios.set_disk_fault(:ok)
      reply
    })

    expect replies[1].status() == 503 and replies[1].text_at("error") == "busy"
    expect replies[0].status() == 200
    expect upload(ann, course, batches[1]).body.count(`"is_repeat":false`) == 600
    expect ann.get("{quiz}/grades.csv").body.count("unreadable") == 1_200
  })
}

test "however many batches are ahead of it, one isn't refused before it has waited a minute" {
  set_time_limit(2m)
  with_quiz((ann, course, quiz) => {
    expect upload(ann, course, [sheet("first", perfect)]).status() == 200
    scenarios.set_disk_fault(:stalled("data/blobs"))
    (statuses, _) = tasks.all(
      () => tasks.map_index(600, i => upload(ann, course, [sheet("s{i}", perfect)]).status()),
      () => {
        scenarios.wait(50s)
        scenarios.set_disk_fault(:ok)
      },
    )

    expect statuses.all(status => status == 200)
    expect ann.get("{quiz}/grades.csv").body.count("graded") == 601
  })
}

test "blank lines before the student's are ignored, but count in a problem's line number" {
  with_ten_point_quiz((ann, course, quiz) => {
    files: List<(Text, Text)> = [
      ("bo.txt", "\n  \nstudent: bo\n{blue_four}".replace("\n", "\r\n")),
      ("cy.txt", "\nstudent: cy\n1000\n01x0\n0001\n1000\n"),
      ("blank.txt", "\n  \n\n"),
    ]

    expect upload(ann, course, files).status() == 200
    expect ann.get("{quiz}/grades.csv").body.lines()[1..] == [
      ",unreadable,,,10.00,blank.txt,the file doesn't begin with the student's id",
      "bo,graded,blue,4.00,10.00,bo.txt,",
      "cy,unreadable,,,10.00,cy.txt,line 4: the row doesn't have one 0 or 1 for each option",
    ]
  })
}
