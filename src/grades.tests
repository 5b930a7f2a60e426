import server/scenarios { TestClient }
import ./helpers {
  add_quiz, partial, perfect, red_eight, red_six, sheet, tied, upload, with_quiz,
  with_ten_point_quiz,
}

with scenarios

data Row {
  student: Text,
  status: Text,
  version: Text,
  total: Text,
  maximum: Text,
  file: Text,
  note: Text,
}

Row is csv.Csv

fn rows_of(teacher: TestClient, exam: Str) -> List<Row> {
  csv.decode<Row>(teacher.get("{exam}/grades.csv").body, ',')
}

test "the spreadsheet has every sheet in order of student, and no total for a held one" {
  with_quiz((ann, course, quiz) => {
    _ = upload(ann, course, [sheet("di", perfect), sheet("bo", tied), ("jam.txt", "")])
    _ = upload(ann, course, [sheet("al", partial), sheet("cy", "1000\n")])
    lines = rows_of(ann, quiz).map(
      it => [it.student, it.status, it.version, it.total, it.maximum, it.file, it.note].join("|")
    )
    expect lines == [
      "|unreadable|||4.00|jam.txt|the file doesn't begin with the student's id",
      "al|graded|green|3.00|4.00|al.txt|",
      "bo|ambiguous|||4.00|bo.txt|tie between red and blue",
      "cy|unreadable|||4.00|cy.txt|there are fewer rows than questions",
      "di|graded|red|4.00|4.00|di.txt|",
    ]
  })
}

test "a student with two sheets has two rows, which say so" {
  with_quiz((ann, course, quiz) => {
    _ = upload(ann, course, [sheet("al", perfect), sheet("al", partial)])
    expect rows_of(ann, quiz).map(it => it.note) == List.filled(2, "this student has 2 sheets")
  })
}

test "a student's sheets are counted whatever their status, and nobody else's are" {
  with_quiz((ann, course, quiz) => {
    files = [sheet("al", perfect), sheet("al", tied), sheet("al", ""), sheet("alf", perfect)]
    _ = upload(ann, course, files)
    expect rows_of(ann, quiz).map(it => it.note.ends_with("this student has 3 sheets"))
      == [true, true, true, false]
  })
}

test "a spreadsheet won't run a student's id as a formula, or drop its zeros" {
  with_quiz((ann, course, quiz) => {
    _ = upload(ann, course, [sheet("=1+1", perfect), sheet("007", perfect)])
    expect rows_of(ann, quiz).map(it => it.student) == ["'007", "'=1+1"]
  })
}

test "an exam with no sheets downloads as a header, whatever it's called" {
  with_quiz((ann, course, _) => {
    reply = ann.get("{add_quiz(ann, course, "Prüfung 1/2 \"a\"\r\nx: y")}/grades.csv")
    expect reply.header("content-type") == sheets.content_type
    expect reply.body == "\u{feff}student,status,version,total,maximum,file,note\r\n"
  })
}

test "white space around an id doesn't make another student, but a capital does" {
  with_ten_point_quiz((ann, course, quiz) => {
    _ = upload(ann, course, [
      sheet("al", red_six),
      sheet("al\u{a0}", red_eight),
      sheet("\u{3000}bo", red_six),
      sheet("\u{a0}", red_six),
      sheet("Al", red_six),
    ])

    expect rows_of(ann, quiz).map(it => [it.student, it.status, it.total, it.note].join("|")) == [
      "|unreadable||the file doesn't begin with the student's id",
      "Al|graded|6.00|",
      "al|graded|6.00|this student has 2 sheets",
      "al|graded|8.00|this student has 2 sheets",
      "bo|graded|6.00|",
    ]
  })
}
