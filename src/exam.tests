// Reads rows such as "A - BC", in which "-" is a blank row.
fn rows(text: Str) -> List<Bubbles> {
  text.words()
    .map(word => bubbles.from_letters(word.trim_prefix("-"), 4) else panic("those are options"))
}

// Each question is worth 2 points.
fn exam_of(keys: [Str]) -> Exam {
  versions = keys.map(key => Version {
    name: "{key}",
    questions: rows(key).map(correct => Question { correct, points: 2 }),
  })

  question_count = versions[0].questions.size
  Exam { name: "Quiz", options: 4, question_count, maximum: versions[0].maximum(), versions }
}

fn quiz() -> Exam { exam_of(["A B CD", "B C AD", "C D AB", "D A BC"]) }

test "a sheet belongs to the key that its marks agree with most" {
  expect quiz().detect(rows("A B CD")) == :version(0)
  expect quiz().detect(rows("D A BC")) == :version(3)
  expect quiz().detect(rows("A C AD")) == :version(1)
  expect quiz().detect(rows("- D -")) == :version(2)
}

test "only a tie for first place is ambiguous" {
  expect quiz().detect(rows("A D -")) == :tie([0, 2])
  expect quiz().detect(rows("A C B")) == :tie([0, 1, 2, 3])
  expect quiz().detect(rows("A D B")) == :version(2)
}

test "a blank sheet and a full one tie on every version" {
  expect quiz().detect(rows(each("- - -", "ABCD ABCD ABCD"))) == :tie([0, 1, 2, 3])
  expect exam_of(["A", "BCD"]).detect(rows("-")) == :tie([0, 1])
}

test "a total adds up the credit on each question" {
  expect quiz().total(0, rows("A B CD")) == 6
  expect quiz().total(0, rows("A C D")) == 3
  expect quiz().total(1, rows("A B CD")) == 0
}

test "a bonus is added to a total, which stops at the maximum" {
  lifted = Exam { ..quiz(), bonus: 2.99 }
  expect lifted.total(1, rows("A B CD")) == 2.99 and lifted.total(0, rows("A C D")) == 5.99
  expect lifted.total(0, rows(each("A B D", "A B CD"))) == 6
  expect Exam { ..quiz(), bonus: each(3, 3.01, 1_000) }.total(0, rows("A C D")) == 6
}

type Row = u32 where it < 16

test "detection matches a count of the letters" (a: Row, b: Row, c: Row) {
  marked = [a, b, c].map(row => bubbles.to_letters(row))
  counts = quiz().versions.map(version => {
    var count = 0
    for i, key in version.name.words().list() {
      count += marked[i].bytes.count(letter => key.bytes.has(letter))
    }

    count
  })

  named: List<Size> = match quiz().detect([a, b, c]) {
    :version(at) => [at]
    :tie(tied) => tied
  }

  for at, count in counts { expect named.has(at) == counts.all(other => other <= count) }
}
