fn row(letters: Str) -> Bubbles {
  bubbles.from_letters(letters, 5) else panic("those are options")
}

fn credit_for(marked: Str, correct: Str, points: QuestionPoints) -> Points {
  Question { correct: row(correct), points }.credit(row(marked))
}

test "a question with one correct option is all or nothing" {
  expect credit_for("B", correct: "B", points: 2) == 2
  expect credit_for(each("", "A", "AB", "ABCDE"), correct: "B", points: 2) == 0
}

test "a multi-select question earns a share for each right mark, less one for each wrong one" {
  expect credit_for("ABC", correct: "ABC", points: 3) == 3
  expect credit_for("AB", correct: "ABC", points: 3) == 2
  expect credit_for("ABD", correct: "ABC", points: 3) == 1
  expect credit_for("ADE", correct: "ABC", points: 3) == 0
}

test "marking everything earns full credit only if everything is correct" {
  expect credit_for("ABCDE", correct: "ABCD", points: 4) == 3
  expect credit_for("ABCDE", correct: "ABCDE", points: 4) == 4
}

test "credit is rounded down to a hundredth" {
  expect credit_for("AB", correct: "ABC", points: 1) == 0.66
  expect credit_for("ABCDE", correct: "ABCD", points: 0.01) == 0
}

test "a question earns the most that any one of its answers gives" {
  question = Question { correct: row("AD"), points: 2, also: [row("ABD"), row("E")] }
  expect question.credit(row(each("AD", "ABD", "E"))) == 2
  expect question.credit(row(each("AB", "ABCD"))) == 1.33
  expect question.credit(row("A")) == 1
  expect question.credit(row(each("", "C", "AE"))) == 0
}

test "marking two answers at once earns nothing, and agrees with just one of them" {
  question = Question { correct: row("B"), points: 1, also: [row("C"), row("DE")] }
  expect question.credit(row("BC")) == 0 and question.agreement(row("BC")) == 1
  expect question.agreement(row("ABCDE")) == 2 and question.agreement(row("A")) == 0
}

test "a dropped question earns nothing, and still agrees with its marks" {
  question = Question { correct: row("AD"), points: 2, also: [row("B")], is_dropped: true }
  expect question.credit(row(each("AD", "A", "B", ""))) == 0 and question.worth() == 0
  expect question.agreement(row("AD")) == 2 and question.agreement(row("B")) == 1
}

test "credit matches a count of the letters, for every row of five options" {
  for correct in u32(1)..32 {
    for marks in u32(0)..32 {
      key = bubbles.to_letters(correct)
      net = bubbles.to_letters(marks).bytes
        .sum(letter => if key.bytes.has(letter) { 1 } else { -1 })
      expect Question { correct, points: 60 }.credit(marks) == Points(max(net, 0) * 60 / key.size)
    }
  }
}
