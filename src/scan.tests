// Reads a sheet of two questions with four options.
fn read_sheet(file: [u8]) -> Scan { parse(file, 4, 2) }

test "the first cell of a row is option A" {
  scan = read_sheet("student: s1\n1000\n0101\n")
  expect scan.student == "s1" and scan.marks.map(row => bubbles.to_letters(row)) == ["A", "BD"]
}

test "separators, blank lines and the marks that Windows adds make no difference" {
  file = each("\u{feff}student:s1 \r\n1000\r\n0101\r\n", "student: s1\n\n1 0 0 0\n0,1,0,1\n\n")
  expect read_sheet(file) == read_sheet("student: s1\n1000\n0101")
}

test "a student's id is kept as it's written" {
  id = each("S1", "007", "O'Neil, Zoë", "student: a  b", "a".repeat(200))
  expect read_sheet("student: {id}\n1000\n0101").student == id
}

test "a file needs to be text that begins with a student" {
  expect read_sheet([0xff, 0xfe]) fails Unreadable { problem: :not_text, .. }

  heading = each("", "1000", "student: ", "student: a\u{1b}b", "student: {"a".repeat(201)}")
  expect read_sheet("{heading}\n1000\n0101") fails Unreadable { problem: :no_student, .. }
}

test "a row that doesn't fit is never guessed at" {
  row = each("100", "10000", "10x0", "1020", ",")
  expect read_sheet("student: s1\n1000\n{row}") fails Unreadable {
    problem: :bad_row,
    student: some("s1"),
    line: some(3),
  }
}

test "a sheet has one row for each question" {
  expect read_sheet("student: s1\n1000\n") fails Unreadable { problem: :too_few_rows, .. }
  expect read_sheet("student: s1\n1000\n1000\n1000") fails Unreadable {
    problem: :too_many_rows,
    ..,
  }
}

test "any matrix reads back as it was written" (rows: List<u32>, options: OptionCount) {
  marks = rows.map(row => row & bubbles.all_filled(options))
  var file = "student: s1\n"
  for row in marks {
    for option in 0..options { file.add("{(row >> option) & 1}") }
    file.add("\n")
  }

  expect parse(file, options, marks.size).marks == marks
}

test "no file causes a panic" (bytes: List<u8>, rows: Text) {
  _ = read_sheet(bytes) catch _ {}
  _ = read_sheet("student: s1\n{rows}") catch _ {}
}

table Line    | text: Str {
  student     | "student: s1"
  row         | "1000"
  another_row | "0,1,0,1\r"
  torn_row    | "10"
}

table Blank      | text: Str {
  empty          | ""
  spaces         | " \t "
  windows        | "\r"
  no_break_space | "\u{a0}"
}

type Reading = read(Scan) | held(Unreadable)

fn reading_of(lines: [Str]) -> Reading {
  :read(read_sheet(lines.join("\n")) catch why { return :held(why) })
}

test "a blank line, wherever it is, changes only the numbers of the lines after it" (
  later: List<Line>,
  blanks: List<(u8, Blank)>,
) {
  var lines: List<Str> = [Line.student.text] + later.first_items(3).map(line => line.text)
  var expected = reading_of(lines)
  for (place, blank) in blanks {
    at = Int(place) % (lines.size + 1)
    lines.insert(at, blank.text)
    if expected is :held(why) and why.line is some(line) and line > at {
      expected = :held(Unreadable { ..why, line: line + 1 })
    }

    expect reading_of(lines) == expected
  }
}

// There's no white space above U+FFFF.
test "whatever a blank line can hold is dropped from an id's ends, and nothing else is" {
  for code in u32(0)..=0xffff {
    char = Char.of(code) else continue
    if char == '\n' { continue }

    (alone, padded) = ("{char}", "{char} {char}al{char} {char}")
    if alone.is_blank() {
      expect student_of(padded) == "al" and student_of(alone) is none
    } else if not char.is_unsafe_to_print() {
      expect student_of(padded) == padded and student_of(alone) == alone
    }

    if not char.is_unsafe_to_print() { expect student_of("a{char}l") == "a{char}l" }
  }
}

fn student_of(id: Str) -> Text? {
  read_sheet("student: {id}\n1000\n0101").student catch _ { none }
}
