// Reads the file that the scanner writes for one student. After a line that names them, it has a
// row for each question, with a 1 for each filled bubble and a 0 for each empty one:
//
//     student: s1024
//     0100
//     1010
import unicode
import ./bubbles { Bubbles, OptionCount }

pub type Student = Text
  where 1 <= it.size <= 200 and not it.char_list().any(char => char.is_unsafe_to_print())

pub data Scan { student: Student, marks: List<Bubbles> }

pub table Problem | description: Str {
  not_text        | "the file isn't UTF-8 text"
  no_student      | "the file doesn't begin with the student's id"
  bad_row         | "the row doesn't have one 0 or 1 for each option"
  too_few_rows    | "there are fewer rows than questions"
  too_many_rows   | "there are more rows than questions"
}

// It has the student if that much could be read, and the line if one line is at fault.
pub data Unreadable { problem: Problem, student: Student? = none, line: Int? = none }

pub fn Unreadable.description(self) -> Text {
  if @line is some(line) { "line {line}: {@problem.description}" } else { @problem.description }
}

pub fn parse(file: [u8], options: OptionCount, question_count: Size) -> Scan {
  claim if succeeds { result.marks.size == question_count }

  // Blank lines aside, a file is read just if it names a student and then has a good row for each
  // question. The marks are then those of its rows, in order.
  claim if file.utf8() is some(whole) {
    spec (first, rest) = without_blank_start(whole.trim_prefix("\u{feff}")).cut('\n')
    spec (named, matrix) = (parse_student(first), rows_in((rest else "").split('\n').remaining()))
    spec fits = matrix.size == question_count and matrix.all(cells => is_good_row(cells, options))
    if named is not none and fits {
      succeeds
        and result.student == named
        and every i, cells in matrix { is_row_of(result.marks[i], cells) }
    } else {
      fails
    }
  } else {
    fails
  }

  text = file.utf8() else fail Unreadable { problem: :not_text }
  (start, blank_count) = skip_blank_lines(text.trim_prefix("\u{feff}"))
  (heading, rows) = start.cut('\n')
  student = parse_student(heading) else fail Unreadable { problem: :no_student }

  var marks = List<Bubbles>(), line = blank_count + 1
  spec all_rows = rows_in((rows else "").split('\n').remaining())
  for row in (rows else "").split('\n') {
    invariant marks.size <= question_count and marks.size <= all_rows.size
    invariant all_rows[marks.size..] == rows_in(_rest.remaining())
    invariant every i, done in marks {
      is_good_row(all_rows[i], options) and is_row_of(done, all_rows[i])
    }

    line += 1
    if row.is_blank() { continue }
    if marks.size == question_count { fail Unreadable { problem: :too_many_rows, student, line } }
    marks.push(parse_row(row, options) else fail Unreadable { problem: :bad_row, student, line })
  }

  if marks.size != question_count { fail Unreadable { problem: :too_few_rows, student } }
  Scan { student, marks }
}

// Also returns how many lines it skipped.
fn skip_blank_lines(text: Str) -> (Str, Int) {
  claim result.0 == without_blank_start(text)

  var rest = text, count = 0
  while rest.cut('\n') is (line, some(later)) and line.is_blank() {
    invariant without_blank_start(rest) == without_blank_start(text)

    rest = later
    count += 1
  }

  (rest, count)
}

fn parse_student(heading: Str) -> Student? {
  // Unlike `unicode.trim`, this drops zero-width spaces too.
  Student.of(unicode.trim_where(try heading.strip_prefix("student:"), char => "{char}".is_blank()))
}

// Spaces and commas between the cells are ignored.
fn parse_row(line: Str, options: OptionCount) -> Bubbles? {
  spec cells = cells_in(line.bytes)
  claim (result is not none) == is_good_row(cells, options)
  claim if result is some(found) { is_row_of(found, cells) }

  var row: Bubbles = 0, option = 0
  for at, cell in line.bytes {
    spec done = cells_in(line.bytes[..at])

    invariant option == done.size and option <= options
    invariant every seen in done { seen is '0' | '1' }
    invariant is_row_of(row, done)

    if cell.is_space() or cell == ',' { continue }
    if option == options or cell is not '0' | '1' { return none }
    if cell == '1' { row |= u32(1) << option }
    option += 1
  }

  if option == options { row } else { none }
}

// The text from its first line that isn't blank, or else its last line.
spec fn without_blank_start(text: Str) -> Str {
  decreases text.size
  claim result.size <= text.size
    and if text.bytes.utf8() is not none { result.bytes.utf8() is not none }

  (line, rest) = text.cut('\n')
  if line.is_blank() and rest is some(later) { without_blank_start(later) } else { text }
}

// The cells of each line that isn't blank.
spec fn rows_in(lines: [List<u8>]) -> [List<u8>] {
  line = lines.first() else return []
  if every char in utf8_chars(line) { is_blank_char(char) } { return rows_in(lines[1..]) }
  [cells_in(line)] + rows_in(lines[1..])
}

spec fn is_good_row(cells: [u8], options: Int) -> Bool {
  cells.size == options and every cell in cells { cell is '0' | '1' }
}

spec fn cells_in(line: [u8]) -> [u8] { line.filter(byte => not byte.is_space() and byte != ',') }

// Whether just those options are filled whose cells are 1.
spec fn is_row_of(row: Bubbles, cells: [u8]) -> Bool {
  every option in 0..32 {
    bubbles.has(row, option) == (option < cells.size and cells[option] == '1')
  }
}
