// Reads the file that the scanner writes for one student. After a line that names them, it has a
// row for each question, with a 1 for each filled bubble and a 0 for each empty one:
//
//     student: s1024
//     0100
//     1010
import ./bubbles { Bubbles, OptionCount }

pub type Student = Text
  where 1 <= it.size <= 200 and not it.char_list().any(char => char.is_unsafe_to_print())

pub data Scan { student: Student, marks: List<Bubbles> }

pub table Problem | description: Str {
  not_text        | "the file isn't UTF-8 text"
  no_student      | "the file doesn't begin with the student's id"
  bad_row         | "the row doesn't have one 0 or 1 for each option"
  too_few_rows    | "there are fewer rows than questions"
  too_many_rows   | "there are more rows than questions"
}

// It has the student if that much could be read, and the line if one line is at fault.
pub data Unreadable { problem: Problem, student: Student? = none, line: Int? = none }

pub fn Unreadable.description(self) -> Text {
  if @line is some(line) { "line {line}: {@problem.description}" } else { @problem.description }
}

pub fn parse(file: [u8], options: OptionCount, question_count: Size) -> Scan {
  claim if succeeds { result.marks.size == question_count }

  text = file.utf8() else fail Unreadable { problem: :not_text }
  (heading, rows) = text.trim_prefix("\u{feff}").cut('\n')
  student = parse_student(heading) else fail Unreadable { problem: :no_student }

  var marks = List<Bubbles>(), line = 1
  for row in (rows else "").split('\n') {
    line += 1
    if row.is_blank() { continue }
    if marks.size == question_count { fail Unreadable { problem: :too_many_rows, student, line } }
    marks.push(parse_row(row, options) else fail Unreadable { problem: :bad_row, student, line })
  }

  if marks.size != question_count { fail Unreadable { problem: :too_few_rows, student } }
  Scan { student, marks }
}

fn parse_student(heading: Str) -> Student? {
  Student.of((try heading.strip_prefix("student:")).trim())
}

// Spaces and commas between the cells are ignored.
fn parse_row(line: Str, options: OptionCount) -> Bubbles? {
  var row: Bubbles = 0, option = 0
  for cell in line.bytes {
    if cell.is_space() or cell == ',' { continue }
    if option == options or cell is not '0' | '1' { return none }
    if cell == '1' { row |= u32(1) << option }
    option += 1
  }

  if option == options { row } else { none }
}
