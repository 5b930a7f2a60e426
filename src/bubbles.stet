// One row of bubbles, which is a student's marks on a question or the options that a key has as
// correct.

// Options are named by the letters A to Z.
pub type OptionCount = Int where 2 <= it <= 26, "must be 2 to 26"

// Bit 0 is set if option A is filled, bit 1 if B is, and so on.
pub type Bubbles = u32

// Whether an option's bubble is filled, for claims.
pub spec fn has(row: Bubbles, option: Int) -> Bool {
  0 <= option < 32 and ((row >> option) & 1) == 1
}

// The row in which every option is filled.
pub fn all_filled(options: OptionCount) -> Bubbles { (u32(1) << options) - 1 }

// Reads letters such as "AC". Returns none if one is repeated, or isn't an option.
pub fn from_letters(letters: Str, options: OptionCount) -> Bubbles? {
  var row: Bubbles = 0
  for letter in letters.bytes {
    option = Int(letter) - Int('A')
    if not (0 <= option < options) or is_filled(row, option) { return none }
    row |= u32(1) << option
  }

  row
}

pub fn to_letters(row: Bubbles) -> Text {
  var letters = ""
  for option, letter in "ABCDEFGHIJKLMNOPQRSTUVWXYZ".char_list() {
    if is_filled(row, option) { letters.push_char(letter) }
  }

  letters
}

fn is_filled(row: Bubbles, option: Int) -> Bool { ((row >> option) & 1) == 1 }

expect all_filled(2) == 0b11 and to_letters(all_filled(26)).size == 26
expect from_letters("CA", 4) == 0b101 and to_letters(0b101) == "AC"
expect from_letters(each("E", "a", "AA", "A C", "@"), 4) is none

test "letters read back as the row that they were written from" (bits: u32, options: OptionCount) {
  row = bits & all_filled(options)
  expect from_letters(to_letters(row), options) == row
}
