// The cells and tables that the report and the comparison share. The claims say what's in each
// cell, as a reader would take it.
import unicode
import ./wait { Wait }

pub const no_earnings = "none, since the whole fleet is offline"

// The first row has the headings. Names are under the first of them, and numbers under the rest.
// A row may end in a remark, which has no heading.
pub fn table_of(rows: [List<Text>]) -> Text {
  numbers = List.filled(rows[0].size - 1, unicode.Align.right)
  unicode.format_table(rows, [unicode.Align.left] + numbers)
}

// Each row is a label and its text.
pub fn summary_of(rows: [List<Text>]) -> Text { unicode.format_table(rows, [unicode.Align.left]) }

// The number in a cell, if it has one.
pub spec fn number_in(cell: [u8]) -> Int? {
  opaque
  parsed_int(cell.filter(c => c != ','))
}

pub spec fn reads_as(cell: [u8], number: Int) -> Bool { number_in(cell) is some(n) and n == number }

pub fn number_cell(number: Int) -> Text {
  claim reads_as(result, number)

  proof decimal_without_commas(number)
  number.with_commas()
}

pub spec fn shows_wait(cell: [u8], wait: Wait) -> Bool {
  match wait {
    :no_riders => cell == "no riders"
    :no_drivers => cell == "no drivers"
    :minutes(minutes) => cell == fixed_point_text(minutes.units, 1)
  }
}

pub fn wait_cell(wait: Wait) -> Text {
  claim shows_wait(result, wait)

  match wait {
    :no_riders => "no riders"
    :no_drivers => "no drivers"
    :minutes(minutes) => "{minutes}"
  }
}

pub spec fn lists(cell: [u8], names: [Text]) -> Bool {
  if names.is_empty() { cell == "no zones" } else { cell == names.join(", ") }
}

pub fn names_cell(names: [Text]) -> Text {
  claim lists(result, names)

  if names.is_empty() { "no zones" } else { names.join(", ") }
}
