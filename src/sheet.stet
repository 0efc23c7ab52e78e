// Reads the rows of a CSV file as a person or a spreadsheet would write it.
import csv

pub data BadInput { message: Text }

pub fn bad_line(line: Int, message: Str) -> BadInput {
  BadInput { message: "{message}, on line {line}" }
}

pub data Header { columns: List<Text>, line: Int }

// Passes each row to `visit`, with the reader that's at it. Returns the header, if there is one.
pub fn each_row<T: csv.Csv + Owned>(text: Str, visit: fn(csv.Reader, T) fails BadInput) -> Header? {
  sheet = without_other_repeats(with_blank_lines_emptied(text), csv.column_names<T>()) catch e {
    fail BadInput { message: "{e}" }
  }

  var reader = csv.named_reader(sheet, ',') catch e { fail BadInput { message: "{e}" } }
  reader.rename_columns(column_name) catch e { fail BadInput { message: "{e}" } }

  header = Header { columns: reader.names, line: reader.line }
  while (reader.next() catch e { fail BadInput { message: "{e}" } }) {
    if reader.row.all(cell => cell.is_blank()) { continue }  // A spreadsheet saves these as ",,".
    row = reader.decode<T>(csv.RecordOptions { trim_cells: true }) catch e {
      fail BadInput { message: "{e}" }
    }

    visit(reader, row)
  }

  if header.columns.is_empty() { none } else { header }
}

fn column_name(heading: Str) -> Text { heading.trim().lower_ascii() }

// A reader skips an empty line, but takes one of spaces or tabs for a row. So this empties those,
// unless they're inside a quoted cell. Every line keeps its number.
fn with_blank_lines_emptied(text: Str) -> Text {
  var lines = List<Text>(), quotes = 0
  for line in text.split('\n') {
    content = line.trim_prefix("\u{feff}").trim_suffix("\r")
    is_blank = quotes % 2 == 0 and content.bytes.all(c => c is ' ' | '\t')
    lines.push(if is_blank { line.replace(content, "") } else { line })
    quotes += line.count("\"")
  }

  lines.join("\n")
}

// A reader refuses any heading that's repeated, unless it's blank. So this blanks the repeats,
// apart from those of the `needed` columns, which would be ambiguous.
fn without_other_repeats(text: Str, needed: [Text]) -> Text {
  var header = csv.reader(text, ','), names = Set<Text>(), changes = List<csv.Change>()
  _ = header.next()
  for at, heading in header.row {
    name = column_name(heading)
    if not names.add(name) and not needed.has(name) {
      changes.push(:set(header.row_number, at, ""))
    }
  }

  if changes.is_empty() {
    text
  } else {
    csv.with_changes(text, csv.Writer.for_programs(','), changes)
  }
}
