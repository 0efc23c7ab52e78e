// Reads the rows of a CSV file as a person or a spreadsheet would write it.
import csv

pub data BadInput { message: Text }

pub fn bad_line(line: Int, message: Str) -> BadInput {
  BadInput { message: "{message}, on line {line}" }
}

// Passes each row to `visit`, with the reader that's at it.
pub fn each_row<T: csv.Csv + Owned>(
  text: Str,
  visit: fn(csv.Reader, T) fails BadInput | csv.RecordError,
) {
  {
    sheet = repaired<T>(text)
    var reader = reader_of(sheet)
    while reader.next() {
      if reader.row.all(cell => cell.is_blank()) { continue }  // A spreadsheet saves these as ",,".
      visit(reader, decode_row<T>(reader))
    }
  } catch e {
    match e {
      BadInput(refusal) => fail refusal
      else => fail BadInput { message: "{e}" }
    }
  }
}

pub fn decode_row<T: csv.Csv + Owned>(reader: csv.Reader) -> T {
  reader.decode<T>(csv.RecordOptions { trim_cells: true })
}

// `each_row` only notices a missing column at a row, so this is for a file that may have none.
pub fn check_header<T: csv.Csv>(text: Str) {
  (columns, line) = {
    sheet = repaired<T>(text)
    reader = reader_of(sheet)
    (reader.names, reader.line)
  } catch e {
    fail BadInput { message: "{e}" }
  }

  if columns.is_empty() { return }
  missing = csv.column_names<T>().first_where(name => not columns.has(name)) else return
  fail bad_line(line, "{missing}: there's no column with this name")
}

fn reader_of(sheet: Str) -> csv.Reader {
  var reader = csv.named_reader(sheet, ',')
  reader.rename_columns(column_name)
  reader
}

fn column_name(heading: Str) -> Text { heading.trim().lower_ascii() }

fn repaired<T: csv.Csv>(text: Str) -> Text {
  without_other_repeats(with_blank_lines_emptied(text), csv.column_names<T>())
}

// A reader skips an empty line, but takes one of spaces or tabs for a row. So this empties those,
// unless they're inside a quoted cell. Every line keeps its number.
fn with_blank_lines_emptied(text: Str) -> Text {
  var lines = List<Text>(), quotes = 0
  for line in text.split('\n') {
    content = line.trim_prefix("\u{feff}").trim_suffix("\r")
    is_blank = quotes % 2 == 0 and content.bytes.all(c => c is ' ' | '\t')
    lines.push(if is_blank { line.replace(content, "") } else { line })
    quotes += line.count("\"")
  }

  lines.join("\n")
}

// A reader refuses any heading that's repeated, unless it's blank. So this blanks the repeats,
// apart from those of the `needed` columns, which would be ambiguous.
fn without_other_repeats(text: Str, needed: [Text]) -> Text {
  var header = csv.reader(text, ','), names = Set<Text>(), changes = List<csv.Change>()
  _ = header.next()
  for at, heading in header.row {
    name = column_name(heading)
    if not names.add(name) and not needed.has(name) {
      changes.push(:set(header.row_number, at, ""))
    }
  }

  if changes.is_empty() {
    text
  } else {
    csv.with_changes(text, csv.Writer.for_programs(','), changes)
  }
}
