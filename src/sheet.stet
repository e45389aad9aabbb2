// Reads one of the breeder's CSV files, and says where each mistake is.
import csv
import time
import unicode

// `line` is none if the mistake is in the file as a whole.
pub data Mistake { file: Text, line: Size?, message: Text }

pub fn Mistake.describe(self) -> Text {
  if @line is some(line) { "{@file}, line {line}: {@message}" } else { "{@file}: {@message}" }
}

// csv.named_reader would take an empty row for the header, or refuse one for its length.
pub type Sheet {
  file: Text,
  reader: csv.Reader,
  looks_for_line_breaks: Bool,
  names: List<Text> = [],
}

const line_breaks = ascii_set("\r\n")

// The header has to have the `required` columns, in any order, and may have others. One that's
// nearly an `optional` column is refused, since its cells would be ignored. In a file that
// `has_notes`, a heading of any kind of spaces counts as empty.
pub fn Sheet.open(
  file: Str,
  text: Str,
  required: [Str],
  optional: [Str] = [],
  has_notes: Bool = false,
  allows_line_breaks: Bool = true,
) -> Sheet {
  // Only a quoted cell can have a line break, and most long files have no quotes.
  looks_for_line_breaks = not allows_line_breaks and text.has('"')
  var sheet = Sheet { file, reader: csv.reader(text, ','), looks_for_line_breaks }
  if sheet.next_filled_row() {
    sheet.names =
      sheet.cells().map(name => Text(if has_notes and name.is_blank() { "" } else { name.trim() }))
  }

  named = sheet.names.filter(name => not name.is_empty())
  if Set.of(named).size < named.size { fail sheet.mistake("two columns have the same name") }
  if required.first_where(column => not sheet.names.has(column)) is some(missing) {
    fail Mistake { file, line: none, message: "the header has no column \"{missing}\"" }
  }

  for column in optional {
    if named.first_where(name => is_misspelling(name, column)) is some(name) {
      fail sheet.mistake("the column \"{name}\" should be spelled \"{column}\"")
    }
  }

  sheet
}

fn is_misspelling(name: Str, column: Str) -> Bool {
  name != column and loose_spelling(name) == loose_spelling(column)
}

// Leaves out letter case, and all but the letters and digits.
fn loose_spelling(name: Str) -> Text {
  kept = name.char_list().filter(char => unicode.is_letter(char) or unicode.is_digit(char))
  unicode.fold_simple(Text.from_chars(kept))
}

// Returns the position and name of each column that isn't one of `known`.
pub fn Sheet.other_columns(self, known: [Str]) -> List<(Size, Text)> {
  var columns = List<(Size, Text)>()
  for position, name in @names {
    if name.is_empty() { fail @mistake("column {position + 1} has no name") }
    if not known.has(name) { columns.push((position, name)) }
  }

  columns
}

// Moves to the next row, which has a cell for each column, and a heading for each filled cell.
pub fn Sheet.next(edit self) -> Bool {
  if not @next_filled_row() { return false }
  if @reader.row.size != @names.size {
    fail @mistake("a row has a different number of cells than the header")
  }

  for position, name in @names {
    if name.is_empty() and not @cell_at(position).is_blank() {
      fail @mistake("column {position + 1} has \"{@cell_at(position)}\", but no heading")
    }
  }

  true
}

// It passes over rows of empty cells, which spreadsheets often leave.
fn Sheet.next_filled_row(edit self) -> Bool {
  loop {
    has_row = @reader.next() catch e { fail @malformed(e) }
    if not has_row { return false }
    if @reader.row.any(cell => not cell.is_blank()) { break }
  }

  if @looks_for_line_breaks and @reader.row.any(cell => cell.find_in(line_breaks) is not none) {
    fail @broken_cell()
  }

  true
}

pub fn Sheet.column_count(self) -> Size { @names.size }

pub fn Sheet.position(self, column: Str) -> Size {
  @names.find(column) else panic("the column was found in the header")
}

// The current row, with any spaces around its cells.
pub fn Sheet.cells(self) -> [Text] { @reader.row }

// It searches the header, so it's only for a few columns of each row.
pub fn Sheet.cell(self, column: Str) -> Str { @cell_at(@position(column)) }

pub fn Sheet.cell_at(self, position: Size) -> Str { @reader.row[position].trim() }

pub fn Sheet.name(self, column: Str) -> Str {
  name = @cell(column)
  if name.is_empty() or name.chars.any(char => char.is_unsafe_to_print()) {
    fail @wrong_cell(column, "a name, with no control characters")
  }

  name
}

pub fn Sheet.count(self, column: Str) -> Size {
  if @cell(column).to_int() is some(number) and Size.of(number) is some(count) { return count }
  fail @wrong_cell(column, "a count, of 0 or more")
}

// An empty cell means the same as a missing column.
fn Sheet.is_given(self, column: Str) -> Bool {
  @names.find(column) is some(position) and not @cell_at(position).is_empty()
}

pub fn Sheet.count_if_given(self, column: Str) -> Size? {
  if @is_given(column) { @count(column) } else { none }
}

pub fn Sheet.yes_or_no_if_given(self, column: Str) -> Bool? {
  if not @is_given(column) { return none }
  match @cell(column).lower_ascii() {
    "yes" => true
    "no" => false
    else => fail @wrong_cell(column, "yes or no")
  }
}

pub fn Sheet.day(self, column: Str) -> time.DayNumber {
  date = time.Date.parse(@cell(column)) else fail @wrong_cell(column, "a date, like 2027-04-15")
  date.day_number()
}

pub fn Sheet.wrong_cell(self, column: Str, wanted: Str) -> Mistake {
  @mistake("{column} is \"{@cell(column)}\", but should be {wanted}")
}

// A mistake in the current row.
pub fn Sheet.mistake(self, message: Str) -> Mistake {
  Mistake { file: @file, line: @reader.line, message }
}

fn Sheet.broken_cell(self) -> Mistake {
  @mistake("a cell has a line break, so check for a stray quote")
}

fn Sheet.malformed(self, error: csv.ParseError) -> Mistake {
  // A row only gets past its first line inside a cell.
  if @looks_for_line_breaks and error.line > @reader.line { return @broken_cell() }
  Mistake { file: @file, line: error.line, message: "{error.kind.message()}" }
}
