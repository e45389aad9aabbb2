// Reads one of the breeder's CSV files, and says where each mistake is.
import csv
import time
import unicode

// `line` is none if the mistake is in the file as a whole.
pub data Mistake { file: Text, line: Size?, message: Text }

pub fn Mistake.describe(self) -> Text {
  if @line is some(line) { "{@file}, line {line}: {@message}" } else { "{@file}: {@message}" }
}

// What one of the files has to look like. Its columns may be in any order.
pub data FileRules {
  file: Text,
  required: List<Text>,
  optional: List<Text> = [],
  others: OtherColumns,
  refuses_line_breaks: Bool = false,  // In any cell of a row that isn't blank.
}

// Notes are ignored, and one may have no heading if it has nothing in it. Values are read, so each
// needs a name.
pub type OtherColumns = notes | values

// csv.named_reader would take an empty row for the header, or refuse one for its length.
pub type Sheet {
  file: Text,
  reader: csv.Reader,
  refuses_line_breaks: Bool,
  header: Header = Header {},
}

// Each column's name, and the positions of those that have none.
data Header { names: List<Text> = [], unnamed: List<Size> = [] }

const line_breaks = ascii_set("\r\n")

// Reads the header, and checks it against the rules.
pub fn Sheet.open(rules: FileRules, text: Str) -> Sheet {
  // Only a quoted cell can have a line break, so a file with no quotes is spared the search.
  refuses_line_breaks = rules.refuses_line_breaks and text.has('"')
  var sheet = Sheet { file: rules.file, reader: csv.reader(text, ','), refuses_line_breaks }
  if sheet.next_filled_row() { sheet.header = Header.of(sheet.cells(), rules.others) }
  sheet.check_header(rules)
  sheet
}

fn Header.of(headings: [Text], others: OtherColumns) -> Header {
  var header = Header {}
  for position, heading in headings {
    name = column_name(heading, others)
    if name.is_empty() { header.unnamed.push(position) }
    header.names.push(name)
  }

  header
}

// Among notes, a heading that only looks empty, such as a no-break space, has to count as empty, or
// it could hide a mark. A column of values is read whatever its name, so it hides nothing.
fn column_name(heading: Str, others: OtherColumns) -> Str {
  if others is :notes and heading.is_blank() { "" } else { heading.trim() }
}

fn Sheet.check_header(self, rules: FileRules) {
  named = @header.names.filter(name => not name.is_empty())
  if Set.of(named).size < named.size { fail @mistake("two columns have the same name") }
  if rules.required.first_where(column => not named.has(column)) is some(missing) {
    fail @mistake_in_file("the header has no column \"{missing}\"")
  }

  // A column that's nearly an optional one would be taken for a note, and its cells ignored.
  for column in rules.optional {
    if named.first_where(name => is_misspelling(name, column)) is some(name) {
      fail @mistake("the column \"{name}\" should be spelled \"{column}\"")
    }
  }

  if rules.others is :values and @header.unnamed.first() is some(position) {
    fail @mistake("column {position + 1} has no name")
  }
}

fn is_misspelling(name: Str, column: Str) -> Bool {
  name != column and loose_spelling(name) == loose_spelling(column)
}

// Leaves out letter case, and all but the letters and digits.
fn loose_spelling(name: Str) -> Text {
  kept = name.char_list().filter(char => unicode.is_letter(char) or unicode.is_digit(char))
  unicode.fold_simple(Text.from_chars(kept))
}

// Returns the position and name of each column that the rules don't require.
pub fn Sheet.other_columns(self, rules: FileRules) -> List<(Size, Text)> {
  var columns = List<(Size, Text)>()
  for position, name in @header.names {
    if not rules.required.has(name) { columns.push((position, name)) }
  }

  columns
}

// Moves to the next row, which has a cell for each column, and a heading for each filled cell.
pub fn Sheet.next(edit self) -> Bool {
  if not @next_filled_row() { return false }
  if @reader.row.size != @header.names.size {
    fail @mistake("a row has a different number of cells than the header")
  }

  for position in @header.unnamed {
    if not @cell_at(position).is_blank() {
      fail @mistake("column {position + 1} has \"{@cell_at(position)}\", but no heading")
    }
  }

  true
}

// It passes over rows of empty cells, which spreadsheets often leave.
fn Sheet.next_filled_row(edit self) -> Bool {
  loop {
    has_row = @reader.next() catch e { fail @malformed(e) }
    if not has_row { return false }
    if @reader.row.any(cell => not cell.is_blank()) { break }
  }

  if @refuses_line_breaks and @reader.row.any(cell => cell.find_in(line_breaks) is not none) {
    fail @broken_cell()
  }

  true
}

pub fn Sheet.column_count(self) -> Size { @header.names.size }

pub fn Sheet.position(self, column: Str) -> Size {
  @header.names.find(column) else panic("the column was found in the header")
}

// The current row, with any spaces around its cells.
pub fn Sheet.cells(self) -> [Text] { @reader.row }

// It searches the header, so it's only for a few columns of each row.
pub fn Sheet.cell(self, column: Str) -> Str { @cell_at(@position(column)) }

pub fn Sheet.cell_at(self, position: Size) -> Str { @reader.row[position].trim() }

pub fn Sheet.name(self, column: Str) -> Str {
  name = @cell(column)
  if name.is_empty() or name.chars.any(char => char.is_unsafe_to_print()) {
    fail @wrong_cell(column, "a name, with no control characters")
  }

  name
}

pub fn Sheet.count(self, column: Str) -> Size {
  if @cell(column).to_int() is some(number) and Size.of(number) is some(count) { return count }
  fail @wrong_cell(column, "a count, of 0 or more")
}

// An empty cell means the same as a missing column.
fn Sheet.is_given(self, column: Str) -> Bool {
  @header.names.find(column) is some(position) and not @cell_at(position).is_empty()
}

pub fn Sheet.count_if_given(self, column: Str) -> Size? {
  if @is_given(column) { @count(column) } else { none }
}

pub fn Sheet.yes_or_no_if_given(self, column: Str) -> Bool? {
  if not @is_given(column) { return none }
  match @cell(column).lower_ascii() {
    "yes" => true
    "no" => false
    else => fail @wrong_cell(column, "yes or no")
  }
}

pub fn Sheet.day(self, column: Str) -> time.DayNumber {
  date = time.Date.parse(@cell(column)) else fail @wrong_cell(column, "a date, like 2027-04-15")
  date.day_number()
}

pub fn Sheet.wrong_cell(self, column: Str, wanted: Str) -> Mistake {
  @mistake("{column} is \"{@cell(column)}\", but should be {wanted}")
}

// A mistake in the current row.
pub fn Sheet.mistake(self, message: Str) -> Mistake {
  Mistake { file: @file, line: @reader.line, message }
}

pub fn Sheet.mistake_in_file(self, message: Str) -> Mistake {
  Mistake { file: @file, line: none, message }
}

fn Sheet.broken_cell(self) -> Mistake {
  @mistake("a cell has a line break, so check for a stray quote")
}

fn Sheet.malformed(self, error: csv.ParseError) -> Mistake {
  // A row only gets past its first line inside a cell.
  if @refuses_line_breaks and error.line > @reader.line { return @broken_cell() }
  Mistake { file: @file, line: error.line, message: "{error.kind.message()}" }
}
