// Lays out a table as `unicode.format_table` does, but a row at a time, from widths that are known.
import time
import ./scores { Points }
import ./season { Day }

pub const gap = "  "
const spaces = "                                "

pub type Column { heading: Text, pub readonly width: Size, is_right_aligned: Bool }

// `widest` is the width of its widest cell. A heading has to be ASCII.
pub fn Column.left(heading: Str, widest: Size) -> Column {
  Column { heading, width: max(heading.size, widest), is_right_aligned: false }
}

pub fn Column.right(heading: Str, widest: Size) -> Column {
  Column { ..Column.left(heading, widest), is_right_aligned: true }
}

// A cell that's that wide, with its padding.
pub spec fn Column.cell(self, text: [u8], width: Int) -> [u8] {
  padding = blanks(@width - width)
  if @is_right_aligned { padding + text } else { text + padding }
}

pub spec fn Column.number_cell(self, text: [u8]) -> [u8] { @cell(text, text.size) }

spec fn blanks(count: Int) -> [u8] { range_list(0, count).map(_ => u8(' ')) }

pub spec fn points_text(units: Int) -> [u8] {
  (if units < 0 { "-".bytes } else { [] })
    + decimal(units.abs() / 100)
    + ".".bytes
    + two_digits(units.abs() % 100)
}

spec fn two_digits(number: Int) -> [u8] { decimal(number / 10 % 10) + decimal(number % 10) }

pub fn header(columns: [Column]) -> Text {
  var text = ""
  for column in columns {
    column.add_text(edit text, column.heading, column.heading.size)
  }

  end_row(edit text)
  text
}

// Each cell is followed by a gap, and this replaces the last one.
pub fn end_row(edit text: Text) {
  claim text.bytes == (old text).bytes[..old text.size - gap.size] + "\n".bytes

  text.truncate(text.size - gap.size)
  text.push('\n')
}

pub fn Column.add_text(self, edit text: Text, cell: Str, width: Size) {
  claim text.bytes == (old text).bytes + @cell(cell.bytes, width) + gap.bytes

  @start_cell(edit text, width)
  text.add(cell)
  @end_cell(edit text, width)
}

pub fn Column.add_number(self, edit text: Text, number: Int) {
  claim text.bytes == (old text).bytes + @number_cell(signed_decimal(number)) + gap.bytes

  width = Int(number < 0) + digit_count(number.abs())
  @start_cell(edit text, width)
  text.add_int(number)
  @end_cell(edit text, width)
}

pub fn Column.add_points(self, edit text: Text, points: Points) {
  claim text.bytes == (old text).bytes + @number_cell(points_text(points.units)) + gap.bytes

  hundredths = points.units.abs()
  width = Int(points < 0) + digit_count(hundredths / 100) + 3
  @start_cell(edit text, width)
  if points < 0 { text.push('-') }
  text.add("{hundredths / 100}.")
  add_two_digits(edit text, hundredths % 100)
  @end_cell(edit text, width)
}

// Dates are read as YYYY-MM-DD, so every one takes this many columns.
pub const date_width = 10

pub fn Column.add_date(self, edit text: Text, day: Day) {
  claim (old text).bytes.is_prefix_of(text.bytes), text.size == old text.size + @width + gap.size

  date = time.Date.from_day_number(day)
  @start_cell(edit text, date_width)
  add_two_digits(edit text, date.year / 100)
  add_two_digits(edit text, date.year % 100)
  text.push('-')
  add_two_digits(edit text, date.month)
  text.push('-')
  add_two_digits(edit text, date.day)
  @end_cell(edit text, date_width)
}

inline fn Column.start_cell(self, edit text: Text, width: Size) {
  if @is_right_aligned { add_spaces(edit text, @width - width) }
}

inline fn Column.end_cell(self, edit text: Text, width: Size) {
  if not @is_right_aligned { add_spaces(edit text, @width - width) }
  text.add(gap)
}

// A copy of a fixed size is faster than one whose size is hard to predict.
inline fn add_spaces(edit text: Text, count: Size) {
  claim text.bytes == (old text).bytes + blanks(count)

  end = text.size + count
  text.add(spaces)
  while text.size < end { text.add(spaces) }

  text.truncate(end)
}

inline fn add_two_digits(edit text: Text, number: Int) {
  require 0 <= number < 100
  claim text.bytes == (old text).bytes + two_digits(number), text.size == old text.size + 2

  text.push(u8('0' + number / 10))
  text.push(u8('0' + number % 10))
}

fn digit_count(number: Int) -> Size {
  claim number < 0 or result == decimal(number).size

  var count = 1, rest = number
  while rest >= 10 { (count, rest) = (count + 1, rest / 10) }

  count
}
