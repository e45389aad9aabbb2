// Lays out a table as `unicode.format_table` does, but a row at a time, from widths that are known.
import time
import ./scores { Points }
import ./season { Day }

const gap = "  "
const spaces = "                                "

pub type Column { heading: Text, width: Size, is_right_aligned: Bool }

// `widest` is the width of its widest cell. A heading has to be ASCII.
pub fn Column.left(heading: Str, widest: Size) -> Column {
  Column { heading, width: max(heading.size, widest), is_right_aligned: false }
}

pub fn Column.right(heading: Str, widest: Size) -> Column {
  Column { ..Column.left(heading, widest), is_right_aligned: true }
}

pub fn header(columns: [Column]) -> Text {
  var text = ""
  for column in columns {
    column.add_text(edit text, column.heading, column.heading.size)
  }

  end_row(edit text)
  text
}

// Each cell is followed by a gap, and this replaces the last one.
pub fn end_row(edit text: Text) {
  text.truncate(text.size - gap.size)
  text.push('\n')
}

pub fn Column.add_text(self, edit text: Text, cell: Str, width: Size) {
  @start_cell(edit text, width)
  text.add(cell)
  @end_cell(edit text, width)
}

pub fn Column.add_number(self, edit text: Text, number: Int) {
  width = Int(number < 0) + digit_count(number.abs())
  @start_cell(edit text, width)
  text.add_int(number)
  @end_cell(edit text, width)
}

pub fn Column.add_points(self, edit text: Text, points: Points) {
  hundredths = points.units.abs()
  width = Int(points < 0) + digit_count(hundredths / 100) + 3
  @start_cell(edit text, width)
  if points < 0 { text.push('-') }
  text.add("{hundredths / 100}.")
  add_two_digits(edit text, hundredths % 100)
  @end_cell(edit text, width)
}

// Dates are read as YYYY-MM-DD, so every one takes this many columns.
pub const date_width = 10

pub fn Column.add_date(self, edit text: Text, day: Day) {
  date = time.Date.from_day_number(day)
  @start_cell(edit text, date_width)
  add_two_digits(edit text, date.year / 100)
  add_two_digits(edit text, date.year % 100)
  text.push('-')
  add_two_digits(edit text, date.month)
  text.push('-')
  add_two_digits(edit text, date.day)
  @end_cell(edit text, date_width)
}

inline fn Column.start_cell(self, edit text: Text, width: Size) {
  if @is_right_aligned { add_spaces(edit text, @width - width) }
}

inline fn Column.end_cell(self, edit text: Text, width: Size) {
  if not @is_right_aligned { add_spaces(edit text, @width - width) }
  text.add(gap)
}

// A copy of a fixed size is faster than one whose size is hard to predict.
inline fn add_spaces(edit text: Text, count: Size) {
  end = text.size + count
  text.add(spaces)
  while text.size < end { text.add(spaces) }
  text.truncate(end)
}

inline fn add_two_digits(edit text: Text, number: Int) {
  require 0 <= number < 100

  text.push(u8('0' + number / 10))
  text.push(u8('0' + number % 10))
}

fn digit_count(number: Int) -> Size {
  var count = 1, rest = number
  while rest >= 10 { (count, rest) = (count + 1, rest / 10) }
  count
}
