import unicode

test "cells are printed and aligned as the libraries do it" (
  number: i32,
  units: i32,
  day: u32,
  name_size: u8,
) {
  points = Points.units(units)
  day_number = Int(day) % 3_652_425 - 719_528  // From the year 0 to 9999.
  name = "郁".repeat(name_size % 40)
  cells: List<Text> = [name, "{time.Date.from_day_number(day_number)}", "{number}", "{points}"]
  all = [
    Column.left("Name", 2 * name.char_count()),
    Column.left("Day", date_width),
    Column.right("Number", cells[2].size),
    Column.right("Points", cells[3].size),
  ]

  var text = header(all)
  all[0].add_text(edit text, name, 2 * name.char_count())
  all[1].add_date(edit text, day_number)
  all[2].add_number(edit text, number)
  all[3].add_points(edit text, points)
  end_row(edit text)
  expect text == unicode.format_table(
    [all.map(column => column.heading), cells],
    [:left, :left, :right, :right],
  )
}
