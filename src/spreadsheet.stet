// Writes a row of CSV that a spreadsheet can open without running a formula.
import csv

pub fn row(cells: [Text]) -> Text {
  var writer = csv.Writer.for_people(',', line_ending: :lf)
  for cell in cells { writer.write_cell(cell) }
  writer.end_row()
  written = writer.take_text()
  if written.contains("''") { without_second_marks(written, cells) } else { written }
}

// csv.Writer puts a ' before a formula. It may also add one to a ' that's already there, so that
// its own reader can tell the two apart, but no formula starts with a '.
fn without_second_marks(written: Str, cells: [Text]) -> Text {
  original = cells.join(",").replace("\"", "\"\"")
  var kept = List<u8>(), matched = 0
  kept.reserve(written.size)
  for byte in written.bytes {
    is_added = original.get(matched) != byte
    if not is_added { matched += 1 }
    if not (is_added and byte == '\'' and kept.last() == '\'') { kept.push(byte) }
  }

  kept.into_text() else panic("only ASCII was left out")
}
