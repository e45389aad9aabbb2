// Reads genotypes.csv on all cores, a part at a time, if each of its rows is on one line.
//
// It reports nothing. If it meets a mistake, or anything else that it isn't sure of, it gives up,
// and read_genotypes.stet reads the file from the start.
import cores
import csv
import io
import ./catalog { Catalog }
import ./genetics { Genotype }
import ./heights { Heights }
import ./lines
import ./read_genotypes { Columns }
import ./read_season { Roster }
import ./season { ParentIndex }
import ./template { Reading, Template }

const buffer_size = 128 * 1024

const ends_of_name = ascii_set(",\"\r")

data Row { parent: ParentIndex, genotype: Genotype }

type GaveUp {}

// Returns the genotypes in the roster's order.
pub fn read(
  path: Path,
  roster: Roster,
  catalog: Catalog,
  heights: Heights?,
  part_size: Size = 1 << 20,
) -> List<Genotype>? {
  require 1 <= part_size <= 1 << 30

  parts = read_parts(path, roster, catalog, heights, part_size) catch _ { return none }
  var rows: List<Genotype?> = List.filled(roster.size(), none)
  for part in take parts {
    for Row { parent, genotype } in take part {
      if rows[parent] is not none { return none }
      rows[parent] = genotype
    }
  }

  var genotypes = List<Genotype>()
  for row in take rows { genotypes.push(try row) }
  genotypes
}

fn read_parts(
  path: Path,
  roster: Roster,
  catalog: Catalog,
  heights: Heights?,
  part_size: Size,
) -> List<List<Row>> {
  // A pipe can only be read once, so it's left unopened.
  if not (io.stat(path) is some(stat) and stat.kind is :file) { fail GaveUp {} }
  file = io.open(path)
  file.fail_if_changed(() => {
    header = lines.first(file)
    columns = read_genotypes.columns_in(header.utf8() else fail GaveUp {}, catalog)
    template = Template.of(catalog, columns)

    // Each part reads the line before its own, so it shouldn't be much shorter than a line.
    step = max(part_size, header.size)
    size = file.size()
    starts = List.filled_by(max(size - header.size, 0).ceil_div(step), k => header.size + k * step)
    cores.map(starts, start => {
      var rows = List<Row>(), reading = template?.reading(), cells = csv.line_reader(',')
      cells.max_row_bytes = size
      lines.each_starting_in(file, start, start + step, min(buffer_size, size), line => {
        if template is some(usual)
            and edit reading is some(found)
            and usual_row(line, usual, edit found, roster) is some(parent) {
          rows.push(Row { parent, genotype: summarize(found, catalog, heights) })
        } else if any_row(line, edit cells, columns, roster, catalog) is some(row) {
          rows.push(row)
        }
      })

      rows
    })
  })
}

// Returns the parent if the row fits the template, and then `reading` has its versions.
fn usual_row(
  line: [u8],
  template: Template,
  edit reading: Reading,
  roster: Roster,
) -> ParentIndex? {
  row = line.strip_suffix("\r\n") else line.strip_suffix("\n") else line
  name_size = row.find_in_or_end(ends_of_name)
  if not template.read(row[name_size..], edit reading) { return none }
  roster.find((try row[..name_size].utf8()).trim())
}

fn summarize(reading: Reading, catalog: Catalog, heights: Heights?) -> Genotype {
  if heights is some(narrow) {
    (better, share) = narrow.summarize(reading.left, reading.right)
    return Genotype { better, share }
  }

  count = catalog.segments.size
  left = List.filled_by(count, s => u32(reading.left[s / 64][s % 64]))
  right = List.filled_by(count, s => u32(reading.right[s / 64][s % 64]))
  Genotype.of(catalog, left, right)
}

// Returns none for a row with nothing in it.
fn any_row(
  line: [u8],
  edit cells: csv.LineReader,
  columns: Columns,
  roster: Roster,
  catalog: Catalog,
) -> Row? {
  // The reader would drop a byte-order mark from the first line that it's given.
  if line.starts_with("\u{feff}") { fail GaveUp {} }
  match cells.add_line(line) {
    :row => if cells.row.size != columns.count { fail GaveUp {} }
    :need_input => if cells.is_mid_row() { fail GaveUp {} } else { return none }
    :invalid(_) => fail GaveUp {}
  }

  if cells.row.all(cell => cell.is_blank()) { return none }
  Row {
    parent: roster.find(cells.row[columns.parent].trim()) else fail GaveUp {},
    genotype: read_genotypes.genotype_in(cells.row, columns, catalog),
  }
}
