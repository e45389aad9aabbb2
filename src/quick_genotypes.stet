// Reads genotypes.csv on all cores, a part at a time, if each of its rows is on one line.
//
// It reports nothing. If it meets a mistake, or anything else that it isn't sure of, it gives up,
// and read_genotypes.stet reads the file from the start.
import cores
import csv
import io
import ./catalog { Catalog }
import ./genetics { Genotype }
import ./lines
import ./read_genotypes { Columns }
import ./read_season { Roster }
import ./season { ParentIndex }

const buffer_size = 128 * 1024

data Row { parent: ParentIndex, genotype: Genotype }

type GaveUp {}

// Returns the genotypes in the roster's order.
pub fn read(
  path: Path,
  roster: Roster,
  catalog: Catalog,
  part_size: Size = 1 << 20,
) -> List<Genotype>? {
  require 1 <= part_size <= 1 << 30

  parts = read_parts(path, roster, catalog, part_size) catch _ { return none }
  var rows: List<Genotype?> = List.filled(roster.size(), none)
  for part in take parts {
    for Row { parent, genotype } in take part {
      if rows[parent] is not none { return none }
      rows[parent] = genotype
    }
  }

  var genotypes = List<Genotype>()
  for row in take rows { genotypes.push(try row) }
  genotypes
}

fn read_parts(path: Path, roster: Roster, catalog: Catalog, part_size: Size) -> List<List<Row>> {
  // A pipe can only be read once, so it's left unopened.
  if not (io.stat(path) is some(stat) and stat.kind is :file) { fail GaveUp {} }
  file = io.open(path)
  file.fail_if_changed(() => {
    header = lines.first(file)
    columns = read_genotypes.columns_in(header.utf8() else fail GaveUp {}, catalog)

    // Each part reads the line before its own, so it shouldn't be much shorter than a line.
    step = max(part_size, header.size)
    size = file.size()
    starts = List.filled_by(max(size - header.size, 0).ceil_div(step), k => header.size + k * step)
    cores.map(starts, start => {
      var rows = List<Row>(), cells = csv.line_reader(',')
      cells.max_row_bytes = size
      lines.each_starting_in(file, start, start + step, min(buffer_size, size), line => {
        if any_row(line, edit cells, columns, roster, catalog) is some(row) { rows.push(row) }
      })

      rows
    })
  })
}

// Returns none for a row with nothing in it.
fn any_row(
  line: [u8],
  edit cells: csv.LineReader,
  columns: Columns,
  roster: Roster,
  catalog: Catalog,
) -> Row? {
  // The reader would drop a byte-order mark from the first line that it's given.
  if line.starts_with("\u{feff}") { fail GaveUp {} }
  match cells.add_line(line) {
    :row => if cells.row.size != columns.count { fail GaveUp {} }
    :need_input => if cells.is_mid_row() { fail GaveUp {} } else { return none }
    :invalid(_) => fail GaveUp {}
  }

  if cells.row.all(cell => cell.is_blank()) { return none }
  Row {
    parent: roster.find(cells.row[columns.parent].trim()) else fail GaveUp {},
    genotype: read_genotypes.genotype_in(cells.row, columns, catalog),
  }
}
