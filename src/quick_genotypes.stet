// Reads genotypes.csv on all cores, a part at a time, if each of its rows is on one line.
//
// It reports nothing. If it meets a mistake, or anything else that it isn't sure of, it gives up,
// and read_genotypes.stet reads the file from the start.
import cores
import csv
import io
import ./catalog { Catalog }
import ./genetics { Genotype }
import ./heights { Heights }
import ./lines
import ./read_genotypes { Positions, are_from }
import ./read_season { Roster }
import ./season { ParentIndex }
import ./template { Reading, Template }

const buffer_size = 128 * 1024

const ends_of_name = ascii_set(",\"\r")

data Row { parent: ParentIndex, genotype: Genotype }

type GaveUp {}

// All that it takes to read a row.
type Reader {
  roster: read Roster,
  catalog: read Catalog,
  heights: Heights?,
  positions: Positions,
  template: Template?,
}
  claim if @heights is some(narrow) { narrow.are_of(@catalog) }
  claim if @template is some(usual) { usual.suits(@catalog) }

// Returns the genotypes in the roster's order.
pub fn read(
  path: Path,
  roster: Roster,
  catalog: Catalog,
  heights: Heights?,
  part_size: Size = 1 << 20,
) -> List<Genotype>? {
  require 1 <= part_size <= 1 << 30
  proved require if heights is some(narrow) { narrow.are_of(catalog) }
  claim if result is some(genotypes) { genotypes.all(genotype => genotype.is_from(catalog)) }

  parts = read_parts(path, roster, catalog, heights, part_size) catch _ { return none }
  var rows: List<Genotype?> = List.filled(roster.size(), none)
  for part in take parts {
    invariant are_from(catalog, rows)

    for Row { parent, genotype } in take part {
      if rows[parent] is not none { return none }
      rows[parent] = genotype
    }
  }

  var genotypes = List<Genotype>()
  for row in take rows { genotypes.push(try row) }

  genotypes
}

fn read_parts(
  path: Path,
  roster: Roster,
  catalog: Catalog,
  heights: Heights?,
  part_size: Size,
) -> List<List<Row>> {
  proved require if heights is some(narrow) { narrow.are_of(catalog) }
  claim if succeeds {
    every part in result {
      every row in part { row.genotype.is_from(catalog) }
    }
  }

  // A pipe can only be read once, so it's left unopened.
  if not (io.stat(path) is some(stat) and stat.kind is :file) { fail GaveUp {} }
  file = io.open(path)
  file.fail_if_changed(() => {
    header = lines.first(file)
    positions = read_genotypes.positions_in(header.utf8() else fail GaveUp {}, catalog)
    reader = Reader {
      roster,
      catalog,
      heights,
      template: Template.of(catalog, positions),
      positions,
    }

    // Each part reads the line before its own, so it shouldn't be much shorter than a line.
    reader.parts_from(file, header.size, max(part_size, header.size))
  })
}

fn Reader.parts_from(self, file: io.File, first: Size, step: Size) -> List<List<Row>> {
  claim if succeeds {
    every part in result {
      every row in part { row.genotype.is_from(@catalog) }
    }
  }

  size = file.size()
  starts = List.filled_by(max(size - first, 0).ceil_div(step), k => first + k * step)
  cores.map(starts, start => @rows_in(file, start, start + step, size))
}

// Returns the rows that start at an offset from `start` up to `end`.
fn Reader.rows_in(self, file: io.File, start: Size, end: Size, file_size: Size) -> List<Row> {
  claim if succeeds {
    every row in result { row.genotype.is_from(@catalog) }
  }

  var rows = List<Row>(), reading = @template?.reading(), cells = csv.line_reader(',')
  cells.max_row_bytes = file_size
  lines.each_starting_in(file, start, end, min(buffer_size, file_size), line => {
    invariant every row in rows { row.genotype.is_from(@catalog) }

    if edit reading is some(found) and @usual_row(line, edit found) is some(row) {
      rows.push(row)
    } else if @any_row(line, edit cells) is some(row) {
      rows.push(row)
    }
  })

  rows
}

// Returns none unless the row fits the template.
fn Reader.usual_row(self, line: [u8], edit reading: Reading) -> Row? {
  claim if result is some(row) { row.genotype.is_from(@catalog) }

  template = try @template
  text = line.strip_suffix("\r\n") else line.strip_suffix("\n") else line
  name_size = text.find_in_or_end(ends_of_name)
  if not template.read(text[name_size..], edit reading) { return none }
  Row {
    parent: try @roster.find((try text[..name_size].utf8()).trim()),
    genotype: Genotype.of_lanes(@catalog, @heights, reading.left, reading.right),
  }
}

// Returns none for a row with nothing in it.
fn Reader.any_row(self, line: [u8], edit cells: csv.LineReader) -> Row? {
  claim if succeeds and result is some(row) { row.genotype.is_from(@catalog) }

  // The reader would drop a byte-order mark from the first line that it's given.
  if line.starts_with("\u{feff}") { fail GaveUp {} }
  match cells.add_line(line) {
    :row => {}
    :need_input => if cells.is_mid_row() { fail GaveUp {} } else { return none }
    :invalid(_) => fail GaveUp {}
  }

  if cells.row.all(cell => cell.is_blank()) { return none }
  if cells.row.size != @positions.count { fail GaveUp {} }
  Row {
    parent: @roster.find(cells.row[@positions.parent].trim()) else fail GaveUp {},
    genotype: read_genotypes.genotype_in(cells.row, @positions, @catalog),
  }
}
