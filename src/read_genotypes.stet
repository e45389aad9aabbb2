// Reads which versions each parent has.
import ./catalog { Catalog, Segment }
import ./effects { effects_file }
import ./genetics { Genotype }
import ./ranks { Ranks }
import ./read_season { Roster }
import ./scores { Genome }
import ./season { Parent }
import ./sheet { Mistake, Sheet }

pub const genotypes_file = "genotypes.csv"

// Returns the genotypes in the order of `parents`.
pub fn read(text: Str, parents: [Parent], catalog: Catalog) -> List<Genotype> {
  var sheet = Sheet.open(genotypes_file, text, ["parent"])
  columns = segment_columns(sheet, catalog)
  roster = Roster.of(parents)

  var rows: List<Genotype?> = List.filled(parents.size, none)
  while sheet.next() {
    parent = roster.read(sheet, "parent")
    if rows[parent] is not none {
      fail sheet.mistake("\"{parents[parent].name}\" is listed twice")
    }

    rows[parent] = read_row(sheet, columns, catalog)
  }

  var genotypes = List<Genotype>()
  for parent, row in take rows {
    genotypes.push(row else fail in_file("there's no row for \"{parents[parent].name}\""))
  }

  genotypes
}

// Returns the position of each segment's column.
fn segment_columns(sheet: Sheet, catalog: Catalog) -> List<Size> {
  var positions: Map<Str, Size?> = Map.of(catalog.segments, segment => (segment.name[..], none))
  for (position, name) in sheet.other_columns(["parent"]) {
    edit found =
      positions.get(name) else fail in_file("the segment \"{name}\" isn't in {effects_file}")
    found = position
  }

  positions.map((name, position) => {
    position else fail in_file("the header has no column for the segment \"{name}\"")
  })
}

fn read_row(sheet: Sheet, columns: [Size], catalog: Catalog) -> Genotype {
  var left = List.filled(columns.size, i32(0)), right = List.filled(columns.size, i32(0))
  var better = List.filled(columns.size, u32(0))
  for s, column in columns {
    segment = catalog.segments[s]
    (left_name, some(right_name)) = sheet.cell_at(column).cut('/')
      else fail sheet.wrong_cell(segment.name, "two versions, like A/B")

    left_rank = find_version(sheet, segment, left_name)
    right_rank = find_version(sheet, segment, right_name)
    left[s] = catalog.values_at(s)[left_rank]
    right[s] = catalog.values_at(s)[right_rank]
    better[s] = u32(if left[s] >= right[s] { left_rank } else { right_rank })
  }

  Genotype { better: Ranks.of(better, catalog.depth()), share: Genome { left, right }.share() }
}

fn find_version(sheet: Sheet, segment: Segment, name: Str) -> Int {
  segment.versions.position(name.trim())
    else fail sheet.mistake("version \"{name.trim()}\" of {segment.name} isn't in {effects_file}")
}

fn in_file(message: Str) -> Mistake { Mistake { file: genotypes_file, line: none, message } }
