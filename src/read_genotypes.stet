// Reads which versions each parent has.
import ./catalog { Catalog }
import ./effects { effects_file }
import ./genetics { Genotype }
import ./read_season { Roster }
import ./sheet { FileRules, Mistake, Sheet }

pub const genotypes_file = "genotypes.csv"

const rules = FileRules { file: genotypes_file, required: ["parent"], others: :values }

// How many cells a row has, and which of them has the parent's name and each segment's versions.
pub data Positions { count: Size, parent: Size, segments: List<Size> }

pub type BadCell = not_two_versions(segment: Size) | unknown_version(segment: Size, name: Text)

// Returns the genotypes in the roster's order.
pub fn read(text: Str, roster: Roster, catalog: Catalog) -> List<Genotype> {
  claim if succeeds { result.all(genotype => genotype.is_from(catalog)) }

  var sheet = Sheet.open(rules, text)
  positions = positions_of(sheet, catalog)

  var rows: List<Genotype?> = List.filled(roster.size(), none)
  while sheet.next() {
    invariant are_from(catalog, rows)

    parent = roster.read(sheet, "parent")
    if rows[parent] is not none {
      fail sheet.mistake("\"{roster.name(parent)}\" is listed twice")
    }

    rows[parent] = genotype_in(sheet.cells(), positions, catalog) catch bad {
      fail describe(bad, sheet, catalog)
    }
  }

  var genotypes = List<Genotype>()
  for parent, row in take rows {
    genotypes.push(
      row else fail sheet.mistake_in_file("there's no row for \"{roster.name(u32(parent))}\"")
    )
  }

  genotypes
}

pub spec fn are_from(catalog: Catalog, rows: [Genotype?]) -> Bool {
  every row in rows {
    if row is some(genotype) { genotype.is_from(catalog) }
  }
}

pub fn positions_in(header: Str, catalog: Catalog) -> Positions {
  positions_of(Sheet.open(rules, header), catalog)
}

fn positions_of(sheet: Sheet, catalog: Catalog) -> Positions {
  var by_segment: Map<Str, Size?> = Map.of(catalog.segments, segment => (segment.name[..], none))
  for (position, name) in sheet.other_columns(rules) {
    edit found = by_segment.get(name)
      else fail sheet.mistake_in_file("the segment \"{name}\" isn't in {effects_file}")
    found = position
  }

  segments = by_segment.map((name, position) => {
    position else fail sheet.mistake_in_file("the header has no column for the segment \"{name}\"")
  })

  Positions { count: sheet.column_count(), parent: sheet.position("parent"), segments }
}

pub fn genotype_in(cells: [Text], positions: Positions, catalog: Catalog) -> Genotype {
  claim if succeeds { result.is_from(catalog) }

  count = positions.segments.size
  var left = List.filled(count, u32(0)), right = List.filled(count, u32(0))
  for s, column in positions.segments {
    (left_name, some(right_name)) = cells[column].cut('/') else fail BadCell.not_two_versions(s)
    left[s] = rank_of(catalog, s, left_name.trim())
    right[s] = rank_of(catalog, s, right_name.trim())
  }

  Genotype.of(catalog, left, right)
}

inline fn rank_of(catalog: Catalog, s: Size, name: Str) -> u32 {
  u32(catalog.rank_of(s, name) else fail BadCell.unknown_version(s, name))
}

fn describe(bad: BadCell, sheet: Sheet, catalog: Catalog) -> Mistake {
  match bad {
    :not_two_versions(s) => sheet.wrong_cell(catalog.segments[s].name, "two versions, like A/B")
    :unknown_version(s, name) => {
      sheet.mistake("version \"{name}\" of {catalog.segments[s].name} isn't in {effects_file}")
    }
  }
}
