// Reads which versions each parent has, and finds the segments where one parent beats another.
import ./effects { Effects, Versions, effects_file }
import ./read_season { Roster }
import ./scores { Genome }
import ./season { Parent, ParentIndex }
import ./sheet { Mistake, Sheet }

pub const genotypes_file = "genotypes.csv"

// Parents are in the season's order, and segments are in the order of `effects`.
pub type Genetics {
  pub readonly genomes: List<Genome>,
  // By parent and segment, a position in that segment's Versions.
  better_versions: List<List<u32>>,
  effects: Effects,
}

// A segment where a parent's better version is worth `margin` more than either of its partner's.
pub data Advantage { segment: Str, version: Str, margin: Int }

data Row { genome: Genome, better: List<u32> }

pub fn Genetics.read(text: Str, parents: [Parent], take effects: Effects) -> Genetics {
  var sheet = Sheet.open(genotypes_file, text, ["parent"])
  columns = segment_columns(sheet, effects)
  roster = Roster.of(parents)

  var rows: List<Row?> = List.filled(parents.size, none)
  while sheet.next() {
    parent = roster.read(sheet, "parent")
    if rows[parent] is not none {
      fail sheet.mistake("\"{parents[parent].name}\" is listed twice")
    }

    rows[parent] = read_row(sheet, columns, effects)
  }

  var genomes = List<Genome>(), better_versions = List<List<u32>>()
  for parent, row in take rows {
    Row { genome, better } = row else fail in_file("there's no row for \"{parents[parent].name}\"")
    genomes.push(genome)
    better_versions.push(better)
  }

  Genetics { genomes, better_versions, effects }
}

// The largest margins come first, and equal ones are in the order of the segments.
pub fn Genetics.advantages(self, parent: ParentIndex, partner: ParentIndex) -> List<Advantage> {
  own = @genomes[parent]
  other = @genomes[partner]
  var found = List<Advantage>()
  for s, version in @better_versions[parent] {
    margin = Int(max(own.left[s], own.right[s])) - max(other.left[s], other.right[s])
    if margin <= 0 { continue }
    found.push(Advantage {
      segment: @effects.key_at(s),
      version: @effects.value_at(s).key_at(version),
      margin,
    })
  }

  found.sort_by_int(advantage => -advantage.margin)
  found
}

// Returns the position of each segment's column.
fn segment_columns(sheet: Sheet, effects: Effects) -> List<Size> {
  var positions = Map<Text, Size>()
  for (position, name) in sheet.other_columns(["parent"]) {
    if not effects.has(name) {
      fail in_file("the segment \"{name}\" isn't in {effects_file}")
    }

    positions[name] = position
  }

  effects.map((name, _) => {
    positions.get(name) else fail in_file("the header has no column for the segment \"{name}\"")
  })
}

fn read_row(sheet: Sheet, columns: [Size], effects: Effects) -> Row {
  var left = List.filled(columns.size, i32(0)), right = List.filled(columns.size, i32(0))
  var better = List.filled(columns.size, u32(0))
  for s, column in columns {
    segment = effects.key_at(s)
    versions = effects.value_at(s)
    (left_name, some(right_name)) =
      sheet.cell_at(column).cut('/') else fail sheet.wrong_cell(segment, "two versions, like A/B")

    left_version = find_version(sheet, segment, versions, left_name)
    right_version = find_version(sheet, segment, versions, right_name)
    left[s] = versions.value_at(left_version)
    right[s] = versions.value_at(right_version)
    better[s] = u32(if left[s] >= right[s] { left_version } else { right_version })
  }

  Row { genome: Genome { left, right }, better }
}

fn find_version(sheet: Sheet, segment: Str, versions: Versions, name: Str) -> Int {
  versions.position(name.trim())
    else fail sheet.mistake("version \"{name.trim()}\" of {segment} isn't in {effects_file}")
}

fn in_file(message: Str) -> Mistake { Mistake { file: genotypes_file, line: none, message } }
