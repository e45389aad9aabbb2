// Reads the list of parents, and the pairs that are marked incompatible.
import parallel
import csv/split
import ./season { Parent, ParentIndex, Season }
import ./sheet { FileRules, Sheet }

pub const parents_file = "parents.csv"
pub const incompatible_file = "incompatible.csv"

const parents_rules = FileRules {
  file: parents_file,
  required: ["parent", "first_flower", "last_flower", "blooms", "pollen_days"],
  optional: ["pollen_per_bloom", "sets_seed"],
  others: :notes,
}

const incompatible_rules = FileRules {
  file: incompatible_file,
  required: ["parent", "partner"],
  optional: ["one_way"],
  others: :notes,
  // Two stray quotes, such as ditto marks, make one cell of the rows between them. That's sound
  // CSV, and no other file would show that a row was lost, so a cell has to keep to one line.
  refuses_line_breaks: true,
}

// A row of incompatible.csv, with its parent and then its partner.
data Mark { pair: (ParentIndex, ParentIndex), is_one_way: Bool }

// Finds a parent by its name.
pub type Roster { indexes: Map<Text, ParentIndex> }

pub fn Roster.size(self) -> Size { @indexes.size }

pub fn Roster.name(self, parent: ParentIndex) -> Str { @indexes.key_at(parent) }

pub fn Roster.find(self, name: Str) -> ParentIndex? { try @indexes.get(name) }

// Returns the parent that the current row names in that column.
pub fn Roster.read(self, sheet: Sheet, column: Str) -> ParentIndex {
  name = sheet.cell(column)
  @find(name) else fail sheet.mistake("\"{name}\" isn't in {parents_file}")
}

pub fn read(parents_text: Str, incompatible_text: Str) -> (Season, Roster) {
  (parents, roster) = read_parents(parents_text)
  marks = read_incompatible(incompatible_text, roster)
  var season = Season { parents, incompatible: Set() }
  season.incompatible.reserve(marks.count(mark => not mark.is_one_way))
  for Mark { pair, is_one_way } in marks {
    if is_one_way { season.one_way.add(pair) } else { season.incompatible.add(pair) }
  }

  (season, roster)
}

fn read_parents(text: Str) -> (List<Parent>, Roster) {
  // No parent is taken to be in flower on the same date of two years.
  claim if succeeds {
    every parent in result.0 { parent.last_flower < parent.first_flower + 365 }
  }

  var sheet = Sheet.open(parents_rules, text)
  var parents = List<Parent>(), indexes = Map<Text, ParentIndex>()
  while sheet.next() {
    name = sheet.name("parent")
    if indexes.put(name, u32(parents.size)) is not none {
      fail sheet.mistake("\"{name}\" is listed twice")
    }

    first_flower = sheet.day("first_flower")
    last_flower = sheet.day("last_flower")
    if last_flower < first_flower { fail sheet.mistake("last_flower is before first_flower") }
    if last_flower - first_flower >= 365 {
      fail sheet.mistake("last_flower is 365 days or more after first_flower, so check the year")
    }

    blooms = sheet.count("blooms")
    pollen_days = sheet.count("pollen_days")
    pollen_per_bloom = sheet.count_if_given("pollen_per_bloom")
    sets_seed = sheet.yes_or_no_if_given("sets_seed") else true
    parents.push(Parent {
      name,
      first_flower,
      last_flower,
      blooms,
      pollen_days,
      pollen_per_bloom,
      sets_seed,
    })
  }

  (parents, Roster { indexes })
}

// A long file is read in parts on all cores, each with a copy of the header.
fn read_incompatible(text: Str, roster: Roster, part_size: Size = 32 * 1024) -> List<Mark> {
  require part_size > 0

  header = text[..min(text.bytes.find_or_end('\n') + 1, text.size)]
  rows = text[header.size..]
  if rows.size <= part_size or not is_whole_header(header) { return read_marks(text, roster) }

  var bounds: List<Size> = [0]
  bounds.append(split.split_offsets(rows.bytes, part_size))
  bounds.push(rows.size)
  parts = parallel.filled_by(
    bounds.size - 1,
    at => read_marks(header + rows[bounds[at]..bounds[at + 1]], roster),
  ) catch _ {
    // Only the whole file gives a mistake its right line.
    return read_marks(text, roster)
  }

  parts.flatten()
}

// The first line may be a blank row, with the header further down. One that has a required heading
// isn't blank, so the header starts there, and without a quote it can't run on to the next line.
fn is_whole_header(first_line: Str) -> Bool {
  first_line.contains("partner") and not first_line.has('"')
}

fn read_marks(text: Str, roster: Roster) -> List<Mark> {
  var sheet = Sheet.open(incompatible_rules, text)
  var marks = List<Mark>()
  while sheet.next() {
    is_one_way = sheet.yes_or_no_if_given("one_way") else false
    parent = roster.read(sheet, "parent")
    partner = roster.read(sheet, "partner")

    // No parent is crossed with itself, so this is probably a slip for a pair that matters.
    if parent == partner {
      fail sheet.mistake("the parent and its partner are the same")
    }

    marks.push(Mark { pair: (parent, partner), is_one_way })
  }

  marks
}
