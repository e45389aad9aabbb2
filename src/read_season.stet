// Reads the list of parents, and the pairs that are marked incompatible.
import ./season { Parent, ParentIndex, Season }
import ./sheet { Sheet }

pub const parents_file = "parents.csv"
pub const incompatible_file = "incompatible.csv"

// Finds a parent by its name.
pub type Roster { indexes: Map<Text, ParentIndex> }

pub fn Roster.of(parents: [Parent]) -> Roster {
  var indexes = Map<Text, ParentIndex>()
  for index, parent in parents { indexes[parent.name] = u32(index) }
  Roster { indexes }
}

pub fn Roster.size(self) -> Size { @indexes.size }

pub fn Roster.name(self, parent: ParentIndex) -> Str { @indexes.key_at(parent) }

pub fn Roster.find(self, name: Str) -> ParentIndex? { try @indexes.get(name) }

// Returns the parent that the current row names in that column.
pub fn Roster.read(self, sheet: Sheet, column: Str) -> ParentIndex {
  name = sheet.cell(column)
  @find(name) else fail sheet.mistake("\"{name}\" isn't in {parents_file}")
}

pub fn read(parents_text: Str, incompatible_text: Str) -> Season {
  parents = read_parents(parents_text)
  incompatible = read_incompatible(incompatible_text, Roster.of(parents))
  Season { parents, incompatible }
}

fn read_parents(text: Str) -> List<Parent> {
  columns = ["parent", "first_flower", "last_flower", "blooms", "pollen_days"]
  var sheet = Sheet.open(parents_file, text, columns)
  var parents = List<Parent>(), names = Set<Text>()
  while sheet.next() {
    name = sheet.name("parent")
    if not names.add(name) { fail sheet.mistake("\"{name}\" is listed twice") }
    first_flower = sheet.day("first_flower")
    last_flower = sheet.day("last_flower")
    if last_flower < first_flower { fail sheet.mistake("last_flower is before first_flower") }
    blooms = sheet.count("blooms")
    pollen_days = sheet.count("pollen_days")
    parents.push(Parent { name, first_flower, last_flower, blooms, pollen_days })
  }

  parents
}

fn read_incompatible(text: Str, roster: Roster) -> Set<(ParentIndex, ParentIndex)> {
  var sheet = Sheet.open(incompatible_file, text, ["parent", "partner"])
  var pairs = Set<(ParentIndex, ParentIndex)>()
  while sheet.next() {
    parent = roster.read(sheet, "parent")
    partner = roster.read(sheet, "partner")

    // No parent is crossed with itself, so this is probably a slip for a pair that matters.
    if parent == partner {
      fail sheet.mistake("the parent and its partner are the same")
    }

    pairs.add((parent, partner))
  }

  pairs
}
