import random
import time
import unicode

const header = "parent,first_flower,last_flower,blooms,pollen_days\n"
const two_parents = header + "Ada,1970-01-02,1970-01-05,3,7\nBo,1970-01-04,1970-01-04,0,0\n"
const no_marks = "parent,partner\n"

// For tests that read genotypes without a parents.csv.
pub fn roster_of(names: [Text]) -> Roster {
  var indexes = Map<Text, ParentIndex>()
  for index, name in names { indexes[name] = u32(index) }
  Roster { indexes }
}

fn mistake_in(parents: Str, incompatible: Str = no_marks) -> Text {
  _ = read(parents, incompatible) catch mistake { return mistake.describe() }
  "none"
}

test "parents and marks are read" {
  (season, _) = read(two_parents, "parent,partner\nBo,Ada\nBo,Ada\n")
  expect season.parents == [
    Parent { name: "Ada", first_flower: 1, last_flower: 4, blooms: 3, pollen_days: 7 },
    Parent { name: "Bo", first_flower: 3, last_flower: 3, blooms: 0, pollen_days: 0 },
  ]
  expect season.incompatible.keys() == [(1, 0)]
}

test "a spreadsheet's habits make no difference" {
  exported = "\u{feff}blooms, parent ,note,pollen_days,last_flower,first_flower\r\n"
    + "3, Ada ,\"red, tall\",7,1970-01-05,1970-01-02\r\n,,,,,\r\n\r\n"
    + "0,Bo,,0,1970-01-04,1970-01-04"
  expect read(exported, no_marks).0 == read(two_parents, no_marks).0
}

test "a mistake in a parent is reported with its line" {
  (row, message) = each(
    ("Ada,2027-04-01,2027-04-02,1,1", `"Ada" is listed twice`),
    (
      ",2027-04-01,2027-04-02,1,1",
      `parent is "", but should be a name, with no control characters`,
    ),
    ("Cy,2027-04-02,2027-04-01,1,1", "last_flower is before first_flower"),
    (
      "Cy,2027-02-29,2027-04-01,1,1",
      `first_flower is "2027-02-29", but should be a date, like 2027-04-15`,
    ),
    ("Cy,2027-04-01,2027-04-02,-1,1", `blooms is "-1", but should be a count, of 0 or more`),
    ("Cy,2027-04-01,2027-04-02,1,", `pollen_days is "", but should be a count, of 0 or more`),
    ("Cy,2027-04-01", "a row has a different number of cells than the header"),
  )

  expect mistake_in(two_parents + row) == "parents.csv, line 4: {message}"
}

fn flowering(first: time.Date, last: time.Date, blooms: Int) -> Text {
  "{header}Ada,{first},{last},{blooms},7\n"
}

// Returns none for February 29, if the other year doesn't have one.
fn years_after(date: time.Date, years: Int) -> time.Date? {
  time.Date.parse("{date.year + years}{"{date}"[4..]}")
}

test "any flowering of up to 364 days is read, and refused if one date has another year" (
  seed: u64,
) {
  var rng = random.new(seed)
  (opens, blooms) = (20_000 + rng.below(1500), rng.below(2))
  first = time.Date.from_day_number(opens)
  last = time.Date.from_day_number(opens + [0, 364, rng.below(365)][rng.below(3)])
  expect mistake_in(flowering(first, last, blooms)) == "none"
  for years in [-10, -1, 1, 10] {
    if years_after(first, years) is some(typed) {
      expect mistake_in(flowering(typed, last, blooms)).starts_with("parents.csv, line 2: last_")
    }

    if years_after(last, years) is some(typed) {
      expect mistake_in(flowering(first, typed, blooms)).starts_with("parents.csv, line 2: last_")
    }
  }
}

test "a mark that can't be understood is never dropped" {
  expect mistake_in(two_parents, "parent,partner\nAda,bo\n")
    == `incompatible.csv, line 2: "bo" isn't in parents.csv`
  expect mistake_in(two_parents, "parent,partner\nAda,Ada\n")
    == "incompatible.csv, line 2: the parent and its partner are the same"
  expect mistake_in(two_parents, each("Ada,Bo\n", ""))
    == `incompatible.csv: the header has no column "parent"`
}

const odd_rows = [
  "Ada,Bo",
  "Bo,Ada\r",
  "",
  ",",
  `"Ada",Bo`,
  "\"Ada\n\",Bo",
  "Ada,Ada",
  "\u{feff}Ada,Bo",
  "\"",
  "Ada",
]

test "marks are read the same in parts as they are whole" (picks: [u8], part_size: u8, start: u8) {
  (_, roster) = read_parents(two_parents)
  rows = picks.map(pick => odd_rows[if pick < 200 { pick % 5 } else { pick % odd_rows.size }])
  text = ["", "\u{feff}", "\n"][start % 3] + no_marks + rows.join("\n")
  whole = read_marks(text, roster) catch mistake {
    _ = read_incompatible(text, roster, 1 + part_size % 20) catch again {
      expect again == mistake
      return
    }

    panic("a mistake was missed")
  }

  expect read_incompatible(text, roster, 1 + part_size % 20) == whole
}

test "an empty row is passed over, above the header too, and however many cells it has" {
  empty = each("  \n", ",\n", ",,,,\n", ",,,,,,,\r\n")
  parents = each(empty + two_parents, two_parents + empty)
  expect read(parents, no_marks).0 == read(two_parents, no_marks).0
}

test "two columns can't have the same name, and a row can't be longer than the header" {
  expect mistake_in(two_parents, "\n,\nparent,partner, parent\n")
    == "incompatible.csv, line 3: two columns have the same name"
  expect mistake_in(two_parents, "parent,partner,,\nAda,Bo,,\n") == "none"
  expect mistake_in(two_parents, "parent,partner\nAda,Bo,Ada\n")
    == "incompatible.csv, line 2: a row has a different number of cells than the header"
}

const three_parents = two_parents + "Cy,1970-01-04,1970-01-04,1,0\n"

const broken_cell = "a cell has a line break, so check for a stray quote"

test "a line break in any cell of a mark is a mistake, on the line where its row begins" {
  row = each(
    "Ada,Bo,\"|Ada,Cy,\"",
    "Ada,Bo,\"see Ada,|in 2025\"",
    "Ada,Bo,\"|\"",
    "\"|Ada\",Bo,",
    "Ada,\"Bo|\",",
    "Ada,\"Bo|Ada,Cy\"",
  )

  (line_break, rows_above) = (each("\n", "\r", "\r\n"), each(0, 9000))
  text = "parent,partner,why\n\n{"Bo,Cy,\n".repeat(rows_above)}{row.replace("|", line_break)}\n"
  expect mistake_in(three_parents, text) == "incompatible.csv, line {3 + rows_above}: {broken_cell}"
}

test "a line break is a mistake in a heading of incompatible.csv, or in a row that breaks CSV's rules" {
  text = each(
    "\nparent,\"partner\nAda,Bo\"\n",
    "\n\"parent\r\",partner\n",
    "\nparent,partner,\"\n\"\n",
    "parent,partner,why\nAda,Bo,\"so-so\nAda,Cy,\"weak\"\n",
  )

  expect mistake_in(three_parents, text) == "incompatible.csv, line 2: {broken_cell}"
}

test "a blank row, or a note in parents.csv, may have a line break" {
  expect mistake_in(two_parents, "parent,partner\n\"\n\",\nAda,Bo\n") == "none"
  expect mistake_in(parent_with("\"my\nnote\"", "\"good,\r\npoor\"")) == "none"
}

// The first three are sound, and the rest have a line break or a quote that was typed by hand.
const notes = ["", "weak", `"no seed, twice"`, "\"see Ada,\nin 2025\"", `"`, `"so-so`, `6"`]

test "however a file is typed, every mark is read or else it's refused" (seed: u64) {
  var rng = random.new(seed)
  (_, roster) = read_parents(three_parents)
  for _ in 0..50 {
    (place, has_slips) = (rng.below(3), rng.chance(0.8))
    some_notes = if has_slips { notes[..] } else { notes[..3] }
    endings = ["\n", "\r\n", "\r"][..if has_slips { 3 } else { 2 }]
    heading = if has_slips and rng.chance(0.3) { `"why` } else { "why" }
    var text = row_with("parent", "partner", heading, place)
    var typed = List<(Text, Text)>()
    for _ in 0..rng.below(5) {
      first = rng.below(3)
      (parent, partner) =
        (roster.name(u32(first)), roster.name(u32((first + 1 + rng.below(2)) % 3)))
      spelled = if has_slips and rng.chance(0.2) { partner.lower_ascii() } else { partner }
      typed.push((parent, spelled))
      text += endings[rng.below(endings.size)]
      text += row_with(parent, spelled, some_notes[rng.below(some_notes.size)], place)
    }

    marks = read_incompatible(text + "\n", roster, 1 + rng.below(60)) catch _ {
      expect has_slips
      continue
    }

    expect marks.all(mark => not mark.is_one_way)
    expect marks.map(mark => (Text(roster.name(mark.pair.0)), Text(roster.name(mark.pair.1))))
      == typed
  }
}

fn row_with(parent: Str, partner: Str, note: Str, place: Size) -> Text {
  var cells: List<Str> = [parent, partner]
  cells.insert(place, note)
  cells.join(",")
}

// The first four look empty.
const extra_cells = ["", " ", "\t", "\u{a0}", "Cy", "no", "0", "-"]

test "in either file, the first filled cell with no heading is reported" (seed: u64) {
  var rng = random.new(seed)
  is_marks = rng.chance(0.5)
  original = if is_marks { no_marks + "Ada,Bo\nBo,Cy\n" } else { three_parents }
  var rows = original.lines().map(line => line.split(',').map(cell => Text(cell)))
  for extra in 0..1 + rng.below(3) {
    at = rng.below(rows[0].size + 1)
    rows[0].insert(at, if rng.chance(0.3) { "note {extra}" } else { extra_cells[rng.below(4)] })
    for edit row in rows[1..] {
      row.insert(at, extra_cells[rng.below(if rng.chance(0.7) { 4 } else { extra_cells.size })])
    }
  }

  var unheaded = List<Text>()
  for line, row in rows {
    for column, cell in row {
      if extra_cells[..4].has(rows[0][column]) and not extra_cells[..4].has(cell) {
        unheaded.push("line {line + 1}: column {column + 1} has \"{cell}\", but no heading")
      }
    }
  }

  text = rows.map(row => row.join(",")).join("\n")
  found = if is_marks { mistake_in(three_parents, text) } else { mistake_in(text) }
  file = if is_marks { incompatible_file } else { parents_file }
  expect found == (unheaded.first().map(message => "{file}, {message}") else "none")
}

fn parent_with(column: Str, cell: Str) -> Text {
  "{header.trim()},{column}\nAda,1970-01-02,1970-01-05,3,7,{cell}\n"
}

test "sets_seed is yes or no, in any letter case, and an empty cell is yes" {
  (cell, sets_seed) =
    each(("yes", true), ("YES", true), (" ", true), ("no", false), (" nO ", false))
  expect read(parent_with("sets_seed", cell), no_marks).0.parents[0].sets_seed == sets_seed
}

test "a sets_seed that isn't yes or no is a mistake" {
  cell = each("n", "0", "false", "no seed")
  expect mistake_in(parent_with("sets_seed", cell))
    == "parents.csv, line 2: sets_seed is \"{cell}\", but should be yes or no"
}

test "one_way rules out just the parent's bearing seed, and no row weakens another" {
  (rows, ruled_out) = each(
    ("Ada,Bo,Yes\n", (true, false)),
    ("Bo,Ada,yes\nBo,Ada,yes\n", (false, true)),
    ("Ada,Bo,yes\nBo,Ada,yes\n", (true, true)),
    ("Ada,Bo,NO\nAda,Bo,yes\n", (true, true)),
    ("Ada,Bo,yes\nAda,Bo,\n", (true, true)),
  )

  (season, _) = read(two_parents, "parent,partner,one_way\n{rows}")
  expect (season.has_mark_against(0, 1), season.has_mark_against(1, 0)) == ruled_out
}

test "one_way is read in a long file, and a mistake in it has its line" {
  text = "one_way,parent,partner\n" + "yes,Ada,Bo\n".repeat(9000)
  (season, _) = read(two_parents, text)
  expect season.one_way.keys() == [(0, 1)] and season.incompatible.is_empty()
  expect mistake_in(two_parents, text + "maybe,Bo,Ada\n")
    == `incompatible.csv, line 9002: one_way is "maybe", but should be yes or no`
}

test "pollen_per_bloom is a count, and an empty cell isn't 0" {
  (cell, count) = each(("6", some(Size(6))), ("0", some(Size(0))), (" ", none))
  expect read(parent_with("pollen_per_bloom", cell), no_marks).0.parents[0].pollen_per_bloom
    == count
}

test "a pollen_per_bloom that isn't a count is a mistake" {
  cell = each("-1", "1.5", "no", "99999999999999999999")
  expect mistake_in(parent_with("pollen_per_bloom", cell))
    == "parents.csv, line 2: pollen_per_bloom is \"{cell}\", but should be a count, of 0 or more"
}

test "a misspelled optional column is refused, with its right spelling" {
  (name, column) = each(
    ("Sets_Seed", "sets_seed"),
    ("setsseed", "sets_seed"),
    ("_sets - seed_", "sets_seed"),
    ("sets\tseed", "sets_seed"),
    ("sets_seed\u{a0}", "sets_seed"),
    ("sets.seed", "sets_seed"),
    ("sets_seed?", "sets_seed"),
    ("POLLEN PER-BLOOM", "pollen_per_bloom"),
  )

  expect mistake_in(parent_with(" {name} ", ""))
    == "parents.csv, line 1: the column \"{name}\" should be spelled \"{column}\""
}

// Unicode's general categories. The first six are the letters and the digits.
const categories =
  "Lu Ll Lt Lm Lo Nd Mn Mc Me Nl No Pc Pd Ps Pe Pi Pf Po Sm Sc Sk So Zs Zl Zp Cf Co"

fn any_char_in(category: Str, edit rng: random.Rng) -> Char {
  bounds = unicode.category_ranges(category) else panic("it's a category")
  Char.of(u32(bounds[2 * rng.below(bounds.size / 2)])) else panic("it isn't a surrogate")
}

test "only a letter or a digit, of any script, sets a heading apart from an optional column" (
  seed: u64,
) {
  var rng = random.new(seed)
  column = ["sets_seed", "pollen_per_bloom", "one_way"][rng.below(3)]
  for index, category in categories.words().list() {
    var chars = column.replace("_", "")
      .char_list()
      .map(char => if rng.chance(0.3) { unicode.upper_char(char) } else { char })
    for _ in 0..1 + rng.below(3) {
      chars.insert(rng.below(chars.size + 1), any_char_in(category, edit rng))
    }

    heading = "\"{Text.from_chars(chars).replace("\"", "\"\"")}\""
    found = if column == "one_way" {
      mistake_in(two_parents, "parent,partner,{heading}\n")
    } else {
      mistake_in(parent_with(heading, ""))
    }

    if index < 6 {
      expect found == "none"
    } else {
      expect found.ends_with("should be spelled \"{column}\"")
    }
  }
}

test "a misspelled column is refused with no rows or very many, and beside the right spelling" {
  text = each(
    "parent,partner,one way\n",
    "\u{feff}one way,parent,partner\n" + "yes,Ada,Bo\n".repeat(9000),
    "parent,partner,one_way,one way\nAda,Bo,yes,yes\n",
  )

  expect mistake_in(two_parents, text)
    == `incompatible.csv, line 1: the column "one way" should be spelled "one_way"`
}

test "spaces around an optional column's name are fine" {
  expect not read(parent_with(" sets_seed\t", "no"), no_marks).0.parents[0].sets_seed
}

test "an extra column is ignored unless it's nearly one of its own file's optional ones" {
  column = each("seed set", "set_seed", "sets_seeds", "One Way", "Blooms", "-")
  expect read(parent_with(column, "no"), no_marks).0 == read(parent_with("note", ""), no_marks).0
  expect mistake_in(two_parents, "parent,partner,Sets Seed\nAda,Bo,no\n") == "none"
}
