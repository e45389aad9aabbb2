// Reads the estimated effects, and gives each version of each segment one value.
import ./scores { max_segments }
import ./sheet { FileRules, Sheet }

pub const effects_file = "effects.csv"

const rules = FileRules { file: effects_file, required: ["segment", "version"], others: :values }

const whole_number = "a whole number from -2147483648 to 2147483647"

// The value of each version, by its name.
pub type Versions = Map<Text, i32>

// The versions of each segment, by its name.
pub type Effects = Map<Text, Versions>

// How much a trait counts, by its name. One that isn't listed has a weight of 1.
pub type Weights = Map<Text, i32>

data Trait { name: Text, position: Size, weight: i32 }

// A version's value is the sum of its effects on the traits, each times that trait's weight.
pub fn read(text: Str, weights: Weights) -> Effects {
  var sheet = Sheet.open(rules, text)
  traits = sheet.other_columns(rules)
    .map(((position, name)) => { Trait { name, position, weight: weights.get(name) else 1 } })

  if traits.is_empty() {
    fail sheet.mistake_in_file("the header has no column for a trait")
  }

  for name, _ in weights {
    if not traits.any(column => column.name == name) {
      fail sheet.mistake_in_file("--weight names \"{name}\", which isn't a trait")
    }
  }

  var effects: Effects = Map()
  while sheet.next() {
    segment = sheet.name("segment")
    version = sheet.name("version")
    if version.has('/') { fail sheet.wrong_cell("version", "a name with no slash") }

    edit versions = effects.get_or_insert(segment, Map())
    if versions.has(version) {
      fail sheet.mistake("version {version} of {segment} is listed twice")
    }

    versions[version] = read_value(sheet, traits)
    if effects.size > max_segments { fail sheet.mistake("there are over {max_segments} segments") }
  }

  if effects.is_empty() { fail sheet.mistake_in_file("there are no segments") }
  effects
}

fn read_value(sheet: Sheet, traits: [Trait]) -> i32 {
  var total: i128 = 0
  for Trait { name, position, weight } in traits {
    effect = parse_i32(sheet.cell_at(position)) else fail sheet.wrong_cell(name, whole_number)
    total += i128(effect) * weight
  }

  i32.of(total) else fail sheet.mistake("the effects come to {total}, which isn't {whole_number}")
}

fn parse_i32(text: Str) -> i32? { i32.of(try text.to_int()) }
