// The seasons that this folder's tests run the command on, and ways to read what it prints.
import server/scenarios { CommandResult, read_file, write_file }
import ../main { with_example }
import ../samples { Sample }

// Runs a test's commands in a folder that has these four files.
pub fn with_season(parents: Str, genotypes: Str, effects: Str, incompatible: Str, scene: fn()) {
  with_example(() => {
    write_file("parents.csv", parents)
    write_file("genotypes.csv", genotypes)
    write_file("effects.csv", effects)
    write_file("incompatible.csv", incompatible)
    scene()
  })
}

pub fn with_sample(sample: Sample, scene: fn()) {
  with_season(
    sample.parents_csv(),
    sample.genotypes_csv(),
    sample.effects_csv(),
    sample.incompatible_csv(),
    scene,
  )
}

// Each parent has the better version of one segment, which is worth less further down the list.
pub fn with_trial(parents: Str, incompatible: Str, scene: fn()) {
  var genotypes = "parent,1a,2a,3a,4a,5a\n", effects = "segment,version,color\n"
  for own, line in parents.lines()[1..] {
    cells = List.filled_by(5, segment => Text(if segment == own { "A/B" } else { "A/A" }))
    name = line.cut_text(",2027-").0
    genotypes += "{name},{cells.join(",")}\n"
  }

  for at, value in [20, 8, 4, 2, 1] { effects += "{at + 1}a,A,0\n{at + 1}a,B,{value}\n" }
  with_season(parents, genotypes, effects, incompatible, scene)
}

pub const no_marks = "parent,partner\n"

pub const star_and_dawn = """
  parent,first_flower,last_flower,blooms,pollen_days
  Star,2027-04-13,2027-04-20,1,10
  Dawn,2027-04-06,2027-04-16,1,7

  """

pub fn replace_in_file(name: Str, before: Str, after: Str) {
  write_file(name, (read_file(name) else panic("the example has that file")).replace(before, after))
}

pub fn failure(exit_code: u8, message: Str) -> CommandResult {
  CommandResult { exit_code, stderr: "tulip-cross: {message}\n" }
}

// Joins the crossing list to the pollen calendar, with each cross as "seed donor collect use best".
pub fn printed_plan(output: Str) -> List<Text> {
  sections = output.split_text("\n\n").list()
  if sections.size == 1 { return [] }

  calendar = sections[2].lines()[1..].map(line => line.words().list())
  sections[1].lines()[1..].map(line => {
    cross = line.words().list()
    pollen = calendar.first_where(row => row[2] == cross[0]) else panic("a cross has no pollen")
    expect pollen[1] == cross[2] and pollen[3] == cross[3]
    "{cross[1]} {cross[2]} {pollen[0]} {cross[3]} {cross[6]}"
  })
}
