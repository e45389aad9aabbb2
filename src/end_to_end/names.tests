// How `pairs` writes a name that a spreadsheet could misread.
import csv
import random
import server/scenarios { CommandResult, run_command }
import ../main { with_example }
import ../plain
import ../samples { Sample }
import ./helpers { no_marks, replace_in_file, with_sample, with_trial }

test "a name can't break the table, or run as a formula" with scenarios {
  with_example(() => {
    for name in ["parents.csv", "genotypes.csv"] { replace_in_file(name, "Late Gold", `"=A1,b"`) }
    expect run_command("pairs .").stdout.contains(`"'=A1,b"`)
  })
}

test "pairs puts no second ' before a cultivar's name" with scenarios {
  parents = """
    parent,first_flower,last_flower,blooms,pollen_days
    'Seedling 14',2027-04-10,2027-04-18,1,7
    't Zand 2,2027-04-06,2027-04-16,1,7
    "Gold,@1",2027-04-12,2027-04-20,1,7

    """
  expected = """
    rank,parent,partner,expected,spread,best,potential,status
    1,"'Seedling 14'","'t Zand 2","14.00","10.77","28","56","possible"
    2,"'Seedling 14'","Gold,'@1","12.00","10.20","24","48","possible"
    3,"'t Zand 2","Gold,'@1","6.00","4.47","12","24","possible"

    """
  with_trial(parents, no_marks, () => {
    expect run_command("pairs .") == CommandResult { stdout: expected }
  })
}

const name_pieces = [
  "'",
  "'",
  "'",
  `"`,
  ",",
  ";",
  "=",
  "@",
  "+",
  "-",
  "＝",
  " ",
  "14",
  "true",
  "Gold",
  "é",
]

// With 17 parents, some rows come after the first 99, and so are written by other code.
test "a name reads back from pairs, with a ' added only where a formula could run" (seed: u64)
    with scenarios {
  var rng = random.new(seed), names = Set<Text>()
  while names.size < 17 {
    pieces = List.filled_by(1 + rng.below(5), _ => name_pieces[rng.below(name_pieces.size)])
    name = pieces.join("").repeat(if rng.chance(0.1) { 20 } else { 1 })
    if not name.is_blank() { names.add(name.trim()) }
  }

  var sample = Sample.of(seed, samples.Shape { parents: names.size })
  for index, name in names.keys() { sample.season.parents[index].name = name }
  expected = names.map(name => plain.guarded(name))
  with_sample(sample, () => {
    printed = run_command("pairs .").stdout
    rows = csv.rows(printed, ',')
    for rank, pair in plain.ranking(sample, :potential) {
      expect rows[rank + 1][1..3] == [expected[pair.first], expected[pair.second]]
    }

    expect printed == plain.pairs_output(sample, :potential)
  })
}
