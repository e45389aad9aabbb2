import ./potential

const effects_text = "segment,version,color\nc1,A,5\nc1,B,1\nc1,C,5\nc2,A,0\nc2,B,7\nc2,C,-2\n"

fn read_two(text: Str) -> Genetics {
  parents = ["Ada", "Bo"].map(name => {
    Parent { name, first_flower: 0, last_flower: 0, blooms: 1, pollen_days: 0 }
  })

  Genetics.read(text, parents, effects.read(effects_text, Map()))
}

fn mistake_in(text: Str) -> Text {
  _ = read_two(text) catch mistake { return mistake.describe() }
  "none"
}

test "rows and columns are matched by name" {
  expect read_two("c2,parent,c1\nB/C,Bo,B/B\nA / A,Ada,B/A\n").genomes
    == [Genome { left: [1, 0], right: [5, 0] }, Genome { left: [1, 7], right: [1, -2] }]
}

test "an advantage names the better version, and a tie is nobody's" {
  genetics = read_two("parent,c1,c2\nAda,B/C,B/C\nBo,B/B,A/A\n")
  expect genetics.advantages(0, 1) == [
    Advantage { segment: "c2", version: "B", margin: 7 },
    Advantage { segment: "c1", version: "C", margin: 4 },
  ]
  expect genetics.advantages(1, 0).is_empty()
  expect read_two("parent,c1,c2\nAda,A/A,A/A\nBo,C/C,A/C\n").advantages(0, 1).is_empty()
}

test "a parent's advantages account for all that it adds to the potential" (picks: [u8; 8]) {
  names = picks.map(pick => ["A", "B", "C"][pick % 3])
  cells = [0, 2, 4, 6].map(at => "{names[at]}/{names[at + 1]}")
  genetics = read_two("parent,c1,c2\nAda,{cells[0]},{cells[1]}\nBo,{cells[2]},{cells[3]}\n")
  (ada, bo) = (genetics.genomes[0], genetics.genomes[1])
  expect 2 * genetics.advantages(0, 1).sum(advantage => advantage.margin)
    == potential.of_pair(ada, bo) - potential.of_pair(bo, bo)
}

test "a mistake in a row is reported with its line" {
  (row, message) = each(
    ("Ada,A/A,A/A", `"Ada" is listed twice`),
    ("Cy,A/A,A/A", `"Cy" isn't in parents.csv`),
    ("Bo,A/A,", `c2 is "", but should be two versions, like A/B`),
    ("Bo,A/D,A/A", `version "D" of c1 isn't in effects.csv`),
    ("Bo,A/B/A,A/A", `version "B/A" of c1 isn't in effects.csv`),
  )

  expect mistake_in("parent,c1,c2\nAda,A/A,A/A\n{row}") == "genotypes.csv, line 3: {message}"
}

test "no parent or segment can be left out" {
  expect mistake_in("parent,c1,c2\nAda,A/A,A/A\n") == `genotypes.csv: there's no row for "Bo"`
  expect mistake_in("parent,c1\n") == `genotypes.csv: the header has no column for the segment "c2"`
  expect mistake_in("parent,c1,c2,c3\n") == `genotypes.csv: the segment "c3" isn't in effects.csv`
}
