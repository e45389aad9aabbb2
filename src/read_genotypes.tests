import ./genetics { Genetics }
import ./scores { Genome }

const effects_text = "segment,version,color\nc1,A,5\nc1,B,1\nc1,C,5\nc2,A,0\nc2,B,7\nc2,C,-2\n"

// Reads a genotypes.csv for Ada and Bo, with those effects.
pub fn read_two(text: Str) -> Genetics {
  catalog = Catalog.of(effects.read(effects_text, Map()))
  Genetics.of(catalog, none, read(text, read_season.roster_of(["Ada", "Bo"]), catalog))
}

fn mistake_in(text: Str) -> Text {
  _ = read_two(text) catch mistake { return mistake.describe() }
  "none"
}

test "rows and columns are matched by name" {
  genetics = read_two("c2,parent,c1\nB/C,Bo,B/B\nA / A,Ada,B/A\n")
  expect genetics.better_values(0) == [5, 0] and genetics.better_values(1) == [1, 7]
  expect genetics.share(0) == Genome { left: [1, 0], right: [5, 0] }.share()
  expect genetics.share(1) == Genome { left: [1, 7], right: [1, -2] }.share()
}

test "a mistake in a row is reported with its line" {
  (row, message) = each(
    ("Ada,A/A,A/A", `"Ada" is listed twice`),
    ("Cy,A/A,A/A", `"Cy" isn't in parents.csv`),
    ("Bo,A/A,", `c2 is "", but should be two versions, like A/B`),
    ("Bo,A/D,A/A", `version "D" of c1 isn't in effects.csv`),
    ("Bo,A/B/A,A/A", `version "B/A" of c1 isn't in effects.csv`),
  )

  expect mistake_in("parent,c1,c2\nAda,A/A,A/A\n{row}") == "genotypes.csv, line 3: {message}"
}

test "no parent or segment can be left out" {
  expect mistake_in("parent,c1,c2\nAda,A/A,A/A\n") == `genotypes.csv: there's no row for "Bo"`
  expect mistake_in("parent,c1\n") == `genotypes.csv: the header has no column for the segment "c2"`
  expect mistake_in("parent,c1,c2,c3\n") == `genotypes.csv: the segment "c3" isn't in effects.csv`
}
