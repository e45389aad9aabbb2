const two_traits = "segment,version,color,height\nc1,A,5,2\nc2,A,0,-1\nc1,B,-3,0\n"

fn values(text: Str, weights: [(Text, i32)]) -> List<List<i32>> {
  read(text, Map.of_pairs(weights)).map((_, versions) => versions.values())
}

fn mistake_in(text: Str, weights: [(Text, i32)] = []) -> Text {
  _ = values(text, weights) catch mistake { return mistake.describe() }
  "none"
}

test "a value adds up the traits, by their weights" {
  expect values(two_traits, []) == [[7, -3], [-1]]
  expect values(two_traits, [("height", -2)]) == [[1, -3], [2]]
  expect values(two_traits, [("height", 3), ("color", 0)]) == [[6, 0], [-3]]
}

test "a heading of a no-break space names a trait, since effects.csv has no notes" {
  expect values("segment,version,color,\u{a0}\nc1,A,5,2\n", []) == [[7]]
}

test "a mistake in an effect is reported with its line" {
  (row, message) = each(
    ("c1,A,0,0", "version A of c1 is listed twice"),
    ("c1,A/B,0,0", `version is "A/B", but should be a name with no slash`),
    ("c1,C,0.5,0", "color is \"0.5\", but should be {whole_number}"),
    ("c1,C,0,", "height is \"\", but should be {whole_number}"),
    ("c1,C,2147483648,-1", "color is \"2147483648\", but should be {whole_number}"),
    ("c1,C,2147483647,1", "the effects come to 2147483648, which isn't {whole_number}"),
  )

  expect mistake_in(two_traits + row) == "effects.csv, line 5: {message}"
}

test "there has to be something to score, and a weight has to name a trait" {
  expect mistake_in("segment,version\nc1,A\n")
    == "effects.csv: the header has no column for a trait"
  expect mistake_in("segment,version,color\n") == "effects.csv: there are no segments"
  expect mistake_in("segment,version,color,\n") == "effects.csv, line 1: column 4 has no name"
  expect mistake_in(two_traits, [("colour", 2)])
    == `effects.csv: --weight names "colour", which isn't a trait`
}

// If each cell's column were searched for by its name, this would run out of steps.
test "very many traits are read quickly" {
  count = 100_000
  traits = List.filled_by(count, at => "trait {at}")
  rows = List.filled_by(10, version => "c1,{version}{",{version}".repeat(count)}\n")
  expect values("segment,version,{traits.join(",")}\n{rows.join("")}", [("trait 7", 2)])
    == [List.filled_by(10, version => i32(version * (count + 1)))]
}
