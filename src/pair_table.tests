import system { FakeStdout }
import ./plain
import ./samples { Sample, Shape, new_parent }
import ./scores { Genome }
import ./season { Parent }

with Stdout, Console = FakeStdout.new()

test "the table is the same however it's cut into pages" {
  sample = Sample.of(1, Shape { parents: 20 })
  genetics = sample.genetics()
  write(sample.season, genetics, Ranking.of(genetics, :best, each(1, 2, 3, 189, 190, 191)))
  expect Stdout.out == plain.pairs_output(sample, :best).bytes
}

fn expect_plain_rows(season: Season, genetics: Genetics, first_rank: Size, pairs: [Pair]) {
  rows = List.filled_by(pairs.size, at => plain_row(season, genetics, first_rank + at, pairs[at]))
  expect format_rows(season, genetics, Parts.of(season, genetics), first_rank, pairs).utf8_lossy()
    == rows.join("")
}

test "quick rows are what spreadsheet.row writes" (seed: u64, first_rank: u32) {
  sample = Sample.of(seed, Shape { ..samples.any_shape(seed, 18), segments: 3 })
  expect_plain_rows(
    sample.season,
    sample.genetics(),
    1 + Int(first_rank),
    plain.ranking(sample, :potential),
  )
}

// Each parent has one segment, and flowers on the day that its name's size gives.
fn expect_plain_rows_for(names: [Text], versions: [(i32, i32)]) {
  parents = names.map(name => Parent { ..new_parent(name.size, name.size, 1 << 56), name })
  genetics =
    samples.genetics_of(versions.map(((left, right)) => Genome { left: [left], right: [right] }))
  var pairs = List<Pair>()
  for second in 0..u32(names.size) {
    for first in 0..second {
      merit = 2 * max(genetics.share(u32(first)).best, genetics.share(u32(second)).best)
      pairs.push(Pair { first: u32(first), second: u32(second), merit })
    }
  }

  expect_plain_rows(Season { parents, incompatible: Set() }, genetics, 99_999_999_995, pairs)
}

test "any name is written as spreadsheet.row writes it" (name: Text) {
  printable = Text.from_chars(name.char_list().filter(char => not char.is_unsafe_to_print()))
  if printable.trim().is_empty() { return }
  expect_plain_rows_for(
    [printable.trim(), "plain", "low", printable.trim()],
    [(3, 4), (1, 1), (-9, -8), (0, 2)],
  )
}

test "quick rows match plain ones for names on both sides of each limit on their size" {
  sizes = [29, 30, 31, 32, 125, 126, 127, 300]
  expect_plain_rows_for(
    sizes.map(size => "x".repeat(size)),
    sizes.map(size => (i32(size - 100), i32(0))),
  )
}

test "quick rows match plain ones for scores around zero, and around each limit on their size" {
  values = [
    (0, 0),
    (-1, 0),
    (49_999_999, 49_999_999),
    (50_000_000, 49_999_999),
    (-49_999_999, -50_000_000),
    (-50_000_000, -50_000_000),
    (1 << 25, 1 - (1 << 25)),
    (1 << 25, -(1 << 25)),
  ]

  twice = values.repeat(2).map(((left, right)) => (i32(left), i32(right)))
  expect_plain_rows_for(List.filled_by(twice.size, at => "P{at}"), twice)
}
