import random
import system { FakeDisk }
import ./effects
import ./samples { Sample, Shape }
import ./scores { Share }
import ./version_ranks { VersionRanks }

with Fs, Disk, FileInfo, FileControl = FakeDisk.new()

type Summaries = List<(VersionRanks, Share)>

fn summaries(genotypes: [Genotype]) -> Summaries {
  genotypes.map(genotype => (genotype.better, genotype.share))
}

// Returns what this reader makes of the file, and what the plain one does.
fn read_both_ways(sample: Sample, file: [u8], part_size: Size) -> (Summaries?, Summaries?) {
  catalog = Catalog.of(effects.read(sample.effects_csv(), Map()))
  roster = read_season.roster_of(sample.season.parents.map(parent => parent.name))
  io.save("genotypes.csv", file)
  quick = read("genotypes.csv", roster, catalog, Heights.of(catalog), part_size)
    .map(found => summaries(found))
  text = file.utf8() else return (quick, none)
  (quick, summaries(read_genotypes.read(text, roster, catalog) catch _ { return (quick, none) }))
}

test "the quick reader reads a sound file as the plain reader does" (
  seed: u64,
  part_size: u8,
  style: u8,
) {
  sample = Sample.of(seed, samples.any_shape(seed, 8))
  text = sample.genotypes_csv()
  styled = match style % 5 {
    0 => text
    1 => "\u{feff}{text.replace("\n", "\r\n")}"
    2 => text.trim_end()
    3 => text.replace("/", " / ")
    else => text.replace("\n", "\n\n{",".repeat(sample.segments.size)}\n")
  }

  (quick, plain) = read_both_ways(sample, styled, 1 + Int(part_size))
  expect quick is not none and quick == plain
}

const splinters = [
  ",",
  "\"",
  "\n",
  "\r",
  " ",
  "/",
  "\u{0}",
  "\u{feff}",
  "A",
  "h",
  "1",
  "2",
  "7",
  "",
]

test "the quick reader never accepts what the plain one would refuse or read differently" (
  seed: u64,
) {
  var rng = random.new(seed)
  sample = Sample.of(seed, Shape { ..samples.any_shape(seed, 3), segments: 1 + rng.below(25) })
  for _ in 0..5 {
    var file = sample.genotypes_csv().into_bytes()
    at = rng.below(file.size)
    splinter = if rng.chance(0.1) {
      rng.bytes(1)
    } else {
      splinters[rng.below(splinters.size)].bytes.list()
    }

    file.replace_range(at, at + rng.below(2), splinter)
    (quick, plain) = read_both_ways(sample, file, 1 + rng.below(300))
    expect quick is none or quick == plain
  }
}

test "the quick reader leaves odd, missing and repeated rows to the plain one" {
  sample = Sample.of(1, Shape { parents: 2 })
  text = sample.genotypes_csv()
  last_row = text.lines()[2]
  (changed, is_sound) = each(
    (text.replace("P0", "\"P0\n\""), true),
    ("\n{text}", true),
    (text.replace("P1", "\u{feff}P1"), false),
    (text.replace(last_row, ""), false),
    (text + last_row, false),
    ("{text.trim_end()}\r", false),
    (Text(""), false),
  )

  (quick, plain) = read_both_ways(sample, changed, 1)
  expect quick is none and (plain is not none) == is_sound
}

test "a segment may have very many versions" {
  sample = Sample.of(1, Shape { parents: 4, segments: 20, most_versions: each(33, 65, 300) })
  (quick, _) = read_both_ways(sample, sample.genotypes_csv(), 100)
  expect quick?.map(((_, share)) => share)
    == List.filled_by(4, parent => sample.genome(parent).share())
}

test "the parent's column needn't be the first" {
  sample = Sample.of(1, Shape { parents: 4, segments: 20 })
  rows = sample.genotypes_csv().lines().map(line => line.split(',').list().reversed().join(","))
  (quick, _) = read_both_ways(sample, rows.join("\n"), 100)
  expect quick is not none and quick == read_both_ways(sample, sample.genotypes_csv(), 100).1
}
