import ./effects
import ./samples { Sample, Shape }

fn template_for(effects_text: Str, header: Str) -> Template? {
  catalog = Catalog.of(effects.read(effects_text, Map()))
  Template.of(catalog, read_genotypes.positions_in(header, catalog))
}

// Each of 20 segments has those two versions, and the first is worth more.
fn template_with(better: Str, worse: Str) -> Template? {
  names = List.filled_by(20, s => "s{s}")
  rows = names.map(name => "{name},{better},1\n{name},{worse},0\n")
  template_for("segment,version,color\n{rows.join("")}", "parent,{names.join(",")}")
}

test "names have to differ in just their last letter or digit" {
  (better, worse, suits) = each(
    ("A", "B", true),
    ("é 1", "é 2", true),
    ("h9", "h10", false),
    ("1a", "2a", false),
    ("+", "-", false),
    (`"a,1"`, `"a,2"`, false),
  )

  expect (template_with(better, worse) is not none) == suits
}

test "a row is refused if any one byte is wrong" {
  template = template_with("h1", "h2") else panic("those names suit it")
  var reading = template.reading()
  row = ",h1/h2".repeat(20)
  expect template.read(row, edit reading)
  expect reading.left[0][..21] == List.filled(20, u8(1)) + [0] and reading.right == [[0; 64]]

  wrong = each(u8(0), '3', '"', 255)
  for at in 0..row.size {
    var changed = copy row.bytes
    changed[at] = wrong
    expect not template.read(changed, edit reading)
  }
}

test "a template finds the ranks of each segment, whatever the columns' order" (
  seed: u64,
  naming: u8,
) {
  shape = Shape {
    parents: 2,
    segments: 16 + Int(seed % 130),
    most_versions: 9,
    naming: samples.Naming.all[naming % 3],
  }

  sample = Sample.of(seed, shape)
  catalog = Catalog.of(effects.read(sample.effects_csv(), Map()))
  text = sample.genotypes_csv()
  template = template_for(sample.effects_csv(), text.lines()[0]) else panic("the names suit it")
  var reading = template.reading()
  for parent, line in text.lines()[1..].reversed() {
    expect template.read(line.bytes[2..], edit reading)
    genome = sample.genome(parent)
    for s in 0..shape.segments {
      expect catalog.values_at(s)[reading.left[s / 64][s % 64]] == genome.left[s]
      expect catalog.values_at(s)[reading.right[s / 64][s % 64]] == genome.right[s]
    }
  }
}
