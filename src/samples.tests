// Parents and random seasons for the tests, both as values and as the breeder's files.
import csv
import random
import time
import ./catalog { Catalog }
import ./days_off { DayOff }
import ./effects { Effects }
import ./genetics { Genetics, Genotype }
import ./heights { Heights }
import ./scores { Genome }
import ./season { Day, Parent, Season }

pub data Version { name: Text, value: i32 }
pub data Segment { name: Text, versions: List<Version> }

// `picks` has each parent's two versions of each segment, as positions in its `versions`.
pub data Sample { season: Season, segments: List<Segment>, picks: List<List<(Int, Int)>> }

pub type Naming = letters | numbered | by_segment | uneven

pub data Shape {
  parents: Size,
  segments: Size = 5,
  most_versions: Size = 4,
  largest_value: Int = 100,
  naming: Naming = :numbered,
  has_odd_names: Bool = false,
  has_roles: Bool = false,  // Whether it uses the optional columns.
}

// A parent for a test that's written by hand. Those that keep the usual dates flower together.
pub fn new_parent(
  first_flower: Day = 0,
  last_flower: Day = 5,
  pollen_days: Size = 3,
  blooms: Size = 1,
) -> Parent {
  Parent { name: "", first_flower, last_flower, blooms, pollen_days }
}

const odd_names = [
  "=1+1",
  "-5",
  "a,b",
  "say \"hi\"",
  "'t",
  "é",
  "郁金香",
  "x;=y",
  "a@b",
  "+31 6",
  "#",
  "\u{200b}z",
  "e\u{301}",
  "👩\u{200d}🌾",
  "a name that's a good deal longer than most names are",
]

// The sizes and values are on both sides of where the fast code changes its method.
pub fn any_shape(seed: u64, most_parents: Size) -> Shape {
  var rng = random.new(seed)
  Shape {
    parents: rng.below(most_parents + 1),
    segments: [1, 2, 7, 20, 65, 130][rng.below(6)],
    most_versions: [1, 2, 3, 6, 6, 6, 16, 20][rng.below(8)],
    largest_value: [1, 3, 100, 100, 1000, 20_000, 0x7fff_ffff][rng.below(7)],
    naming: Naming.all[rng.below(Naming.all.size)],
    has_odd_names: rng.chance(0.3),
    has_roles: rng.chance(0.5),
  }
}

pub fn Sample.of(seed: u64, shape: Shape) -> Sample {
  var rng = random.new(seed)
  segments = List.filled_by(shape.segments, s => {
    count = if s == 0 { shape.most_versions } else { rng.between(1, shape.most_versions) }
    versions = List.filled_by(count, v => {
      value = i32(rng.between(-shape.largest_value - 1, shape.largest_value))
      Version { name: version_name(shape.naming, s, v), value }
    })

    Segment { name: "s{s}", versions }
  })

  parents = List.filled_by(shape.parents, index => {
    is_odd = shape.has_odd_names and rng.chance(0.5)
    first_flower = 20_900 + rng.below(20)
    Parent {
      name: "{if is_odd { odd_names[rng.below(odd_names.size)] } else { "P" }}{index}",
      first_flower,
      last_flower: first_flower + rng.below(5),
      blooms: rng.below(5),
      pollen_days: rng.below(12),
    }
  })

  marks = List.filled_by(3 * parents.size, _ => {
    (u32(rng.below(parents.size)), u32(rng.below(parents.size)))
  })

  picks = List.filled_by(parents.size, _ => {
    segments.map(segment => (rng.below(segment.versions.size), rng.below(segment.versions.size)))
  })

  season = Season { parents, incompatible: Set.of(marks.filter(((a, b)) => a != b)) }
  var sample = Sample { season, segments, picks }
  if shape.has_roles { sample.give_roles(rng.below(1 << 32)) }
  sample
}

// Each optional column is used for none, a few, half or nearly all of the rows.
pub fn Sample.give_roles(edit self, seed: Int) {
  var rng = random.new(u64(seed))
  shares = [0.0, 0.1, 0.5, 0.9]
  (seedless, sharing) = (shares[rng.below(4)], shares[rng.below(4)])
  for edit parent in @season.parents {
    parent.sets_seed = not rng.chance(seedless)
    if rng.chance(sharing) {
      parent.pollen_per_bloom = [0, 1, 2, 6, 1 << 56][rng.below(5)]
    }
  }

  // A one-way mark may be instead of the pair's other mark, or as well, or have an opposite one.
  directed = shares[rng.below(4)]
  for (a, b) in @season.incompatible.keys() {
    if not rng.chance(directed) { continue }
    @season.one_way.add((a, b))
    if rng.chance(0.2) { @season.one_way.add((b, a)) }
    if rng.chance(0.8) { @season.incompatible.swap_remove((a, b)) }
  }
}

// Some weekdays, and some dates in and around a sample's season. They may repeat.
pub fn any_days_off(seed: u64) -> List<DayOff> {
  var rng = random.new(~seed)
  weekdays = List.filled_by(rng.below(5), _ => DayOff.weekly(days_off.Weekday.all[rng.below(7)]))
  weekdays + List.filled_by(rng.below(10), _ => {
    DayOff.on(time.Date.from_day_number(20_897 + rng.below(30)))
  })
}

// Makes each parent a near copy of one of the first few, as a breeder's lines are. Then most pairs
// of one family are weak, and a parent's strength with some partners says little about the rest.
pub fn Sample.relate(edit self, seed: u64, families: Size) {
  var rng = random.new(seed)
  for parent in families..@picks.size {
    founder = rng.below(families)
    for s in 0..@segments.size {
      if rng.chance(0.9) { @picks[parent][s] = @picks[founder][s] }
    }
  }
}

fn version_name(naming: Naming, segment: Int, version: Int) -> Text {
  match naming {
    :letters => "{Char(u8(65 + version % 26))}".repeat(1 + version / 26)
    :numbered => "h{version + 1}"
    :by_segment => "s{segment}é{version}"
    :uneven => "{"long ".repeat(version % 3)}{version}"
  }
}

pub fn Sample.genome(self, parent: Int) -> Genome {
  picks = @picks[parent]
  Genome {
    left: List.filled_by(picks.size, s => @segments[s].versions[picks[s].0].value),
    right: List.filled_by(picks.size, s => @segments[s].versions[picks[s].1].value),
  }
}

pub fn Sample.genetics(self) -> Genetics {
  genetics_of(List.filled_by(@picks.size, parent => @genome(parent)))
}

// Each version is named after its value.
pub fn genetics_of(genomes: [Genome]) -> Genetics {
  var effects: Effects = Map()
  for genome in genomes {
    for s in 0..genome.left.size {
      edit versions = effects.get_or_insert("s{s}", Map())
      for value in [genome.left[s], genome.right[s]] { versions["{value}"] = value }
    }
  }

  catalog = Catalog.of(effects)
  genotypes = genomes.map(genome => {
    Genotype.of(catalog, ranks_of(catalog, genome.left), ranks_of(catalog, genome.right))
  })

  Genetics.of(catalog, Heights.of(catalog), genotypes)
}

fn ranks_of(catalog: Catalog, values: [i32]) -> List<u32> {
  List.filled_by(
    values.size,
    s => u32(catalog.values_at(s).find(values[s]) else panic("it's listed")),
  )
}

// An optional column is left out if no row needs it.
pub fn Sample.parents_csv(self) -> Text {
  has_roles =
    @season.parents.any(parent => not parent.sets_seed or parent.pollen_per_bloom is not none)
  rows = @season.parents.map(parent => {
    first = time.Date.from_day_number(parent.first_flower)
    last = time.Date.from_day_number(parent.last_flower)
    var cells: List<Text> = [
      parent.name,
      "{first}",
      "{last}",
      "{parent.blooms}",
      "{parent.pollen_days}",
    ]
    if has_roles {
      cells.push(if parent.sets_seed { "" } else { "no" })
      cells.push(if parent.pollen_per_bloom is some(count) { "{count}" } else { "" })
    }

    row(cells)
  })

  roles = if has_roles { ",sets_seed,pollen_per_bloom" } else { "" }
  "parent,first_flower,last_flower,blooms,pollen_days{roles}\n{rows.join("")}"
}

pub fn Sample.incompatible_csv(self) -> Text {
  parents = @season.parents
  if @season.one_way.is_empty() {
    rows = @season.incompatible.map(((a, b)) => row([parents[a].name, parents[b].name]))
    return "parent,partner\n{rows.join("")}"
  }

  mutual = @season.incompatible.map(((a, b)) => row([parents[a].name, parents[b].name, ""]))
  one_way = @season.one_way.map(((a, b)) => row([parents[a].name, parents[b].name, "yes"]))
  "parent,partner,one_way\n{(mutual + one_way).join("")}"
}

pub fn Sample.effects_csv(self) -> Text {
  rows = @segments.flat_map(segment => {
    segment.versions.map(version => "{segment.name},{version.name},{version.value}\n")
  })

  "segment,version,color\n{rows.join("")}"
}

// Its rows and columns are in the opposite order to the other files'.
pub fn Sample.genotypes_csv(self) -> Text {
  var text = "parent,{@segments.reversed().map(segment => segment.name).join(",")}\n"
  for parent, picks in reverse @picks {
    var cells: List<Text> = [@season.parents[parent].name]
    for s, (left, right) in reverse picks {
      cells.push("{@segments[s].versions[left].name}/{@segments[s].versions[right].name}")
    }

    text += row(cells)
  }

  text
}

fn row(cells: [Text]) -> Text {
  var writer = csv.Writer.for_programs(',', line_ending: :lf)
  for cell in cells { writer.write_cell(cell) }
  writer.end_row()
  writer.take_text()
}
