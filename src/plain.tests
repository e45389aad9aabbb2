// The plain way to work out and print everything, which the tests compare the fast code with. It
// scores each pair a segment at a time, sorts all the pairs, and leaves formatting to libraries.
import csv
import time
import unicode
import ./plan { Limits }
import ./ranking { Criterion, Pair, Scores }
import ./samples { Sample }
import ./scores { Genome }
import ./season { Cross, Day, Parent, Season }

pub fn potential(a: Genome, b: Genome) -> Int {
  var total = 0
  for s in 0..a.left.size {
    total += 2 * Int(max(max(a.left[s], a.right[s]), max(b.left[s], b.right[s])))
  }

  total
}

pub fn merit(pair: Scores, criterion: Criterion) -> Int {
  match criterion {
    :potential => pair.potential
    :best => pair.best
    :upside => pair.expected.units + 2 * pair.spread.units
    :expected => pair.expected.units
  }
}

fn scores_of(sample: Sample, first: Int, second: Int) -> Scores {
  (a, b) = (sample.genome(first), sample.genome(second))
  Scores.of(a.share(), b.share(), potential(a, b))
}

// Every pair, with the best first.
pub fn ranking(sample: Sample, criterion: Criterion) -> List<Pair> {
  genomes = List.filled_by(sample.picks.size, parent => sample.genome(parent))
  shares = genomes.map(genome => genome.share())
  var keys = List<(Int, Int, Int, Int)>()
  for second, b in genomes {
    for first, a in genomes[..second] {
      pair = Scores.of(shares[first], shares[second], potential(a, b))
      keys.push((-merit(pair, criterion), -pair.expected.units, first, second))
    }
  }

  keys.sorted().map(key => Pair { first: u32(key.2), second: u32(key.3), merit: -key.0 })
}

fn is_marked(season: Season, seed: u32, donor: u32) -> Bool {
  season.incompatible.has((seed, donor))
    or season.incompatible.has((donor, seed))
    or season.one_way.has((seed, donor))
}

// The directions that a pair's dates allow, with the usual one first.
fn timely_ways(season: Season, pair: Pair) -> List<Cross> {
  (late, early) = if season.parents[pair.second].first_flower
      > season.parents[pair.first].first_flower {
    (pair.second, pair.first)
  } else {
    (pair.first, pair.second)
  }

  day = season.parents[late].first_flower
  Parent { last_flower, pollen_days, .. } = season.parents[early]
  var ways = List<Cross>()
  if day - last_flower <= pollen_days {
    ways.push(Cross {
      seed: late,
      donor: early,
      collect_on: min(day, last_flower),
      pollinate_on: day,
    })
  }

  if day <= last_flower {
    ways.push(Cross { seed: early, donor: late, collect_on: day, pollinate_on: day })
  }

  ways
}

fn is_off(season: Season, day: Day) -> Bool {
  season.days_off.dates.has(day)
    or season.days_off.weekdays[time.Date.from_day_number(day).weekday() - 1]
}

// The pollination moves to the next working day, and the pollen is collected as late as it can be.
fn moved(season: Season, way: Cross) -> Cross? {
  (seed, donor) = (season.parents[way.seed], season.parents[way.donor])
  for pollinate_on in way.pollinate_on..=seed.last_flower {
    if is_off(season, pollinate_on) { continue }
    oldest = max(donor.first_flower, pollinate_on - donor.pollen_days)
    for collect_on in reverse oldest..=min(pollinate_on, donor.last_flower) {
      if not is_off(season, collect_on) { return Cross { ..way, collect_on, pollinate_on } }
    }
  }

  none
}

fn working_ways(season: Season, pair: Pair) -> List<Cross> {
  timely_ways(season, pair).filter_map(way => moved(season, way)).filter(way => {
    season.parents[way.seed].sets_seed
      and season.parents[way.donor].pollen_per_bloom != 0
      and not is_marked(season, way.seed, way.donor)
  })
}

fn status(season: Season, pair: Pair) -> Text {
  (a, b) = (pair.first, pair.second)
  if is_marked(season, a, b) and is_marked(season, b, a) { return "incompatible" }
  if timely_ways(season, pair).is_empty() { return "pollen expires" }
  if season.parents[a].blooms == 0 or season.parents[b].blooms == 0 { return "no blooms" }
  if working_ways(season, pair).is_empty() { "neither way" } else { "possible" }
}

fn library_row(cells: [Text]) -> Text {
  var writer = csv.Writer.for_people(',', line_ending: :lf)
  for cell in cells { writer.write_cell(cell) }
  writer.end_row()
  writer.take_text()
}

// The library says which text after a + or a - is only a number.
fn is_formula(text: Str) -> Bool {
  ["=", "@", "＝", "＠", "＋", "－"].any(sign => text.starts_with(sign))
    or (["+", "-"].any(sign => text.starts_with(sign)) and library_row([text]).starts_with("\"'"))
}

// Adds a ' just where a formula could run. A spreadsheet may start a cell after a comma or a
// semicolon too, and may skip double quotes there.
pub fn guarded(name: Str) -> Text {
  var text = "", may_start_cell = true
  for (at, char) in unicode.char_indices(name) {
    if may_start_cell and is_formula(name[at..]) { text += "'" }
    text.push_char(char)
    may_start_cell = char is ',' | ';' or (may_start_cell and char == '"')
  }

  text
}

fn in_quotes(cell: Str) -> Text { "\"{cell.replace("\"", "\"\"")}\"" }

// The library only chooses which cells have double quotes.
fn spreadsheet_row(cells: [Text]) -> Text {
  written = library_row(cells)
  var forms = List<Text>(), at = 0
  for column, found in (csv.rows(written, ',') catch _ { panic("it's sound CSV") })[0] {
    is_quoted = written[at] == '"'
    forms.push(if is_quoted { in_quotes(guarded(cells[column])) } else { guarded(cells[column]) })
    at += 1 + if is_quoted { in_quotes(found).size } else { found.size }
  }

  "{forms.join(",")}\n"
}

pub fn pairs_output(sample: Sample, criterion: Criterion) -> Text {
  var text = "rank,parent,partner,expected,spread,best,potential,status\n"
  for rank, pair in ranking(sample, criterion) {
    (a, b) = (sample.season.parents[pair.first], sample.season.parents[pair.second])
    own = scores_of(sample, pair.first, pair.second)
    cells: List<Text> = [
      "{rank + 1}",
      a.name,
      b.name,
      "{own.expected}",
      "{own.spread}",
      "{own.best}",
      "{own.potential}",
      status(sample.season, pair),
    ]
    text += spreadsheet_row(cells)
  }

  text
}

// Goes down the ranking, and takes each pair that can still be crossed, within the limits.
pub fn choose(season: Season, ranked: [Pair], limits: Limits) -> List<Cross> {
  var chosen = List<Cross>()
  var borne = List.filled(season.parents.size, 0)
  var sired = List.filled(season.parents.size, 0)
  for pair in ranked {
    if chosen.size == limits.crosses { break }
    if [pair.first, pair.second].any(one => borne[one] + sired[one] == limits.per_parent) {
      continue
    }

    cross = working_ways(season, pair).first_where(way => {
      has_enough(season.parents[way.seed], borne[way.seed] + 1, sired[way.seed])
        and has_enough(season.parents[way.donor], borne[way.donor], sired[way.donor] + 1)
    }) else continue

    borne[cross.seed] += 1
    sired[cross.donor] += 1
    chosen.push(cross)
  }

  chosen
}

fn has_enough(parent: Parent, borne: Int, sired: Int) -> Bool {
  each_bloom = parent.pollen_per_bloom else return borne + sired <= parent.blooms
  borne <= parent.blooms and sired <= i128(parent.blooms) * each_bloom
}

pub fn plan_output(sample: Sample, criterion: Criterion, limits: Limits) -> Text {
  ranked = ranking(sample, criterion)
  crosses = choose(sample.season, ranked, limits)
  headline = "{crosses.size.with_noun("cross", "crosses")} from "
    + "{ranked.size.with_noun("pair", "pairs")}, ranked by {criterion.name}\n"
  if crosses.is_empty() { return headline }
  "{headline}\n{crossing_list(sample, crosses)}\n{pollen_calendar(sample, crosses)}\n"
    + complements(sample, crosses)
}

fn crossing_list(sample: Sample, crosses: [Cross]) -> Text {
  heading = "Cross,Seed parent,Pollen parent,Pollinate,Expected,Spread,Best,Potential"
  var rows: List<List<Text>> = [heading.split(',').map(cell => Text(cell))]
  for index, cross in crosses {
    pair = scores_of(sample, cross.seed, cross.donor)
    rows.push([
      "{index + 1}",
      sample.season.parents[cross.seed].name,
      sample.season.parents[cross.donor].name,
      "{time.Date.from_day_number(cross.pollinate_on)}",
      "{pair.expected}",
      "{pair.spread}",
      "{pair.best}",
      "{pair.potential}",
    ])
  }

  unicode.format_table(rows, [:right, :left, :left, :left, :right, :right, :right, :right])
}

fn pollen_calendar(sample: Sample, crosses: [Cross]) -> Text {
  var rows: List<List<Text>> = [["Collect", "Pollen parent", "Cross", "Use", "Storage"]]
  for (_, index) in List.filled_by(crosses.size, i => (crosses[i].collect_on, i)).sorted() {
    cross = crosses[index]
    donor = sample.season.parents[cross.donor]
    days = cross.pollinate_on - cross.collect_on
    rows.push([
      "{time.Date.from_day_number(cross.collect_on)}",
      donor.name,
      "{index + 1}",
      "{time.Date.from_day_number(cross.pollinate_on)}",
      if days == 0 { "fresh" } else { "{days} of {donor.pollen_days.with_noun("day", "days")}" },
    ])
  }

  unicode.format_table(rows, [:left, :left, :right])
}

fn complements(sample: Sample, crosses: [Cross]) -> Text {
  var text = "Complementary segments\n"
  for index, cross in crosses {
    parents = sample.season.parents
    text += "{index + 1}. {parents[cross.seed].name} x {parents[cross.donor].name}\n"
    text += "   {advantages(sample, cross.seed, cross.donor)}\n"
    text += "   {advantages(sample, cross.donor, cross.seed)}\n"
  }

  text
}

fn advantages(sample: Sample, parent: Int, partner: Int) -> Text {
  (own, other) = (sample.genome(parent), sample.genome(partner))
  var found = List<(Int, Text)>()
  for s, segment in sample.segments {
    (left, right) = sample.picks[parent][s]
    version = segment.versions[if own.left[s] >= own.right[s] { left } else { right }]
    margin = Int(version.value) - max(other.left[s], other.right[s])
    if margin > 0 {
      found.push((margin, "{segment.name} ({version.name}) +{margin}"))
    }
  }

  name = sample.season.parents[parent].name
  if found.is_empty() { return "{name} is better at no segment" }
  found.sort_by(((margin, _)) => -margin)
  var parts = found.first_items(5).map(((_, part)) => part)
  if found.size > 5 { parts.push("and {found.size - 5} more") }
  "{name} is better by {found.sum(((margin, _)) => margin)} at "
    + "{found.size.with_noun("segment", "segments")}: {parts.join(", ")}"
}
