// Writes plans and explanations for the breeder to read.
import io
import parallel
import time
import unicode
import ./columns { Column, date_width, gap, points_text }
import ./genetics { Genetics, margins_give_potential }
import ./lead { Lead }
import ./potential
import ./ranking { Criterion, Scores }
import ./scores { Points }
import ./season { Cross, Day, ParentIndex, Season }

// Crosses are formatted on all cores, a batch at a time, so the whole text is never in memory.
const pieces_per_batch = 32
const crosses_per_piece = 64

// What a plan says about one cross. Its `number` counts from 1.
type Entry {
  number: Size,
  cross: Cross,
  scores: Scores,
  seed_lead: Lead,
  donor_lead: Lead,
  genetics: ProofOnly<Genetics>,
}
  claim @scores.are_of(@genetics, @cross.seed, @cross.donor)

// The columns of the crossing list.
type Table {
  number: Column,
  seed: Column,
  donor: Column,
  day: Column,
  expected: Column,
  spread: Column,
  best: Column,
  potential: Column,
}

pub fn write_plan(
  season: Season,
  genetics: Genetics,
  crosses: [Cross],
  criterion: Criterion,
  add: fn([u8]) fails io.Error,
) {
  count = crosses.size.with_noun("cross", "crosses")
  pairs = ranking.pair_count(season.parents.size).with_noun("pair", "pairs")
  add("{count} from {pairs}, ranked by {criterion.name}\n")
  if crosses.is_empty() { return }

  entries = parallel.filled_by(crosses.size, at => Entry.of(genetics, at + 1, crosses[at]))
  name_widths = season.parents.map(parent => unicode.display_width(parent.name))
  write_crossing_list(season, entries, name_widths, add)
  write_pollen_calendar(season, entries, name_widths, add)
  add("\nComplementary segments\n")
  write_each(
    entries.size,
    add,
    (at, edit text) => add_complements(edit text, season, genetics, entries[at]),
  )
}

fn Entry.of(genetics: Genetics, number: Size, cross: Cross) -> Entry {
  claim result.cross == cross, identical(result.genetics, genetics)

  (seed_lead, donor_lead) = genetics.leads(cross.seed, cross.donor)
  potential = 2 * (genetics.share(cross.seed).best + donor_lead.total)
  proof margins_give_potential(genetics, cross.seed, cross.donor)
  scores = Scores.between(genetics, cross.seed, cross.donor, potential)
  Entry { number, cross, scores, seed_lead, donor_lead, genetics: proof_only(genetics) }
}

fn write_each(count: Size, add: fn([u8]) fails io.Error, format: pure fn(Size, edit Text)) {
  var pieces = List.filled(pieces_per_batch, Text(""))
  for batch in 0..count by pieces_per_batch * crosses_per_piece {
    edit used = pieces.first_items((count - batch).ceil_div(crosses_per_piece))
    used.parallel_each((piece, edit slot) => {
      // Slots share cache lines, so a core that added to one in place would slow the others.
      var text = replace(edit slot, "")
      text.clear()
      start = batch + piece * crosses_per_piece
      for at in start..min(start + crosses_per_piece, count) { format(at, edit text) }
      slot = text
    })

    for text in used { add(text) }
  }
}

fn write_crossing_list(
  season: Season,
  entries: [Entry],
  name_widths: [Int],
  add: fn([u8]) fails io.Error,
) {
  number = Column.right("Cross", "{entries.size}".size)
  seed = Column.left("Seed parent", greatest(entries, entry => name_widths[entry.cross.seed]))
  donor = Column.left("Pollen parent", greatest(entries, entry => name_widths[entry.cross.donor]))
  day = Column.left("Pollinate", date_width)
  expected = Column.right("Expected", points_width(entries, entry => entry.scores.expected))
  spread = Column.right("Spread", points_width(entries, entry => entry.scores.spread))
  best = Column.right("Best", number_width(entries, entry => entry.scores.best))
  potential = Column.right("Potential", number_width(entries, entry => entry.scores.potential))

  add("\n{columns.header([number, seed, donor, day, expected, spread, best, potential])}")
  table = Table { number, seed, donor, day, expected, spread, best, potential }
  write_each(
    entries.size,
    add,
    (at, edit text) => table.add_row(edit text, season, name_widths, entries[at]),
  )
}

fn Table.add_row(self, edit text: Text, season: Season, name_widths: [Int], entry: Entry) {
  // The row has two parents' names, then a date, and then those same parents' scores.
  spec start = @names(season, name_widths, entry.number, entry.cross)
  spec end = @scores(entry.genetics, entry.cross.seed, entry.cross.donor)
  claim text.size == old text.size + start.size + @day.width + gap.size + end.size
  claim text.bytes[..old text.size + start.size] == (old text).bytes + start
  claim text.bytes[text.size - end.size..] == end

  Entry { cross, scores: pair, .. } = entry
  @number.add_number(edit text, entry.number)
  @seed.add_text(edit text, season.parents[cross.seed].name, name_widths[cross.seed])
  @donor.add_text(edit text, season.parents[cross.donor].name, name_widths[cross.donor])
  @day.add_date(edit text, cross.pollinate_on)
  @expected.add_points(edit text, pair.expected)
  @spread.add_points(edit text, pair.spread)
  @best.add_number(edit text, pair.best)
  @potential.add_number(edit text, pair.potential)
  columns.end_row(edit text)
}

spec fn Table.names(self, season: Season, widths: [Int], number: Int, cross: Cross) -> [u8] {
  @number.number_cell(signed_decimal(number))
    + gap.bytes
    + name_cell(@seed, season, widths, cross.seed)
    + gap.bytes
    + name_cell(@donor, season, widths, cross.donor)
    + gap.bytes
}

spec fn name_cell(column: Column, season: Season, widths: [Int], index: ParentIndex) -> [u8] {
  parent = season.parents.get(index) else return []
  column.cell(parent.name.bytes, widths.get(index) else 0)
}

spec fn Table.scores(self, genetics: Genetics, a: Int, b: Int) -> [u8] {
  @expected.number_cell(points_text(genetics.expected(a, b)))
    + gap.bytes
    + @spread.number_cell(points_text(genetics.spread(a, b)))
    + gap.bytes
    + @best.number_cell(signed_decimal(genetics.best(a, b)))
    + gap.bytes
    + @potential.number_cell(signed_decimal(genetics.potential(a, b)))
    + "\n".bytes
}

// Lists the pollen in the order that it has to be collected.
fn write_pollen_calendar(
  season: Season,
  entries: [Entry],
  name_widths: [Int],
  add: fn([u8]) fails io.Error,
) {
  collect = Column.left("Collect", date_width)
  donor = Column.left("Pollen parent", greatest(entries, entry => name_widths[entry.cross.donor]))
  number = Column.right("Cross", "{entries.size}".size)
  use = Column.left("Use", date_width)
  var order = entries.map(entry => (entry.number, entry.cross))
  order.sort_by_int(((_, cross)) => cross.collect_on)

  add("\n{columns.header([collect, donor, number, use, Column.left("Storage", 0)])}")
  write_each(order.size, add, (at, edit text) => {
    (cross_number, cross) = order[at]
    parent = season.parents[cross.donor]
    collect.add_date(edit text, cross.collect_on)
    donor.add_text(edit text, parent.name, name_widths[cross.donor])
    number.add_number(edit text, cross_number)
    use.add_date(edit text, cross.pollinate_on)
    days = cross.pollinate_on - cross.collect_on
    if days == 0 {
      text.add("fresh\n")
    } else {
      text.add("{days} of ")
      add_count(edit text, parent.pollen_days, "day")
      text.push('\n')
    }
  })
}

inline fn greatest(entries: [Entry], measure: fn(Entry) -> Int) -> Int {
  var most = measure(entries[0])
  for entry in entries { most = max(most, measure(entry)) }
  most
}

// The widest number is the greatest or the least.
inline fn number_width(entries: [Entry], score: fn(Entry) -> Int) -> Size {
  max("{greatest(entries, score)}".size, "{-greatest(entries, entry => -score(entry))}".size)
}

inline fn points_width(entries: [Entry], score: fn(Entry) -> Points) -> Size {
  most = Points.units(greatest(entries, entry => score(entry).units))
  least = Points.units(-greatest(entries, entry => -score(entry).units))
  max("{most}".size, "{least}".size)
}

// Names the few segments where each parent adds most to the other.
fn add_complements(edit text: Text, season: Season, genetics: Genetics, entry: Entry) {
  Cross { seed, donor, .. } = entry.cross
  text.add("{entry.number}. {season.parents[seed].name} x {season.parents[donor].name}\n")
  add_lead(edit text, season, genetics, seed, entry.seed_lead)
  add_lead(edit text, season, genetics, donor, entry.donor_lead)
}

fn add_lead(edit text: Text, season: Season, genetics: Genetics, parent: ParentIndex, lead: Lead) {
  text.add("   ")
  add_lead_heading(edit text, season.parents[parent].name, lead)
  for index, found in lead.named() {
    text.push(if index == 0 { ':' } else { ',' })
    segment = genetics.catalog.segments[found.segment]
    text.add(" {segment.name} ({segment.versions.key_at(found.version)}) +{found.margin}")
  }

  if lead.count > lead.named().size { text.add(", and {lead.count - lead.named().size} more") }
  text.push('\n')
}

fn add_lead_heading(edit text: Text, name: Str, lead: Lead) {
  if lead.count == 0 {
    text.add("{name} is better at no segment")
  } else {
    text.add("{name} is better by {lead.total} at ")
    add_count(edit text, lead.count, "segment")
  }
}

// It adds what `with_noun` would return, without making a Text for most counts.
inline fn add_count(edit text: Text, count: Size, noun: Str) {
  if count < 1000 { text.add_int(count) } else { text.add(count.with_commas()) }
  text.add(" {noun}")
  if count != 1 { text.push('s') }
}

// Describes any one pair, with all of its complementary segments.
pub fn explanation(season: Season, genetics: Genetics, a: ParentIndex, b: ParentIndex) -> Text {
  scores_line(genetics, a, b)
    + "{status_line(season, a, b)}\n\n"
    + "{all_advantages(season, genetics, a, b)}\n"
    + all_advantages(season, genetics, b, a)
}

fn scores_line(genetics: Genetics, a: ParentIndex, b: ParentIndex) -> Text {
  spec ending = ", best ".bytes
    + signed_decimal(genetics.best(a, b))
    + ", potential ".bytes
    + signed_decimal(genetics.potential(a, b))
    + "\n".bytes
  claim result.size >= ending.size, result.bytes[result.size - ending.size..] == ending

  pair = Scores.between(genetics, a, b, potential.between(genetics, a, b))
  "Expected {pair.expected}, spread {pair.spread}, best {pair.best}, potential {pair.potential}\n"
}

fn status_line(season: Season, a: ParentIndex, b: ParentIndex) -> Text {
  // The order that they're named in mustn't decide which bears the seed.
  (first, second) = (min(a, b), max(a, b))
  match season.status(first, second) {
    :incompatible => "They're marked incompatible."
    :pollen_expires => "The earlier one's pollen would expire before the other flowers."
    :no_blooms => {
      bare = if season.parents[a].blooms == 0 { a } else { b }
      "{season.parents[bare].name} has no blooms."
    }
    :neither_way => "Neither can bear seed from the other's pollen."
    :possible => {
      cross = season.first_cross(first, second) else panic("a possible pair has a cross")
      "Collect pollen from {season.parents[cross.donor].name} on {date(cross.collect_on)}, "
        + "and pollinate {season.parents[cross.seed].name} on {date(cross.pollinate_on)}."
    }
  }
}

fn all_advantages(
  season: Season,
  genetics: Genetics,
  parent: ParentIndex,
  partner: ParentIndex,
) -> Text {
  advantages = genetics.advantages(parent, partner)
  var heading = ""
  add_lead_heading(edit heading, season.parents[parent].name, Lead.of(advantages))
  if advantages.is_empty() { return "{heading}\n" }

  var rows: List<List<Text>> = [["Segment", "Version", "Margin"]]
  for found in advantages {
    segment = genetics.catalog.segments[found.segment]
    rows.push([segment.name, segment.versions.key_at(found.version), "+{found.margin}"])
  }

  "{heading}\n{unicode.format_table(rows, [:left, :left, :right])}"
}

fn date(day: Day) -> Text { "{time.Date.from_day_number(day)}" }
