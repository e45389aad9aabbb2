// Writes plans and explanations for the breeder to read.
import parallel
import time
import unicode
import ./genetics { Advantage, Genetics }
import ./plan { Choice }
import ./potential
import ./ranking { Criterion, Scores }
import ./season { Day, ParentIndex, Season }

// A plan names this many segments for each parent of a cross. An explanation has them all.
const segments_in_plan = 5

pub fn headline(cross_count: Size, pair_count: Size, criterion: Criterion) -> Text {
  crosses = cross_count.with_noun("cross", "crosses")
  "{crosses} from {pair_count.with_noun("pair", "pairs")}, ranked by {criterion.name}\n"
}

pub fn crossing_list(season: Season, genetics: Genetics, choices: [Choice]) -> Text {
  var rows: List<List<Text>> = [
    [
      "Cross", "Seed parent", "Pollen parent", "Pollinate", "Expected", "Spread", "Best",
      "Potential",
    ],
  ]

  for index, choice in choices {
    cross = choice.cross
    scores = scores_of(genetics, cross.seed, cross.donor)
    rows.push([
      "{index + 1}",
      season.parents[cross.seed].name,
      season.parents[cross.donor].name,
      date(cross.pollinate_on),
      "{scores.expected}",
      "{scores.spread}",
      "{scores.best}",
      "{scores.potential}",
    ])
  }

  unicode.format_table(rows, [:right, :left, :left, :left, :right, :right, :right, :right])
}

// Lists the pollen in the order that it has to be collected.
pub fn pollen_calendar(season: Season, choices: [Choice]) -> Text {
  var rows: List<List<Text>> = [["Collect", "Pollen parent", "Cross", "Use", "Storage"]]
  order =
    List.filled_by(choices.size, index => index).sorted_by(index => choices[index].cross.collect_on)
  for index in order {
    cross = choices[index].cross
    donor = season.parents[cross.donor]
    days = cross.pollinate_on - cross.collect_on
    storage = if days == 0 {
      "fresh"
    } else {
      "{days} of {donor.pollen_days.with_noun("day", "days")}"
    }

    rows.push([
      date(cross.collect_on),
      donor.name,
      "{index + 1}",
      date(cross.pollinate_on),
      storage,
    ])
  }

  unicode.format_table(rows, [:left, :left, :right])
}

// For each cross, names the few segments where each parent adds most to the other.
pub fn complements(season: Season, genetics: Genetics, choices: [Choice]) -> Text {
  paragraphs = parallel.filled_by(choices.size, index => {
    cross = choices[index].cross
    "{index + 1}. {season.parents[cross.seed].name} x {season.parents[cross.donor].name}\n"
      + "   {brief_advantages(season, genetics, cross.seed, cross.donor)}\n"
      + "   {brief_advantages(season, genetics, cross.donor, cross.seed)}\n"
  })

  "Complementary segments\n{paragraphs.join("")}"
}

// Describes any one pair, with all of its complementary segments.
pub fn explanation(season: Season, genetics: Genetics, a: ParentIndex, b: ParentIndex) -> Text {
  scores = scores_of(genetics, a, b)
  "Expected {scores.expected}, spread {scores.spread}, best {scores.best}, "
    + "potential {scores.potential}\n"
    + "{timing(season, a, b)}\n\n"
    + "{all_advantages(season, genetics, a, b)}\n"
    + all_advantages(season, genetics, b, a)
}

fn scores_of(genetics: Genetics, a: ParentIndex, b: ParentIndex) -> Scores {
  most = potential.of_pair(genetics.better_values(a), genetics.better_values(b))
  Scores.of(genetics.share(a), genetics.share(b), most)
}

fn timing(season: Season, a: ParentIndex, b: ParentIndex) -> Text {
  match season.arrange(min(a, b), max(a, b)) {
    :incompatible => "They're marked incompatible."
    :pollen_expires => "The earlier one's pollen would expire before the other flowers."
    :possible(cross) => {
      if [a, b].first_where(parent => season.parents[parent].blooms == 0) is some(bare) {
        return "{season.parents[bare].name} has no blooms."
      }

      "Collect pollen from {season.parents[cross.donor].name} on {date(cross.collect_on)}, "
        + "and pollinate {season.parents[cross.seed].name} on {date(cross.pollinate_on)}."
    }
  }
}

fn brief_advantages(
  season: Season,
  genetics: Genetics,
  parent: ParentIndex,
  partner: ParentIndex,
) -> Text {
  advantages = genetics.advantages(parent, partner)
  var parts = advantages.first_items(segments_in_plan)
    .map(found => "{found.segment} ({found.version}) +{found.margin}")
  if advantages.size > parts.size { parts.push("and {advantages.size - parts.size} more") }
  heading = advantages_heading(season.parents[parent].name, advantages)
  if parts.is_empty() { heading } else { "{heading}: {parts.join(", ")}" }
}

fn all_advantages(
  season: Season,
  genetics: Genetics,
  parent: ParentIndex,
  partner: ParentIndex,
) -> Text {
  advantages = genetics.advantages(parent, partner)
  heading = advantages_heading(season.parents[parent].name, advantages)
  if advantages.is_empty() { return "{heading}\n" }

  var rows: List<List<Text>> = [["Segment", "Version", "Margin"]]
  for found in advantages { rows.push([found.segment, found.version, "+{found.margin}"]) }
  "{heading}\n{unicode.format_table(rows, [:left, :left, :right])}"
}

fn advantages_heading(name: Str, advantages: [Advantage]) -> Text {
  if advantages.is_empty() { return "{name} is better at no segment" }
  total = advantages.sum(found => found.margin)
  "{name} is better by {total} at {advantages.size.with_noun("segment", "segments")}"
}

fn date(day: Day) -> Text { "{time.Date.from_day_number(day)}" }
